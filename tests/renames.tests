// What a member keeps when it's renamed, and which names it may take.

import turns { Rota, Status }
import ./helpers { credits, restart, rota_after_turns, spell }

test "a renamed member keeps its credit and its turns" {
  var rota = rota_after_turns([5, 3, 2], "aba")
  rota.rename("a", "x")
  expect rota.member_list() == ["x", "b", "c"] and credits(rota) == [-0.5, -0.1, 0.6]
  expect rota.preview(7).join("") == "cxbxbxc"
  expect spell(edit rota, 7) == "cxbxbxc"
  expect credits(rota) == [0.0, 0.0, 0.0]
}

test "a renamed member still wins the ties that it did" {
  var rota = rota_after_turns([1, 1, 1], "abc")
  rota.rename("a", "z")
  expect spell(edit rota, 6) == "zbczbc"
}

test "a renamed member stays suspended" {
  var rota = rota_after_turns([2, 1], "a")
  rota.suspend("b")
  rota.rename("b", "y")
  expect rota.status("y") == Status { weight: 1, is_suspended: true, credit: 1.0 / 3.0 }
  expect spell(edit rota, 2) == "aa"
  rota.resume("y")
  expect spell(edit rota, 3) == "yaa"
}

test "a member with no weight can be renamed" {
  var rota = rota_after_turns([0, 1], "b")
  rota.rename("a", "x")
  expect rota.skip_cycles(2) == Map.of_pairs([("x", 0), ("b", 2)])
}

test "a rename that's refused, or is to the same name, changes nothing" {
  var rota = rota_after_turns([5, 2], "a")
  before = copy rota
  for name in ["x", "q", "b"] { expect rota.rename("q", name) fails :unknown_member }
  expect rota.rename("a", "b") fails :duplicate_member
  rota.rename("a", "a")
  expect rota == before
  expect rota.member_list() == ["a", "b"] and credits(rota) == [-2.0 / 7.0, 2.0 / 7.0]
  expect spell(edit rota, 6) == "baabaa"
}

test "the old name is unknown, and is free for a newcomer" {
  var rota = rota_after_turns([5, 2], "a")
  rota.rename("a", "x")
  expect rota.status("a") is none
  expect rota.suspend("a") fails :unknown_member
  rota.add("a", 1)
  expect rota.member_list() == ["x", "b", "a"] and credits(rota) == [-2.0 / 7.0, 2.0 / 7.0, 0.0]
  expect spell(edit rota, 8) == "bxaxxbxx"
}

test "two members can swap names by way of a third" {
  var rota = rota_after_turns([5, 2], "a")
  rota.rename("a", "t")
  rota.rename("b", "a")
  rota.rename("t", "b")
  expect rota.member_list() == ["b", "a"]
  expect rota.status("b") == Status { weight: 5, is_suspended: false, credit: -2.0 / 7.0 }
  expect rota.status("a") == Status { weight: 2, is_suspended: false, credit: 2.0 / 7.0 }
  expect spell(edit rota, 6) == "abbabb"
}

test "a save goes by the new name" {
  var rota = rota_after_turns([5, 2], "a")
  rota.rename("b", "y")
  expect rota.save()
    == `{"version":1,"denominator":"7","members":[`
      + `{"member":"a","weight":"5","suspended":false,"credit":"-2"},`
      + `{"member":"y","weight":"2","suspended":false,"credit":"2"}],"removed":[]}`
  restart(edit rota)
  expect spell(edit rota, 6) == "yaayaa"
}

// Its credit is kept under that name, so it couldn't otherwise come back for it.
test "a removed member's name is taken for as long as it can come back for its credit" {
  var rota = rota_after_turns([5, 3, 2], "a")
  rota.remove("b")
  if each(false, true) { rota.add("d", 1) }
  before = copy rota
  expect rota.rename("a", "b") fails :duplicate_member
  expect rota.rename("b", "x") fails :unknown_member
  expect rota == before
  rota.add("b", 3)
  expect rota.status("b")?.credit == 0.3
}

test "a removed member's name is free once its replacement is final" {
  var rota = rota_after_turns([5, 2], "a")
  rota.remove("b")
  rota.add("d", 2)
  expect spell(edit rota, 1) == "d"
  rota.rename("a", "b")
  expect spell(edit rota, 5) == "bbdbb"
}

// README.md gives these steps.
test "a removed member's name can be freed by renaming that member" {
  var rota = rota_after_turns([5, 2], "a")
  rota.remove("b")
  rota.add("b", 0)
  rota.rename("b", "retired")
  rota.remove("retired")
  rota.rename("a", "b")
  rota.add("a", 2)
  expect rota.member_list() == ["b", "a"] and credits(rota) == [-2.0 / 7.0, 2.0 / 7.0]
}

test "freeing a removed member's name takes its credit back from a newcomer" {
  var rota = rota_after_turns([5, 2], "a")
  rota.remove("b")
  rota.add("d", 1)
  expect rota.status("d")?.credit == 2.0 / 7.0
  rota.add("b", 0)
  rota.rename("b", "t")
  rota.remove("t")
  rota.rename("a", "b")
  expect rota.member_list() == ["b", "d"] and credits(rota) == [-2.0 / 7.0, 0.0]
  rota.add("e", 1)
  expect rota.status("e")?.credit == 2.0 / 7.0
}

test "a renamed newcomer still gives back the credit of the member that it replaces" {
  var rota = rota_after_turns([5, 2], "a")
  rota.remove("b")
  rota.add("d", 1)
  rota.rename("d", "e")
  expect rota.save()
    .contains(`{"member":"e","weight":"1","suspended":false,"credit":"2","replaces":"b"}`)
  rota.add("b", 2)
  expect rota.member_list() == ["a", "e", "b"] and credits(rota) == [-2.0 / 7.0, 0.0, 2.0 / 7.0]
}

test "a newcomer may take the name of the member that it replaces, which has then come back" {
  var rota = rota_after_turns([5, 2], "a")
  before = rota.save()
  rota.remove("b")
  rota.add("d", 2)
  rota.rename("d", "b")
  expect rota.save() == before
}

test "none is a name like any other, if members are optional" {
  members: List<Int?> = [1, 2, none]
  var rota = Rota<Int?>.new()
  rota.add(1, 1)
  rota.remove(members[0])
  rota.add(2, 1)
  rota.rename(members[1], none)
  restart(edit rota)
  expect rota.member_list() == [none]
  rota.rename(members[2], 1)
  expect rota.member_list() == [1] and not rota.save().contains("replaces")
}
