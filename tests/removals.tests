// Who keeps which credit when members are removed, come back or are replaced.

import ./helpers { credits, numbered, rota_after_turns, rota_of, spell }

test "removing a member leaves the others as they were, and its credit to a newcomer" {
  var rota = rota_of([1, 1, 1, 1])
  expect spell(edit rota, 2) == "ab"
  rota.remove("a")
  expect rota.member_list() == ["b", "c", "d"] and rota.cycle_length() == 3
  expect credits(rota) == [-0.5, 0.5, 0.5]
  expect spell(edit rota, 3) == "cdb"
  expect rota.remove("a") fails :unknown_member
  rota.add("e", 1)
  rota.add("f", 1)
  expect credits(rota) == [-0.5, 0.5, 0.5, -0.5, 0.0]
}

// README.md gives this case. The two that stay already get every turn, so there are none to give
// them.
test "credit isn't paid back while removed members hold the debt, but is once they're replaced" {
  var rota = numbered([1; 8])
  for _ in 0..6 { rota.remove(rota.next() else panic("somebody is active")) }
  owed = rota.status(6)?.credit
  expect owed == 341.0 / 280.0
  expect rota.skip_cycles(500_000).values() == [500_000, 500_000]
  expect rota.status(6)?.credit == owed and rota.status(7)?.credit == owed

  for member in 8..14 { rota.add(member, 1) }
  expect rota.skip_cycles(1).values().first_items(2) == [2, 2]
  expect rota.status(6)?.credit == 61.0 / 280.0
}

test "newcomers take over from the last member removed first, however the denominator has changed" {
  var rota = rota_of([2, 1, 1])
  expect spell(edit rota, 1) == "a"
  rota.remove("a")
  rota.remove("b")
  rota.set_weight("c", 7)
  expect spell(edit rota, 1) == "c"
  for member in ["d", "e", "f"] { rota.add(member, 1) }
  expect credits(rota) == [0.25, 0.25, -0.5, 0.0]
}

test "a member that comes back takes its own credit, even from a newcomer" {
  var rota = rota_of([4, 3, 2, 1])
  expect spell(edit rota, 1) == "a"
  for member in rota.member_list() { rota.remove(member) }

  // e replaces d, and then c when d comes back, and in the end nobody.
  for member in ["b", "e"] { rota.add(member, 1) }
  expect credits(rota) == [0.3, 0.1]
  rota.add("d", 1)
  expect credits(rota) == [0.3, 0.2, 0.1]
  for member in ["a", "c"] { rota.add(member, 1) }
  expect credits(rota) == [0.3, 0.0, 0.1, -0.6, 0.2]
}

test "a replacement is final once a turn is taken, and not before" {
  var rota = rota_of([1, 1])
  expect spell(edit rota, 1) == "a"
  rota.remove("a")
  rota.add("c", 0)
  call = each("next", "skip", "skip nothing", "preview")
  match call {
    "next" => _ = rota.next()
    "skip" => _ = rota.skip_cycles(1)
    "skip nothing" => _ = rota.skip_cycles(0)
    else => _ = rota.preview(1)
  }

  rota.add("a", 1)
  is_final = call == "next" or call == "skip"
  expect credits(rota) == if is_final { [0.5, -0.5, 0.0] } else { [0.5, 0.0, -0.5] }
}

test "a turn or a skip that goes to nobody doesn't make a replacement final" {
  var rota = rota_after_turns([1, 1], "a")
  rota.suspend("b")
  rota.remove("a")
  rota.add("c", 0)
  expect rota.next() is none
  expect rota.skip_cycles(5) == Map.of_pairs([("b", 0), ("c", 0)])
  rota.add("a", 1)
  expect rota.member_list() == ["b", "c", "a"] and credits(rota) == [0.5, 0.0, -0.5]
}

test "removing everyone and adding them back between turns doesn't starve anyone" {
  var rota = rota_of([5, 2]), letters = ""
  for _ in 0..14 {
    letters.add(spell(edit rota, 1))
    for member in rota.member_list() { rota.remove(member) }
    rota.add("a", 5)
    rota.add("b", 2)
  }

  expect letters == "abaabaaabaabaa"
}

test "removing everyone and adding a newcomer first doesn't starve those that come back" {
  var rota = rota_of([1, 1]), letters = ""
  rota.add("c", 1)
  for round in 0..30 {
    letters.add(spell(edit rota, 1))
    for member in rota.member_list() { rota.remove(member) }
    for member in ["{round}", "a", "b"] { rota.add(member, 1) }
  }

  expect letters.count("a") == 10 and letters.count("b") == 10
}

test "members that come and go don't cost the others their share" {
  var rota = rota_of([1, 1]), letters = ""
  for _ in 0..1000 {
    rota.add("c", 48)
    letters.add(spell(edit rota, 1))
    rota.remove("c")
  }

  expect letters.count("a") == 20 and letters.count("b") == 20
  expect credits(rota).all(credit => credit.abs() < 1.0)
}

// README.md gives this case.
test "members that replace each other share one credit, and suspended ones don't" {
  var replacing = rota_of([1]), suspending = rota_of([1, 1, 1]), letters = "", fair_letters = ""
  rivals: List<Text> = ["b", "c"]
  for member in rivals { suspending.suspend(member) }
  for turn in 0..400 {
    member = rivals[turn % 2]
    replacing.add(member, 1)
    letters.add(spell(edit replacing, 1))
    replacing.remove(member)

    suspending.resume(member)
    fair_letters.add(spell(edit suspending, 1))
    suspending.suspend(member)
  }

  expect ["a", "b", "c"].map(member => letters.count(member)) == [200, 0, 200]
  expect ["a", "b", "c"].map(member => fair_letters.count(member)) == [200, 100, 100]
}

// If each turn looked at the removed members, this would run far past a test's limit.
test "turns are as quick after thousands of removals as in a new rota" {
  var rota = numbered([1; 3000]), counts = [0, 0]
  expect rota.next() == 0
  for member in 2..3000 { rota.remove(member) }
  for _ in 0..2_000_000 { counts[rota.next() else panic("two are left")] += 1 }
  expect counts == [1_000_000, 1_000_000]
}

test "removing a suspended member frees its room" {
  var rota = rota_of([Int.max_value()])
  rota.suspend("a")
  rota.remove("a")
  rota.add("a", Int.max_value())
  expect spell(edit rota, 2) == "aa"
}
