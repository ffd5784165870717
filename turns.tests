import ./tests/helpers { credits, numbered, rota_of, spell }

test "five turns for every two are interleaved, cycle after cycle" {
  var rota = rota_of([5, 2])
  expect rota.cycle_length() == 7
  expect spell(edit rota, 14) == "abaabaaabaabaa"
}

test "nobody is next if there are no members, or none has any weight" {
  var rota = rota_of([])
  expect rota.next() is none
  rota.add("a", 0)
  expect rota.next() is none and rota.cycle_length() == 0
  rota.add("b", 1)
  expect spell(edit rota, 2) == "bb"
}

test "a member that can't be added changes nothing" {
  var rota = rota_of([2, 1])
  before = copy rota
  expect rota.add("a", 1) fails :duplicate_member
  expect rota.add("c", -1) fails :negative_weight
  expect rota.add("c", Int.max_value() - 2) fails :too_much_weight
  expect rota == before
}

test "the weights may add up to the largest Int" {
  var rota = rota_of([1 << 62, (1 << 62) - 2, 1])
  expect rota.cycle_length() == Int.max_value()
  expect spell(edit rota, 6) == "ababab"
}

test "a member that joins late doesn't jump the queue" {
  var rota = rota_of([1, 1])
  expect spell(edit rota, 1) == "a"
  rota.add("c", 1)
  expect spell(edit rota, 6) == "bcabca"
}

type SmallWeight = Int where 0 <= it <= 40

test "from a fresh start, shares are close and cycles are exact" (weights: List<SmallWeight>) {
  var rota = numbered(weights.map(weight => Int(weight))), counts = List.filled(weights.size, 0)
  total = weights.sum()
  for turn in 1..=2 * total {
    counts[rota.next() else panic("somebody has weight")] += 1
    for member, weight in weights {
      expect (counts[member] * total - turn * weight).abs() < total
    }

    if turn == total { expect counts == weights }
  }
}

test "changes before the first turn leave the start fresh" {
  var rota = rota_of([9, 4, 7, 3])
  rota.remove("c")
  rota.suspend("a")
  rota.suspend("d")
  rota.set_weight("a", 5)
  rota.set_weight("b", 2)
  rota.resume("a")
  expect spell(edit rota, 14) == "abaabaaabaabaa"
}

test "a suspended member gets no turns, and comes back with the credit that it left with" {
  var rota = rota_of([2, 1, 1])
  expect spell(edit rota, 1) == "a"
  rota.suspend("b")
  expect rota.cycle_length() == 3

  // On the third of these turns both are ahead, and c is less so.
  expect spell(edit rota, 6) == "cacaac"
  expect rota.status("b") == Status { weight: 1, is_suspended: true, credit: 0.25 }
  rota.resume("b")
  expect spell(edit rota, 3) == "aab"
  expect credits(rota) == [0.0, 0.0, 0.0]
}

test "the last active member gets every turn, even if it's ahead" {
  var rota = rota_of([1, 1])
  expect spell(edit rota, 1) == "a"
  rota.suspend("b")
  expect spell(edit rota, 3) == "aaa"
  rota.suspend("a")
  expect rota.next() is none
  expect credits(rota) == [-0.5, 0.5]
}

test "suspending or resuming twice is the same as once" {
  var rota = rota_of([5, 2])
  for _ in 0..2 { rota.suspend("a") }
  expect rota.cycle_length() == 2
  for _ in 0..2 { rota.resume("a") }
  expect spell(edit rota, 7) == "abaabaa"
}

test "a new weight applies from the next turn, and keeps the credit" {
  var rota = rota_of([3, 1])
  expect spell(edit rota, 1) == "a"
  rota.set_weight("b", 9)
  expect credits(rota) == [-0.25, 0.25]
  expect spell(edit rota, 8) == "bbabbbab"
}

test "a suspended member's weight can change, and still takes up room" {
  var rota = rota_of([1, 1])
  rota.suspend("a")
  rota.set_weight("a", Int.max_value() - 1)
  expect spell(edit rota, 2) == "bb"
  expect rota.add("c", 1) fails :too_much_weight
  rota.resume("a")
  expect rota.cycle_length() == Int.max_value()
}

test "a change that's refused changes nothing" {
  var rota = rota_of([2, 1])
  before = copy rota
  expect rota.suspend("z") fails :unknown_member
  expect rota.resume("z") fails :unknown_member
  expect rota.set_weight("z", 1) fails :unknown_member
  expect rota.set_weight("a", Int.min_value()) fails :negative_weight
  expect rota.set_weight("a", Int.max_value()) fails :too_much_weight
  expect rota == before and rota.status("z") is none
}

test "a light member isn't starved by weights that change on every turn" {
  var rota = rota_of([9, 1]), light_turns = 0
  for turn in 0..1000 {
    scale = 1_000_003 + turn * 7919
    rota.set_weight("a", 9 * scale)
    rota.set_weight("b", scale)
    if rota.next() == "b" { light_turns += 1 }
  }

  expect light_turns == 100
}

test "a third of a turn stays exact through totals that have no common multiple in an Int" {
  var rota = rota_of([1, 1, 1])
  expect spell(edit rota, 1) == "a"
  rota.suspend("c")
  for weight in [1_000_003, 1_000_033, 1_000_037, 1_000_039, 1_000_081] {
    rota.set_weight("a", weight)
    rota.set_weight("b", weight)
    _ = spell(edit rota, 2)
    expect rota.ledger.accounts[2].credit * 3 == rota.ledger.unit
  }
}

// NOTES.md gives this case as the reason why the limit of one turn is only for fixed weights.
test "suspensions can leave a member over a turn behind, and it goes first" {
  var rota = rota_of([1, 1, 1, 1])
  for _ in 0..3 { rota.suspend(rota.next() else panic("somebody is active")) }
  expect credits(rota)[3] == 13.0 / 12.0
  for member in rota.member_list() { rota.resume(member) }
  expect rota.next() == "d"
}

test "removing a member leaves the others as they were, and its credit to a newcomer" {
  var rota = rota_of([1, 1, 1, 1])
  expect spell(edit rota, 2) == "ab"
  rota.remove("a")
  expect rota.member_list() == ["b", "c", "d"] and rota.cycle_length() == 3
  expect credits(rota) == [-0.5, 0.5, 0.5]
  expect spell(edit rota, 3) == "cdb"
  expect rota.remove("a") fails :unknown_member
  rota.add("e", 1)
  rota.add("f", 1)
  expect credits(rota) == [-0.5, 0.5, 0.5, -0.5, 0.0]
}

// NOTES.md gives this case. The two that stay already get every turn, so there are none to give
// them.
test "credit isn't paid back while removed members hold the debt, but is once they're replaced" {
  var rota = numbered([1; 8])
  for _ in 0..6 { rota.remove(rota.next() else panic("somebody is active")) }
  owed = rota.status(6)?.credit
  expect owed == 341.0 / 280.0
  expect rota.skip_cycles(500_000).values() == [500_000, 500_000]
  expect rota.status(6)?.credit == owed and rota.status(7)?.credit == owed

  for member in 8..14 { rota.add(member, 1) }
  expect rota.skip_cycles(1).values().first_items(2) == [2, 2]
  expect rota.status(6)?.credit == 61.0 / 280.0
}

test "newcomers take over from the last member removed first, however the denominator has changed" {
  var rota = rota_of([2, 1, 1])
  expect spell(edit rota, 1) == "a"
  rota.remove("a")
  rota.remove("b")
  rota.set_weight("c", 7)
  expect spell(edit rota, 1) == "c"
  for member in ["d", "e", "f"] { rota.add(member, 1) }
  expect credits(rota) == [0.25, 0.25, -0.5, 0.0]
}

test "a member that comes back takes its own credit, even from a newcomer" {
  var rota = rota_of([4, 3, 2, 1])
  expect spell(edit rota, 1) == "a"
  for member in rota.member_list() { rota.remove(member) }

  // e replaces d, and then c when d comes back, and in the end nobody.
  for member in ["b", "e"] { rota.add(member, 1) }
  expect credits(rota) == [0.3, 0.1]
  rota.add("d", 1)
  expect credits(rota) == [0.3, 0.2, 0.1]
  for member in ["a", "c"] { rota.add(member, 1) }
  expect credits(rota) == [0.3, 0.0, 0.1, -0.6, 0.2]
}

test "a replacement is final once a turn is taken, and not before" {
  var rota = rota_of([1, 1])
  expect spell(edit rota, 1) == "a"
  rota.remove("a")
  rota.add("c", 0)
  call = each("next", "skip", "skip nothing", "preview")
  match call {
    "next" => _ = rota.next()
    "skip" => _ = rota.skip_cycles(1)
    "skip nothing" => _ = rota.skip_cycles(0)
    else => _ = rota.preview(1)
  }

  rota.add("a", 1)
  is_final = call == "next" or call == "skip"
  expect credits(rota) == if is_final { [0.5, -0.5, 0.0] } else { [0.5, 0.0, -0.5] }
}

test "removing everyone and adding them back between turns doesn't starve anyone" {
  var rota = rota_of([5, 2]), letters = ""
  for _ in 0..14 {
    letters.add(spell(edit rota, 1))
    for member in rota.member_list() { rota.remove(member) }
    rota.add("a", 5)
    rota.add("b", 2)
  }

  expect letters == "abaabaaabaabaa"
}

test "a reload that lists a newcomer first doesn't starve those that it lists later" {
  var rota = rota_of([1, 1]), letters = ""
  rota.add("c", 1)
  for reload in 0..30 {
    letters.add(spell(edit rota, 1))
    for member in rota.member_list() { rota.remove(member) }
    for member in ["{reload}", "a", "b"] { rota.add(member, 1) }
  }

  expect letters.count("a") == 10 and letters.count("b") == 10
}

test "members that come and go don't cost the others their share" {
  var rota = rota_of([1, 1]), letters = ""
  for _ in 0..1000 {
    rota.add("c", 48)
    letters.add(spell(edit rota, 1))
    rota.remove("c")
  }

  expect letters.count("a") == 20 and letters.count("b") == 20
  expect credits(rota).all(credit => credit.abs() < 1.0)
}

// NOTES.md gives this case.
test "members that replace each other share one credit, and suspended ones don't" {
  var replacing = rota_of([1]), suspending = rota_of([1, 1, 1]), letters = "", fair_letters = ""
  rivals: List<Text> = ["b", "c"]
  for member in rivals { suspending.suspend(member) }
  for turn in 0..400 {
    member = rivals[turn % 2]
    replacing.add(member, 1)
    letters.add(spell(edit replacing, 1))
    replacing.remove(member)

    suspending.resume(member)
    fair_letters.add(spell(edit suspending, 1))
    suspending.suspend(member)
  }

  expect ["a", "b", "c"].map(member => letters.count(member)) == [200, 0, 200]
  expect ["a", "b", "c"].map(member => fair_letters.count(member)) == [200, 100, 100]
}

// If each turn looked at the removed members, this would run far past a test's limit.
test "turns are as quick after thousands of removals as in a new rota" {
  var rota = numbered([1; 3000]), counts = [0, 0]
  expect rota.next() == 0
  for member in 2..3000 { rota.remove(member) }
  for _ in 0..2_000_000 { counts[rota.next() else panic("two are left")] += 1 }
  expect counts == [1_000_000, 1_000_000]
}

test "removing a suspended member frees its room" {
  var rota = rota_of([Int.max_value()])
  rota.suspend("a")
  rota.remove("a")
  rota.add("a", Int.max_value())
  expect spell(edit rota, 2) == "aa"
}

test "a preview shows the coming turns, and doesn't take them" {
  var rota = rota_of([5, 2])
  expect rota.preview(0) == []
  expect rota.preview(9).join("") == "abaabaaab"
  expect spell(edit rota, 2) == "ab"
  rota.set_weight("b", 6)
  expect rota.preview(30).join("") == spell(edit rota, 30)
}

test "a preview is empty if nobody is active" {
  var rota = rota_of([3])
  rota.suspend("a")
  expect rota.preview(5) == []
}

test "skipping cycles from a fresh start keeps the place in the cycle" {
  var rota = rota_of([5, 2])
  expect spell(edit rota, 2) == "ab"
  expect rota.skip_cycles(1_000_000_000)
    == Map.of_pairs([("a", 5_000_000_000), ("b", 2_000_000_000)])
  expect spell(edit rota, 5) == "aabaa"
}

test "from a fresh start, even the longest cycle is skipped at once" {
  var rota = rota_of([1 << 62, (1 << 62) - 1])
  expect spell(edit rota, 1) == "a"
  expect rota.skip_cycles(1).values() == [1 << 62, (1 << 62) - 1]
  before = copy rota
  expect rota.skip_cycles(2) fails :too_many_turns
  expect rota == before
}

test "once nobody has any credit again, even the longest cycle is skipped at once" {
  heavy = 1 << 62
  var rota = rota_of([heavy, heavy - 1])
  expect spell(edit rota, 1) == "a"
  rota.set_weight("a", heavy - 1)
  rota.set_weight("b", heavy)
  expect spell(edit rota, 1) == "b" and credits(rota) == [0.0, 0.0]
  expect rota.skip_cycles(1).values() == [heavy - 1, heavy]
}

test "skipped cycles pay back what was owed, as their turns would" {
  var rota = rota_of([1, 1, 1, 1])
  expect spell(edit rota, 1) == "a"
  rota.suspend("a")
  expect spell(edit rota, 2) == "bc"
  rota.set_weight("b", 30)
  rota.resume("a")
  var by_hand = copy rota
  letters = spell(edit by_hand, 5 * 33)
  expect rota.skip_cycles(5).values() == rota.member_list().map(member => letters.count(member))
  expect rota.save() == by_hand.save() and rota.preview(33) == by_hand.preview(33)
}

test "after a change, weights with a large common factor are still skipped quickly" {
  var rota = rota_of([1, 1])
  expect spell(edit rota, 1) == "a"
  rota.set_weight("a", 5_000_000_000_000)
  rota.set_weight("b", 2_000_000_000_000)

  // b was half a turn behind, and ends up half a turn ahead.
  expect rota.skip_cycles(1000).values() == [4_999_999_999_999_999, 2_000_000_000_000_001]
  expect credits(rota) == [0.5, -0.5]
}

test "skipping no cycles, or empty ones, gives nobody a turn" {
  var rota = rota_of([3])
  expect rota.skip_cycles(0).values() == [0]
  rota.suspend("a")
  expect rota.skip_cycles(Int.max_value()).values() == [0]
}
