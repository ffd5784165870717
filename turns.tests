// Turns, previews, suspensions and weights. Each other subject has a file in tests/.

import ./tests/helpers { credits, numbered, rota_of, spell }

test "five turns for every two are interleaved, cycle after cycle" {
  var rota = rota_of([5, 2])
  expect rota.cycle_length() == 7
  expect spell(edit rota, 14) == "abaabaaabaabaa"
}

test "nobody is next if there are no members, or none has any weight" {
  var rota = rota_of([])
  expect rota.next() is none
  rota.add("a", 0)
  expect rota.next() is none and rota.cycle_length() == 0
  rota.add("b", 1)
  expect spell(edit rota, 2) == "bb"
}

test "a member that can't be added changes nothing" {
  var rota = rota_of([2, 1])
  before = copy rota
  expect rota.add("a", 1) fails :duplicate_member
  expect rota.add("c", -1) fails :negative_weight
  expect rota.add("c", Int.max_value() - 2) fails :too_much_weight
  expect rota == before
}

test "the weights may add up to the largest Int" {
  var rota = rota_of([1 << 62, (1 << 62) - 2, 1])
  expect rota.cycle_length() == Int.max_value()
  expect spell(edit rota, 6) == "ababab"
}

test "a member that joins late doesn't jump the queue" {
  var rota = rota_of([1, 1])
  expect spell(edit rota, 1) == "a"
  rota.add("c", 1)
  expect spell(edit rota, 6) == "bcabca"
}

type SmallWeight = Int where 0 <= it <= 40

test "from a fresh start, shares are close and cycles are exact" (weights: List<SmallWeight>) {
  var rota = numbered(weights.map(weight => Int(weight))), counts = List.filled(weights.size, 0)
  total = weights.sum()
  for turn in 1..=2 * total {
    counts[rota.next() else panic("somebody has weight")] += 1
    for member, weight in weights {
      expect (counts[member] * total - turn * weight).abs() < total
    }

    if turn == total { expect counts == weights }
  }
}

test "changes before the first turn leave the start fresh" {
  var rota = rota_of([9, 4, 7, 3])
  rota.remove("c")
  rota.suspend("a")
  rota.suspend("d")
  rota.set_weight("a", 5)
  rota.set_weight("b", 2)
  rota.resume("a")
  expect spell(edit rota, 14) == "abaabaaabaabaa"
}

test "a suspended member gets no turns, and comes back with the credit that it left with" {
  var rota = rota_of([2, 1, 1])
  expect spell(edit rota, 1) == "a"
  rota.suspend("b")
  expect rota.cycle_length() == 3

  // On the third of these turns both are ahead, and c is less so.
  expect spell(edit rota, 6) == "cacaac"
  expect rota.status("b") == Status { weight: 1, is_suspended: true, credit: 0.25 }
  rota.resume("b")
  expect spell(edit rota, 3) == "aab"
  expect credits(rota) == [0.0, 0.0, 0.0]
}

test "the last active member gets every turn, even if it's ahead" {
  var rota = rota_of([1, 1])
  expect spell(edit rota, 1) == "a"
  rota.suspend("b")
  expect spell(edit rota, 3) == "aaa"
  rota.suspend("a")
  expect rota.next() is none
  expect credits(rota) == [-0.5, 0.5]
}

test "suspending or resuming twice is the same as once" {
  var rota = rota_of([5, 2])
  for _ in 0..2 { rota.suspend("a") }
  expect rota.cycle_length() == 2
  for _ in 0..2 { rota.resume("a") }
  expect spell(edit rota, 7) == "abaabaa"
}

test "a new weight applies from the next turn, and keeps the credit" {
  var rota = rota_of([3, 1])
  expect spell(edit rota, 1) == "a"
  rota.set_weight("b", 9)
  expect credits(rota) == [-0.25, 0.25]
  expect spell(edit rota, 8) == "bbabbbab"
}

test "a suspended member's weight can change, and still takes up room" {
  var rota = rota_of([1, 1])
  rota.suspend("a")
  rota.set_weight("a", Int.max_value() - 1)
  expect spell(edit rota, 2) == "bb"
  expect rota.add("c", 1) fails :too_much_weight
  rota.resume("a")
  expect rota.cycle_length() == Int.max_value()
}

test "a change that's refused changes nothing" {
  var rota = rota_of([2, 1])
  before = copy rota
  expect rota.suspend("z") fails :unknown_member
  expect rota.resume("z") fails :unknown_member
  expect rota.set_weight("z", 1) fails :unknown_member
  expect rota.set_weight("a", Int.min_value()) fails :negative_weight
  expect rota.set_weight("a", Int.max_value()) fails :too_much_weight
  expect rota == before and rota.status("z") is none
}

test "each refusal has its own words, and leaves the turns as they were" {
  var rota = rota_of([5, 2]), said = List<Text>()
  rota.add("a", 5) catch problem { said.push("{problem}") }
  rota.suspend("z") catch problem { said.push("{problem}") }
  rota.set_weight("a", -1) catch problem { said.push("{problem}") }
  rota.add("c", Int.max_value()) catch problem { said.push("{problem}") }
  _ = rota.skip_cycles(Int.max_value()) catch problem { said.push("{problem}") }
  expect said == [
    "that member has already been added",
    "there's no such member",
    "a weight can't be negative",
    "the weights would add up to more than an Int can hold",
    "those cycles have more turns than an Int can count",
  ]

  expect spell(edit rota, 7) == "abaabaa"
}

test "a light member isn't starved by weights that change on every turn" {
  var rota = rota_of([9, 1]), light_turns = 0
  for turn in 0..1000 {
    scale = 1_000_003 + turn * 7919
    rota.set_weight("a", 9 * scale)
    rota.set_weight("b", scale)
    if rota.next() == "b" { light_turns += 1 }
  }

  expect light_turns == 100
}

test "a third of a turn stays exact through totals that have no common multiple in an Int" {
  var rota = rota_of([1, 1, 1])
  expect spell(edit rota, 1) == "a"
  rota.suspend("c")
  for weight in [1_000_003, 1_000_033, 1_000_037, 1_000_039, 1_000_081] {
    rota.set_weight("a", weight)
    rota.set_weight("b", weight)
    _ = spell(edit rota, 2)
    expect rota.ledger.accounts[2].credit * 3 == rota.ledger.unit
  }
}

// README.md gives this case as the reason why the limit of one turn is only for fixed weights.
test "suspensions can leave a member over a turn behind, and it goes first" {
  var rota = rota_of([1, 1, 1, 1])
  for _ in 0..3 { rota.suspend(rota.next() else panic("somebody is active")) }
  expect credits(rota)[3] == 13.0 / 12.0
  for member in rota.member_list() { rota.resume(member) }
  expect rota.next() == "d"
}

test "a preview shows the coming turns, and doesn't take them" {
  var rota = rota_of([5, 2])
  expect rota.preview(0) == []
  expect rota.preview(9).join("") == "abaabaaab"
  expect spell(edit rota, 2) == "ab"
  rota.set_weight("b", 6)
  expect rota.preview(30).join("") == spell(edit rota, 30)
}

test "a preview is empty if nobody is active" {
  var rota = rota_of([3])
  rota.suspend("a")
  expect rota.preview(5) == []
}
