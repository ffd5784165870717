const names: List<Text> = ["a", "b", "c", "d", "e", "f"]

fn rota_of(weights: [Int]) -> Rota<Text> {
  var rota = Rota<Text>.new()
  for at, weight in weights { rota.add(names[at], weight) }
  rota
}

// Takes some turns, and spells whose they were.
fn spell(edit rota: Rota<Text>, count: Int) -> Text {
  var letters = ""
  for _ in 0..count { letters.add(rota.next() else "-") }
  letters
}

test "five turns for every two are interleaved, cycle after cycle" {
  var rota = rota_of([5, 2])
  expect rota.cycle_length() == 7
  expect spell(edit rota, 14) == "abaabaaabaabaa"
}

test "nobody is next if there are no members, or none has any weight" {
  var rota = rota_of([])
  expect rota.next() is none
  rota.add("a", 0)
  expect rota.next() is none and rota.cycle_length() == 0
  rota.add("b", 1)
  expect spell(edit rota, 2) == "bb"
}

test "a member that can't be added changes nothing" {
  var rota = rota_of([2, 1])
  before = copy rota
  expect rota.add("a", 1) fails :duplicate_member
  expect rota.add("c", -1) fails :negative_weight
  expect rota.add("c", Int.max_value() - 2) fails :too_much_weight
  expect rota == before
}

test "the weights may add up to the largest Int" {
  var rota = rota_of([1 << 62, (1 << 62) - 2, 1])
  expect rota.cycle_length() == Int.max_value()
  expect spell(edit rota, 6) == "ababab"
}

test "a member that joins late doesn't jump the queue" {
  var rota = rota_of([1, 1])
  expect spell(edit rota, 1) == "a"
  rota.add("c", 1)
  expect spell(edit rota, 6) == "bcabca"
}

type SmallWeight = Int where 0 <= it <= 40

test "from a fresh start, shares are close and cycles are exact" (weights: List<SmallWeight>) {
  var rota = Rota<Int>.new(), counts = List.filled(weights.size, 0)
  for member, weight in weights { rota.add(member, weight) }
  total = weights.sum()
  for turn in 1..=2 * total {
    counts[rota.next() else panic("somebody has weight")] += 1
    for member, weight in weights {
      expect (counts[member] * total - turn * weight).abs() < total
    }

    if turn == total { expect counts == weights }
  }
}
