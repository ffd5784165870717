// Skips that have to be immediate. If one played its cycle out, it would run past a test's limit.

import turns { Rota }

fn rota_of(weights: [Int]) -> Rota<Text> {
  var rota = Rota<Text>.new()
  for at, weight in weights { rota.add(["a", "b", "c"][at], weight) }
  rota
}

// Takes some turns, and spells whose they were.
fn spell(edit rota: Rota<Text>, count: Size) -> Text {
  List.filled_by(count, _ => rota.next() else "-").join("")
}

test "a suspension and a weight that are undone leave a skip immediate" {
  var rota = rota_of([1_000_000_000, 1_000_000_001])
  expect spell(edit rota, 1) == "b"
  rota.suspend("a")
  rota.resume("a")
  rota.set_weight("b", 1)
  rota.set_weight("b", 1_000_000_001)
  expect rota.skip_cycles(3).values() == [3_000_000_000, 3_000_000_003]
  expect spell(edit rota, 4) == "abab"
}

test "after a restart, only the first skip plays a cycle out" {
  var rota = rota_of([10_000_000, 10_000_001]), letters = ""
  expect spell(edit rota, 1) == "b"
  rota = Rota<Text>.restore(rota.save())
  for _ in 0..100 {
    expect rota.skip_cycles(1).values() == [10_000_000, 10_000_001]
    letters.add(spell(edit rota, 1))
  }

  expect letters == "ab".repeat(50)
}

test "a suspension that a turn has seen isn't undone by resuming" {
  var rota = rota_of([5, 3, 2])
  expect spell(edit rota, 1) == "a"
  rota.suspend("b")
  expect spell(edit rota, 1) == "c"
  rota.resume("b")
  rota.suspend("a")
  rota.resume("a")
  expect rota.skip_cycles(1).values() == [5, 4, 1]
  expect rota.skip_cycles(1).values() == [5, 3, 2]
  expect rota.member_list().filter_map(member => rota.status(member)?.credit)
    == [3.0 / 14.0, -7.0 / 10.0, 17.0 / 35.0]
}
