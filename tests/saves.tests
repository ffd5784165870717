// What a save holds, and how a rota carries on from one.

import turns { Rota }

const names: List<Text> = ["a", "b", "c"]

fn rota_of(weights: [Int]) -> Rota<Text> {
  var rota = Rota<Text>.new()
  for at, weight in weights { rota.add(names[at], weight) }
  rota
}

// Takes some turns, and spells whose they were.
fn spell(edit rota: Rota<Text>, count: Int) -> Text {
  var letters = ""
  for _ in 0..count { letters.add(rota.next() else "-") }
  letters
}

// Weights of 5 and 2, after one turn.
const sample = `{"version":1,"denominator":"7","members":[`
  + `{"member":"a","weight":"5","suspended":false,"credit":"-2"},`
  + `{"member":"b","weight":"2","suspended":false,"credit":"2"}],"removed":[]}`

test "a save has each member's weight and exact credit" {
  var rota = rota_of([5, 2])
  expect spell(edit rota, 1) == "a"
  expect rota.save() == sample
}

test "a save has suspensions, and removed members with the latest last" {
  var rota = rota_of([5, 3, 2])
  expect spell(edit rota, 2) == "ab"
  rota.suspend("c")
  rota.remove("a")
  rota.remove("b")
  expect rota.save()
    == `{"version":1,"denominator":"10","members":[`
      + `{"member":"c","weight":"2","suspended":true,"credit":"4"}],`
      + `"removed":[{"member":"a","credit":"0"},{"member":"b","credit":"-4"}]}`
}

test "a save names the member that a newcomer replaces, until that's final" {
  var rota = rota_of([5, 3, 2])
  expect spell(edit rota, 1) == "a"
  rota.remove("a")
  rota.add("d", 1)
  expect rota.save().ends_with(
    `{"member":"d","weight":"1","suspended":false,"credit":"-5","replaces":"a"}],"removed":[]}`
  )
  expect rota.save().contains(`"denominator":"10"`) and rota.save().count("replaces") == 1
  expect spell(edit rota, 1) == "b"
  expect not rota.save().contains("replaces")
}

fn heaviest() -> Rota<Int> {
  var rota = Rota<Int>.new()
  rota.add(1, 4611686018427387904)
  rota.add(2, 4611686018427387903)
  rota
}

test "the largest numbers are saved exactly" {
  var rota = heaviest()
  expect rota.next() == 1
  expect rota.save()
    == `{"version":1,"denominator":"9223372036854775807","members":[`
      + `{"member":1,"weight":"4611686018427387904","suspended":false,`
      + `"credit":"-4611686018427387903"},`
      + `{"member":2,"weight":"4611686018427387903","suspended":false,`
      + `"credit":"4611686018427387903"}],"removed":[]}`
}
