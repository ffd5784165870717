fn rota_of(list: [(Text, Int)]) -> Rota<Text> {
  var rota = Rota<Text>.new()
  for (member, weight) in list { rota.add(member, weight) }
  rota
}

// Takes some turns, and says whose they were.
fn spell(edit rota: Rota<Text>, count: Size) -> Text {
  List.filled_by(count, _ => rota.next() else "-").join(" ")
}

fn credits(rota: Rota<Text>) -> List<F64> {
  rota.member_list().filter_map(member => rota.status(member)?.credit)
}

test "a member that stays keeps its suspension and its place, and takes its new weight" {
  var rota = rota_of([("a", 1), ("b", 1)])
  rota.suspend("b")
  reload(edit rota, [("b", 3), ("a", 1)])
  expect rota.member_list() == ["a", "b"]
  expect rota.status("b") == turns.Status { weight: 3, is_suspended: true, credit: 0.0 }
  expect spell(edit rota, 4) == "a a a a"
  rota.resume("b")
  expect spell(edit rota, 4) == "b a b b"
}

test "reloading one list twice leaves the newcomers their credits" {
  var rota = rota_of([("a", 5), ("b", 3), ("c", 2)])
  expect spell(edit rota, 1) == "a"
  for _ in 0..2 {
    reload(edit rota, [("c", 2), ("d", 1), ("e", 1)])
    expect credits(rota) == [0.2, 0.3, -0.5]
  }

  expect spell(edit rota, 8) == "c d c e c d c e"
}

// If the time went by the square of the members, the larger size would run far past a test's limit.
test "a reload of many members is quick if one leaves" {
  size = each(30_000, 300_000)
  var rota = rota_of(List.filled_by(size, id => ("{id}", 1)))
  expect spell(edit rota, 1) == "0"
  reload(edit rota, List.filled_by(size, id => ("{id + 1}", 1)))
  expect spell(edit rota, 3) == "1 2 3"
}
