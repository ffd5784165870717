import ../tests/helpers { credits, rota_of, rota_with, spell }

test "a member that stays keeps its suspension and its place, and takes its new weight" {
  var rota = rota_of([1, 1])
  rota.suspend("b")
  reload(edit rota, [("b", 3), ("a", 1)])
  expect rota.member_list() == ["a", "b"]
  expect rota.status("b") == turns.Status { weight: 3, is_suspended: true, credit: 0.0 }
  expect spell(edit rota, 4) == "aaaa"
  rota.resume("b")
  expect spell(edit rota, 4) == "babb"
}

test "reloading one list twice leaves the newcomers their credits" {
  var rota = rota_of([5, 3, 2])
  expect spell(edit rota, 1) == "a"
  for _ in 0..2 {
    reload(edit rota, [("c", 2), ("d", 1), ("e", 1)])
    expect credits(rota) == [0.2, 0.3, -0.5]
  }

  expect spell(edit rota, 8) == "cdcecdce"
}

test "members that come back after an empty list have their credit, and aren't suspended" {
  var rota = rota_of([5, 3, 2])
  expect spell(edit rota, 1) == "a"
  rota.suspend("b")
  reload(edit rota, [])
  expect rota.next() is none
  reload(edit rota, [("c", 2), ("b", 3), ("a", 5)])
  expect rota.member_list() == ["c", "b", "a"] and credits(rota) == [0.2, 0.3, -0.5]
  expect rota.member_list().all(member => rota.status(member)?.is_suspended == false)
  expect spell(edit rota, 9) == "bacababac"
}

test "a bad list is refused, and changes nothing" {
  var rota = rota_of([5, 2])
  before = rota.save()
  expect reload(edit rota, [("b", 1), ("b", 3)]) fails :duplicate_member
  expect reload(edit rota, [("b", 1), ("c", -1)]) fails :negative_weight
  expect reload(edit rota, [("b", 1), ("c", Int.max_value())]) fails :too_much_weight
  expect rota.save() == before
}

test "weights that fit are taken, whichever is listed first" {
  heavy = Int.max_value() - 1
  var rota = rota_of([1, heavy])
  reload(edit rota, [("a", heavy), ("b", 1)])
  expect spell(edit rota, 1) == "a"
}

// README.md gives this as the one exception.
test "a member that's back before the next turn takes its credit back from a newcomer" {
  var rota = rota_of([1, 1])
  expect spell(edit rota, 1) == "a"
  reload(edit rota, [("b", 1), ("c", 1)])
  expect credits(rota) == [0.5, -0.5]
  reload(edit rota, [("a", 1), ("b", 1), ("c", 1)])
  expect rota.member_list() == ["b", "c", "a"] and credits(rota) == [0.5, 0.0, -0.5]
}

// If the time went by the square of the members, the larger size would run far past a test's limit.
test "a reload of many members is quick if one leaves" {
  size = each(30_000, 300_000)
  var rota = rota_with(List.filled_by(size, id => ("{id}", 1)))
  expect spell(edit rota, 1) == "0"
  reload(edit rota, List.filled_by(size, id => ("{id + 1}", 1)))
  expect spell(edit rota, 3) == "123"
}

type Name = Int where 0 <= it <= 4

// Two heavy members are too much, so a weight has to go down before another goes up.
table Weight | value: Int {
  negative   | -1
  zero       | 0
  one        | 1
  two        | 2
  five       | 5
  heavy      | 1 << 62
}

type Step = reload(Map<Name, Weight>) | suspend(Name) | resume(Name) | next

// Reloads, and checks it against what the rota said before. `at_last_turn` has everyone's credit as
// the last turn left it, and `known` has everyone that has been a member.
fn check_reload(
  edit rota: Rota<Text>,
  list: [(Text, Int)],
  at_last_turn: Map<Text, F64>,
  known: Set<Text>,
) {
  before = copy rota
  weights = Map.of_pairs(list)
  if list.any(((_, weight)) => weight < 0) or list.count(((_, weight)) => weight == 1 << 62) > 1 {
    expect reload(edit rota, list) fails turns.Problem
    expect rota.save() == before.save()
    return
  }

  reload(edit rota, list)
  staying = before.member_list().filter(member => weights.has(member))
  newcomers = weights.keys().filter(member => not staying.has(member))
  expect rota.member_list() == staying + newcomers
  for member, weight in weights {
    now = rota.status(member) else panic("it's in the list")
    expect now.weight == weight
    expect now.is_suspended == (before.status(member)?.is_suspended else false)
    if at_last_turn.get(member) is some(credit) {
      expect now.credit == credit
    } else if before.status(member) is some(was) and now.credit != was.credit {
      // It held the credit of a member that has now come back for it.
      expect newcomers.any(back => known.has(back) and rota.status(back)?.credit == was.credit)
    }
  }

  once = rota.save()
  reload(edit rota, list.reversed())
  expect rota.save() == once
}

test "a reload changes just what the list does, or nothing if it's refused" (steps: List<Step>) {
  var rota = rota_with([("0", 5), ("1", 3), ("2", 2)])
  var at_last_turn = Map<Text, F64>(), known = Set.of(rota.member_list())
  for step in [:next] + steps {
    match step {
      :reload(weights) => {
        list = weights.map((name, weight) => ("{name}", weight.value))
        check_reload(edit rota, list, at_last_turn, known)
        known.extend(rota.member_list())
      }
      :suspend(name) => rota.suspend("{name}") catch :unknown_member {}
      :resume(name) => rota.resume("{name}") catch :unknown_member {}
      :next => if rota.next() is not none {
        at_last_turn = Map.of(rota.member_list(), member => {
          (member, rota.status(member)?.credit else panic("it's in the list"))
        })
      }
    }
  }
}
