// What skipping cycles gives, and when it's immediate.

import turns { Rota }
import ./helpers { credits, numbered, restart, rota_after_turns, rota_of, spell }

test "skipping no cycles, or empty ones, gives nobody a turn" {
  var rota = rota_of([3])
  expect rota.skip_cycles(0).values() == [0]
  rota.suspend("a")
  expect rota.skip_cycles(Int.max_value()).values() == [0]
}

test "skipped cycles pay back what was owed, as their turns would" {
  var rota = rota_of([1, 1, 1, 1])
  expect spell(edit rota, 1) == "a"
  rota.suspend("a")
  expect spell(edit rota, 2) == "bc"
  rota.set_weight("b", 30)
  rota.resume("a")
  var by_hand = copy rota
  letters = spell(edit by_hand, 5 * 33)
  expect rota.skip_cycles(5).values() == rota.member_list().map(member => letters.count(member))
  expect rota.save() == by_hand.save() and rota.preview(33) == by_hand.preview(33)
}

test "a suspension that a turn has seen isn't undone by resuming" {
  var rota = rota_of([5, 3, 2])
  expect spell(edit rota, 1) == "a"
  rota.suspend("b")
  expect spell(edit rota, 1) == "c"
  rota.resume("b")
  rota.suspend("a")
  rota.resume("a")
  expect rota.skip_cycles(1).values() == [5, 4, 1]
  expect rota.skip_cycles(1).values() == [5, 3, 2]
  expect credits(rota) == [3.0 / 14.0, -7.0 / 10.0, 17.0 / 35.0]
}

test "new weights count as a change, even if a cycle is as long as it was" {
  var rota = rota_after_turns([5, 1], "ab")
  rota.set_weight("a", 1)
  rota.set_weight("b", 5)
  expect rota.skip_cycles(1) == Map.of_pairs([("a", 2), ("b", 4)])
  expect rota.skip_cycles(1) == Map.of_pairs([("a", 1), ("b", 5)])
  expect credits(rota) == [-1.0 / 3.0, 1.0 / 3.0]
  expect spell(edit rota, 6) == "bbbabb"
}

// The rest have to be quick. If one played all its cycles out, it would run past a test's limit.

test "skipping cycles from a fresh start keeps the place in the cycle" {
  var rota = rota_of([5, 2])
  expect spell(edit rota, 2) == "ab"
  expect rota.skip_cycles(1_000_000_000)
    == Map.of_pairs([("a", 5_000_000_000), ("b", 2_000_000_000)])
  expect spell(edit rota, 5) == "aabaa"
}

test "from a fresh start, even the longest cycle is skipped at once" {
  var rota = rota_of([1 << 62, (1 << 62) - 1])
  expect spell(edit rota, 1) == "a"
  expect rota.skip_cycles(1).values() == [1 << 62, (1 << 62) - 1]
  before = copy rota
  expect rota.skip_cycles(2) fails :too_many_turns
  expect rota == before
}

test "once nobody has any credit again, even the longest cycle is skipped at once" {
  heavy = 1 << 62
  var rota = rota_of([heavy, heavy - 1])
  expect spell(edit rota, 1) == "a"
  rota.set_weight("a", heavy - 1)
  rota.set_weight("b", heavy)
  expect spell(edit rota, 1) == "b" and credits(rota) == [0.0, 0.0]
  expect rota.skip_cycles(1).values() == [heavy - 1, heavy]
}

test "after a change, weights with a large common factor are still skipped quickly" {
  var rota = rota_of([1, 1])
  expect spell(edit rota, 1) == "a"
  rota.set_weight("a", 5_000_000_000_000)
  rota.set_weight("b", 2_000_000_000_000)

  // b was half a turn behind, and ends up half a turn ahead.
  expect rota.skip_cycles(1000).values() == [4_999_999_999_999_999, 2_000_000_000_000_001]
  expect credits(rota) == [0.5, -0.5]
}

test "after a rename, cycles from a fresh start are still skipped at once" {
  var rota = rota_after_turns([1_000_000_000, 1_000_000_001], "b")
  rota.rename("a", "x")
  expect rota.skip_cycles(3) == Map.of_pairs([("x", 3_000_000_000), ("b", 3_000_000_003)])
}

test "restarted with no credit, even the longest cycle is skipped at once" {
  var rota = numbered([4611686018427387904, 4611686018427387903])
  for _ in 0..2 {
    restart(edit rota)
    expect rota.skip_cycles(1).values() == [4611686018427387904, 4611686018427387903]
  }

  // That's a fresh start, so it lasts.
  restart(edit rota)
  expect rota.next() == 0
  expect rota.skip_cycles(1).values() == [4611686018427387904, 4611686018427387903]
}

test "a suspension and a weight that are undone leave a skip immediate" {
  var rota = rota_of([1_000_000_000, 1_000_000_001])
  expect spell(edit rota, 1) == "b"
  rota.suspend("a")
  rota.resume("a")
  rota.set_weight("b", 1)
  rota.set_weight("b", 1_000_000_001)
  expect rota.skip_cycles(3).values() == [3_000_000_000, 3_000_000_003]
  expect spell(edit rota, 4) == "abab"
}

test "after a restart, only the first skip plays a cycle out" {
  var rota = rota_of([10_000_000, 10_000_001]), letters = ""
  expect spell(edit rota, 1) == "b"
  restart(edit rota)
  for _ in 0..100 {
    expect rota.skip_cycles(1).values() == [10_000_000, 10_000_001]
    letters.add(spell(edit rota, 1))
  }

  expect letters == "ab".repeat(50)
}

type Id = Int where 0 <= it <= 2
type Few = Int where 0 <= it <= 3

// Calls that take no turn.
type Call = suspend(Id) | resume(Id) | set_weight(Id, Few) | preview | skip_nothing

fn make(edit rota: Rota<Int>, calls: [Call]) {
  for call in calls {
    match call {
      :suspend(id) => rota.suspend(id)
      :resume(id) => rota.resume(id)
      :set_weight(id, weight) => rota.set_weight(id, weight)
      :preview => _ = rota.preview(2)
      :skip_nothing => _ = rota.skip_cycles(0)
    }
  }
}

fn statuses(rota: Rota<Int>) -> List<turns.Status> {
  rota.member_list().filter_map(id => rota.status(id))
}

fn make_and_undo(edit rota: Rota<Int>, calls: [Call]) {
  before = statuses(rota)
  make(edit rota, calls)
  for id, was in before {
    rota.set_weight(id, was.weight)
    if was.is_suspended { rota.suspend(id) } else { rota.resume(id) }
  }
}

fn active_weights(rota: Rota<Int>) -> List<Int> {
  statuses(rota).map(status => if status.is_suspended { 0 } else { status.weight })
}

test "from a fresh start, no changes that are undone slow a skip" (
  first: List<Call>,
  rounds: List<(List<Call>, Few)>,
) {
  var rota = numbered([1 << 60, (1 << 60) + 1, (1 << 60) + 3])
  make(edit rota, first)
  var untouched = copy rota
  for (calls, turn_count) in rounds {
    make_and_undo(edit rota, calls)
    for _ in 0..turn_count { expect rota.next() == untouched.next() }
    expect rota.skip_cycles(1).values() == active_weights(untouched)
    expect statuses(rota) == statuses(untouched)
  }
}

test "once a cycle has changed no credit, skips are immediate amid turns and undone changes" (
  history: List<(List<Call>, Few)>,
  restarts: Bool,
  undone: [Call; 2],
) {
  var rota = numbered([5, 3, 2])
  for (calls, turn_count) in history {
    for _ in 0..=turn_count { _ = rota.next() }
    make(edit rota, calls)
  }

  for id in 0..3 { rota.set_weight(id, 300_000 + id) }
  if restarts { restart(edit rota) }
  loop {
    before = statuses(rota)
    if rota.skip_cycles(1).values() == active_weights(rota) { break }
    expect statuses(rota) != before
  }

  var untouched = copy rota
  for _ in 0..3000 {
    make_and_undo(edit rota, undone)
    expect rota.next() == untouched.next()
    expect rota.skip_cycles(1).values() == active_weights(untouched)
  }
}
