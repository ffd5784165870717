// Generated runs, which check that restarts change nothing, and that edited saves are safe.

import random
import turns { Rota }
import ./helpers { restart }

type Id = Int where 0 <= it <= 5
type Few = Int where 0 <= it <= 4

type Call =
  | add(Id, Int)
  | remove(Id)
  | rename(Id, Id)
  | set_weight(Id, Int)
  | suspend(Id)
  | resume(Id)
  | next(Few)

// Makes a call, and returns its answer as text.
fn answer(edit rota: Rota<Int>, call: Call) -> Text {
  {
    match call {
      :add(id, weight) => rota.add(id, weight)
      :remove(id) => rota.remove(id)
      :rename(id, name) => rota.rename(id, name)
      :set_weight(id, weight) => rota.set_weight(id, weight)
      :suspend(id) => rota.suspend(id)
      :resume(id) => rota.resume(id)
      :next(count) => return "{List.filled_by(count, _ => rota.next() else -1)}"
    }
  } catch problem {
    return "{problem}"
  }

  "done"
}

// Floats and saves are compared exactly.
fn call_both(edit restarted: Rota<Int>, edit steady: Rota<Int>, call: Call) {
  expect answer(edit restarted, call) == answer(edit steady, call)
  expect restarted.member_list() == steady.member_list()
  expect restarted.cycle_length() == steady.cycle_length()
  expect restarted.preview(3) == steady.preview(3)
  for id in steady.member_list() { expect restarted.status(id) == steady.status(id) }
  expect restarted.save() == steady.save()
}

test "a rota that's restarted answers as one that isn't" (
  weights: [Int; 3],
  steps: List<(Call, Bool)>,
) {
  var restarted = Rota<Int>.new(), steady = Rota<Int>.new()
  for id, weight in weights { call_both(edit restarted, edit steady, :add(id, weight)) }
  for (call, restarts) in steps {
    if restarts { restart(edit restarted) }
    call_both(edit restarted, edit steady, call)
  }
}

fn random_call(edit rng: random.Rng, bits: Int) -> Call {
  id = rng.below(6)
  match rng.below(10) {
    0 => :remove(id)
    1 | 2 => :add(id, rng.below(1 << bits))
    3 => :suspend(id)
    4 => :resume(id)
    5 => :set_weight(id, rng.below(1 << bits))
    6 => :rename(id, rng.below(6))
    else => :next(rng.below(5))
  }
}

test "that goes on through ties, and long after rounding has begun" {
  bits = each(2, 20, 60)
  var restarted = Rota<Int>.new(), steady = Rota<Int>.new(), rng = random.new(bits)
  for _ in 0..1000 {
    if rng.below(2) == 0 { restart(edit restarted) }
    call_both(edit restarted, edit steady, random_call(edit rng, bits))
  }
}

// With no credit, a rota keeps its denominator until a change, and then drops it. A third in this
// one isn't the same float as 1 / 3.
test "a restart with no credit leaves a large denominator to be kept or dropped as it would be" {
  large = 3_002_399_751_580_331
  var restarted = Rota<Int>.new(), steady = Rota<Int>.new()
  var calls: List<Call> = [:add(0, large), :add(1, large), :add(2, large), :next(1)]
  for id in 0..3 { calls.push(:set_weight(id, 1)) }
  calls.push(:next(2))
  is_changed = each(false, true)
  if is_changed { calls.extend([:suspend(0), :resume(0)]) }
  for call in calls { call_both(edit restarted, edit steady, call) }
  for id in 0..3 { expect steady.status(id)?.credit == 0.0 }

  restart(edit restarted)
  call_both(edit restarted, edit steady, :next(1))
  expect (steady.status(1)?.credit == 1.0 / 3.0) == is_changed
}

// Moves credit from one member to another for as long as the save is accepted, so that it ends up
// at the limit. A rota would hardly get there by itself.
fn rota_at_limit(edit rng: random.Rng) -> Rota<Int> {
  var credits = [0; 6], rota = Rota<Int>.new()
  for _ in 0..200 {
    var tried = credits
    amount = 1 + rng.below(20)
    tried[rng.below(3)] += amount
    tried[3 + rng.below(3)] -= amount
    entries = List.filled_by(6, id => {
      `{"member":ID,"weight":"1","suspended":false,"credit":"CREDIT"}`
        .replace("ID", "{id}")
        .replace("CREDIT", "{tried[id]}")
    })

    text = `{"version":1,"denominator":"10","removed":[],"members":[` + entries.join(",") + "]\}"
    rota = Rota<Int>.restore(text) catch :impossible_credit { continue }
    credits = tried
  }

  rota
}

test "credit that's edited up to its limit stays within it, and can always be saved again" {
  var rng = random.new(each(0..8))
  var rota = rota_at_limit(edit rng)
  expect rota.member_list().any(id => (rota.status(id)?.credit else 0.0) >= 4.0)
  for _ in 0..300 {
    _ = answer(edit rota, random_call(edit rng, 6))
    restart(edit rota)
    for id in rota.member_list() {
      status = rota.status(id) else panic("it's in the list")
      expect status.credit.abs() <= 1.5 * 5.0
    }
  }
}
