// Long runs of changes, judged only by the turns that come out.

import random
import turns { Rota }
import ./helpers { numbered }

const members = 6

// A rota, and how far behind each member is by an outsider's count.
data Audit { rota: Rota<Int>, owed: List<F64> }

fn Audit.new() -> Audit {
  var rota = Rota<Int>.new()
  for member in 0..members {
    rota.add(member, 1) catch _ { panic("each member is new") }
  }

  Audit { rota, owed: List.filled(members, 0.0) }
}

fn Audit.active_weight(self, member: Int) -> Int {
  status = @rota.status(member) else return 0
  if status.is_suspended { 0 } else { status.weight }
}

fn Audit.take_turn(edit self) {
  weights = List.filled_by(members, member => @active_weight(member))
  picked = @rota.next() else {
    expect weights.sum() == 0
    return
  }

  expect weights[picked] > 0
  for member, weight in weights { @owed[member] += F64(weight) / F64(weights.sum()) }
  @owed[picked] -= 1.0

  // No rule can keep this below 1 while members come and go. What matters is that it doesn't grow.
  expect @owed.all(owed => owed.abs() < F64(members))
}

test "credit survives thousands of changes that are too varied to carry exactly" {
  var audit = Audit.new(), rng = random.new(each(0..4))
  for _ in 0..5000 {
    member = rng.below(members)
    match rng.below(4) {
      0 => audit.rota.suspend(member)
      1 => audit.rota.resume(member)
      else => audit.rota.set_weight(member, rng.below(1 << (1 + rng.below(60))))
    }

    for _ in 0..rng.below(4) { audit.take_turn() }
  }

  for member, owed in audit.owed {
    status = audit.rota.status(member) else panic("nobody is removed")
    expect (status.credit - owed).abs() < 1e-9
  }
}

// Tries every way to go on from every state that it reaches, with any two members active. Ranking
// overdue and unavailable turns by time, and not by credit, would reach 2.8 turns here.
test "no pattern of suspensions puts these four members two turns from their share" {
  var unexplored: List<Rota<Int>> = [numbered([9, 1, 9, 1])], seen = Set<List<Int>>()
  while unexplored.pop() is some(reached) {
    for pair in [[0, 1], [0, 2], [0, 3], [1, 2], [1, 3], [2, 3]] {
      var rota = copy reached
      for member in 0..4 {
        if pair.has(member) { rota.resume(member) } else { rota.suspend(member) }
      }

      _ = rota.next()

      // Each pair's total weight divides 90.
      ninetieths = List.filled_by(4, member => {
        status = rota.status(member) else panic("nobody is removed")
        (status.credit * 90.0).round().to_int() else panic("credit is finite")
      })

      expect ninetieths.all(credit => credit.abs() < 2 * 90)
      if seen.add(ninetieths) { unexplored.push(rota) }
    }
  }
}

type Weight = Int where 1 <= it <= 20

test "after any changes, cycles soon match the weights again" (changes: List<[Weight; members]>) {
  var audit = Audit.new()
  for weights in changes {
    for member, weight in weights { audit.rota.set_weight(member, weight) }
    audit.take_turn()
  }

  _ = audit.rota.skip_cycles(members)
  cycle = audit.rota.preview(audit.rota.cycle_length())
  for member in 0..members {
    expect cycle.count(each => each == member) == audit.active_weight(member)
  }
}

type Change = reweigh(Weight) | suspend | resume | remove
type Member = Int where 0 <= it < members

// A member that was removed is added again by its next change.
fn apply(edit rota: Rota<Int>, member: Member, change: Change) {
  if rota.status(member) is none { rota.add(member, 1) }
  match change {
    :reweigh(weight) => rota.set_weight(member, weight)
    :suspend => rota.suspend(member)
    :resume => rota.resume(member)
    :remove => rota.remove(member)
  }
}

// Takes a turn after each change.
fn rota_after_changes(changes: [(Member, Change)]) -> Rota<Int> {
  var rota = Audit.new().rota
  for (member, change) in changes {
    apply(edit rota, member, change)
    _ = rota.next()
  }

  rota
}

type Few = Int where 0 <= it <= 2

test "whoever leaves and comes back, each member's credit is its own share less its own turns" (
  steps: List<(Member, Change, Few)>,
) {
  var audit = Audit.new()
  for (member, change, turns_after) in steps {
    apply(edit audit.rota, member, change)
    for _ in 0..turns_after { audit.take_turn() }
    for each, owed in audit.owed {
      if audit.rota.status(each) is some(status) { expect (status.credit - owed).abs() < 1e-9 }
    }
  }
}

type Name = Int where 0 <= it < 2 * members

test "whoever comes and goes between two turns, those that are there for both keep their credit" (
  rounds: List<(List<Name>, List<Name>)>,
) {
  var rota = Rota<Int>.new()
  for member in 0..members { rota.add(member, 1 + member) }
  for (leaving, joining) in rounds {
    _ = rota.next()
    before = copy rota
    for name in leaving {
      if rota.status(name) is not none { rota.remove(name) }
    }

    for name in joining {
      if rota.status(name) is none { rota.add(name, 1 + name) }
    }

    for name in before.member_list() {
      if rota.status(name) is some(status) { expect status == before.status(name) }
    }
  }
}

// A skip of many cycles would take as long as their turns if this weren't so.
test "cycles settle even if absent members hold credit or debt" (changes: List<(Member, Change)>) {
  var rota = rota_after_changes(changes)
  _ = rota.skip_cycles(2 * members)
  before = copy rota
  for member, turns in rota.skip_cycles(1) {
    status = rota.status(member) else panic("it was reported on")
    expect turns == if status.is_suspended { 0 } else { status.weight }
    expect status == before.status(member)
  }
}

test "once everyone is back, all credit comes within one turn" (changes: List<(Member, Change)>) {
  var rota = rota_after_changes(changes)
  for member in 0..members {
    if rota.status(member) is none { rota.add(member, 1) } else { rota.resume(member) }
  }

  _ = rota.skip_cycles(2 * members)
  for _ in 0..rota.cycle_length() {
    _ = rota.next()
    for member in 0..members {
      status = rota.status(member) else panic("everyone is back")
      expect status.credit.abs() < 1.0
    }
  }
}
