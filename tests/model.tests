// Compares the package with a plain model that never rounds and takes every turn one by one.

import turns { Rota }
import ./helpers { restart }

type Id = Int where 0 <= it <= 4
type Weight = Int where 0 <= it <= 6
type Few = Int where 0 <= it <= 5

type Step =
  | add(Id, Weight)
  | remove(Id)
  | rename(Id, Id)
  | set_weight(Id, Weight)
  | suspend(Id)
  | resume(Id)
  | next(Few)
  | skip(Few)
  | restart

// Every total from 1 to 30 divides this, so the model's shares are exact.
const whole_turn = 2_329_089_562_800

// `owner` is who may take the credit back until the next turn. It's none for brand-new credit.
data Member { id: Int, weight: Int, is_suspended: Bool = false, credit: Int, owner: Int? }
data Model { members: List<Member> = [], removed: List<Member> = [] }

fn Member.is_active(self) -> Bool { @weight > 0 and not @is_suspended }

fn Model.total(self) -> Int {
  @members.filter(each => each.is_active()).sum(each => each.weight)
}

fn Model.position(self, id: Int) -> Int? { @members.find_where(member => member.id == id) }

fn Model.whose_turn(self) -> Int? {
  active = @members.filter(member => member.is_active())
  available = active.filter(member => member.credit >= 0)
  if available.is_empty() or available.any(member => member.credit >= whole_turn) {
    return active.min_by(member => -member.credit)?.id
  }

  // Every weight divides 60.
  available.min_by(
    member => ((whole_turn - member.credit) * 60 / member.weight, -member.weight)
  )?.id
}

fn Model.next(edit self) -> Int? {
  id = try @whose_turn()
  total = @total()
  for edit member in @members {
    if member.is_active() { member.credit += whole_turn * member.weight / total }
    if member.id == id { member.credit -= whole_turn }
    member.owner = member.id
  }

  id
}

fn Model.add(edit self, id: Int, weight: Int) {
  own = @removed.find_where(member => (member.owner else member.id) == id)
  before = if own is some(at) { @removed.remove(at) } else { @removed.pop() }
  var added = Member { id, weight, credit: 0, owner: none }
  if before is some(kept) {
    added.credit = kept.credit
    added.owner = kept.owner else kept.id
  }

  if edit @members.first_where(member => member.owner == id) is some(newcomer) {
    swap(edit newcomer.credit, edit added.credit)
    swap(edit newcomer.owner, edit added.owner)
  }

  @members.push(added)
}

// Whether anyone but the member `id` has this name, or could still come back under it.
fn Model.is_taken(self, name: Int, id: Int) -> Bool {
  @members.any(member => member.id != id and (member.id == name or member.owner == name))
    or @removed.any(member => (member.owner else member.id) == name)
}

fn apply(edit rota: Rota<Int>, edit model: Model, step: Step) {
  match step {
    :add(id, weight) => if model.position(id) is none {
      rota.add(id, weight)
      model.add(id, weight)
    }
    :remove(id) => if model.position(id) is some(at) {
      rota.remove(id)
      model.removed.push(model.members.remove(at))
    }
    :rename(id, name) => if model.position(id) is some(at) and not model.is_taken(name, id) {
      rota.rename(id, name)
      model.members[at].id = name
      if model.members[at].owner == id { model.members[at].owner = name }
    }
    :set_weight(id, weight) => if model.position(id) is some(at) {
      rota.set_weight(id, weight)
      model.members[at].weight = weight
    }
    :suspend(id) => if model.position(id) is some(at) {
      rota.suspend(id)
      model.members[at].is_suspended = true
    }
    :resume(id) => if model.position(id) is some(at) {
      rota.resume(id)
      model.members[at].is_suspended = false
    }
    :next(count) => {
      foreseen = rota.preview(count)
      for turn in 0..count {
        picked = model.next()
        expect rota.next() == picked and foreseen.get(turn) == picked
      }
    }
    :skip(count) => {
      var counts = Map.of(model.members, member => (member.id, 0))
      for _ in 0..count * model.total() {
        counts.increment(model.next() else panic("somebody is active"))
      }

      expect rota.skip_cycles(count) == counts
    }
    :restart => restart(edit rota)
  }
}

test "every call does what the model does" (weights: [Weight; 4], steps: List<(Step, Few)>) {
  var rota = Rota<Int>.new(), model = Model {}
  for id, weight in weights { apply(edit rota, edit model, :add(id, weight)) }
  for (step, turns_after) in steps {
    apply(edit rota, edit model, step)
    apply(edit rota, edit model, :next(turns_after))
    expect rota.cycle_length() == model.total()
    expect rota.member_list() == model.members.map(member => member.id)
    for member in model.members {
      status = rota.status(member.id) else panic("it's in the list")
      expect status.weight == member.weight and status.is_suspended == member.is_suspended
      expect (status.credit - F64(member.credit) / F64(whole_turn)).abs() < 1e-14
    }
  }
}
