// Compares the picks with a model that keeps exact fractions of any size, for many members and for
// weights of any size. Once the package may have rounded, a pick can differ from the model's, but
// only if the loss that README.md allows could explain it.

import big { Integer }
import random
import turns { Problem, Rota }

// A member's credit is `credit / Model.whole_turn`. `owner` is who may take it back until the next
// turn. It's none for brand-new credit.
data Member { id: Int, weight: Int, is_suspended: Bool = false, credit: Integer, owner: Int? }

data Model {
  members: List<Member> = [],
  removed: List<Member> = [],
  whole_turn: Integer = Integer.from_int(1),
  last_total: Int = 0,

  // How far the package's credits may be from these, in 2^-62 of a turn.
  allowed_loss: Int = 0,
}

fn quotient(a: Integer, b: Integer) -> Integer {
  a.div_rounded(b, :floor) else panic("no divisor is 0")
}

fn gcd(a: Integer, b: Integer) -> Integer { a.magnitude.gcd(b.magnitude).to_integer() }

fn Member.share(self) -> Int {
  if @is_suspended { 0 } else { @weight }
}

fn Model.total(self) -> Int { @members.sum(member => member.share()) }

// Whether the credits have a common denominator that `total` divides, and that fits in an Int.
fn Model.fits_exactly(self, total: Int) -> Bool {
  var factor = copy @whole_turn
  for member in @members + @removed { factor = gcd(factor, member.credit) }

  least = quotient(@whole_turn, factor)
  quotient(least.mul_int(total), gcd(least, Integer.from_int(total))).to_int() is not none
}

fn Model.start_using(edit self, total: Int) {
  if @allowed_loss > 0 or not @fits_exactly(total) {
    @allowed_loss += @members.size + @removed.size
  }

  @whole_turn = @whole_turn.mul_int(total)
  for edit member in @members { member.credit = member.credit.mul_int(total) }
  for edit member in @removed { member.credit = member.credit.mul_int(total) }
  @last_total = total
}

fn soonest(members: [Member], whole_turn: Integer) -> Int {
  active = members.filter(member => member.share() > 0)
  var queue = active.filter(member => member.credit.sign() >= 0)
  if queue.is_empty() or queue.any(member => member.credit.compare(whole_turn) >= 0) {
    queue = active
    queue.sort_with((a, b) => a.credit.compare(b.credit) > 0)
  } else {
    queue.sort_by(member => -member.weight)
    queue.sort_with((a, b) => {
      whole_turn.sub(a.credit).mul_int(b.weight).compare(whole_turn.sub(b.credit).mul_int(a.weight))
        < 0
    })
  }

  queue[0].id
}

// Whether `id` would go next if all the rounding so far had been in its favor. Before any rounding,
// that's true of just one member.
fn Model.allows(self, id: Int) -> Bool {
  loss = @whole_turn.mul_int(@allowed_loss)
  favored = @members.map(member => {
    credit = member.credit.shl(62)
    Member { ..member, credit: if member.id == id { credit.add(loss) } else { credit.sub(loss) } }
  })

  soonest(favored, @whole_turn.shl(62)) == id
}

fn take_turns(edit rota: Rota<Int>, edit model: Model, count: Size) {
  total = model.total()
  foreseen = rota.preview(count)
  expect rota.cycle_length() == total and foreseen.size == if total > 0 { count } else { 0 }
  for id in foreseen {
    if total != model.last_total { model.start_using(total) }
    expect rota.next() == id and model.allows(id)
    per_weight = quotient(model.whole_turn, Integer.from_int(total))
    for edit member in model.members {
      member.credit = member.credit.add(per_weight.mul_int(member.share()))
      if member.id == id { member.credit = member.credit.sub(model.whole_turn) }
      member.owner = member.id
    }
  }

  expect rota.member_list() == model.members.map(member => member.id)
  for member in model.members {
    status = rota.status(member.id) else panic("it's in the list")
    exact = member.credit.divide_to_float(model.whole_turn) else panic("credit is small")
    expect (status.credit - exact).abs() < 1e-14 + F64(model.allowed_loss) / F64(1 << 62)
  }
}

type Few = Int where 0 <= it <= 5
type Change = add(Int) | remove | rename(Few) | set_weight(Int) | suspend | resume

fn Model.check_weight(self, id: Int, weight: Int) fails Problem {
  others = @members.filter(member => member.id != id).sum(member => member.weight)
  if weight < 0 { fail :negative_weight }
  if others.checked_add(weight) is none { fail :too_much_weight }
}

fn Model.add(edit self, id: Int, weight: Int) {
  own = @removed.find_where(member => (member.owner else member.id) == id)
  before = if own is some(at) { @removed.remove(at) } else { @removed.pop() }
  var added = Member { id, weight, credit: Integer.from_int(0), owner: none }
  if before is some(kept) {
    added.credit = kept.credit
    added.owner = kept.owner else kept.id
  }

  if edit @members.first_where(member => member.owner == id) is some(newcomer) {
    swap(edit newcomer.credit, edit added.credit)
    swap(edit newcomer.owner, edit added.owner)
  }

  @members.push(added)
}

fn Model.rename(edit self, at: Int, name: Int) fails Problem {
  id = @members[at].id
  if @members.any(member => member.id != id and (member.id == name or member.owner == name))
      or @removed.any(member => (member.owner else member.id) == name) {
    fail :duplicate_member
  }

  @members[at].id = name
  if @members[at].owner == id { @members[at].owner = name }
}

fn Model.change(edit self, id: Int, change: Change) fails Problem {
  found = @members.find_where(member => member.id == id)
  if change is :add(weight) {
    if found is not none { fail :duplicate_member }
    @check_weight(id, weight)
    @add(id, weight)
    return
  }

  at = found else fail :unknown_member
  match change {
    :add(_) => {}
    :remove => @removed.push(@members.remove(at))
    :rename(name) => @rename(at, name)
    :set_weight(weight) => {
      @check_weight(id, weight)
      @members[at].weight = weight
    }
    :suspend => @members[at].is_suspended = true
    :resume => @members[at].is_suspended = false
  }
}

fn change_rota(edit rota: Rota<Int>, id: Int, change: Change) fails Problem {
  match change {
    :add(weight) => rota.add(id, weight)
    :remove => rota.remove(id)
    :rename(name) => rota.rename(id, name)
    :set_weight(weight) => rota.set_weight(id, weight)
    :suspend => rota.suspend(id)
    :resume => rota.resume(id)
  }
}

fn change_both(edit rota: Rota<Int>, edit model: Model, id: Int, change: Change) {
  var expected: Problem? = none, actual: Problem? = none
  model.change(id, change) catch problem { expected = problem }
  change_rota(edit rota, id, change) catch problem { actual = problem }
  expect actual == expected
}

test "any weights are refused or followed as in the model" (
  weights: [Int; 4],
  steps: List<(Few, Change, Few)>,
) {
  var rota = Rota<Int>.new(), model = Model {}
  for id, weight in weights { change_both(edit rota, edit model, id, :add(weight)) }
  for (id, change, turns_after) in steps {
    change_both(edit rota, edit model, id, change)
    take_turns(edit rota, edit model, turns_after)
  }
}

// Turns are rare here, so that renames meet replacements that aren't final.
test "renames among removals and newcomers are refused or followed as in the model" {
  var rota = Rota<Int>.new(), model = Model {}, rng = random.new(each(0..4))
  for _ in 0..1000 {
    change: Change = match rng.below(3) {
      0 => :remove
      1 => :add(rng.below(4))
      else => :rename(rng.below(6))
    }

    change_both(edit rota, edit model, rng.below(6), change)
    take_turns(edit rota, edit model, if rng.below(10) == 0 { 1 } else { 0 })
  }
}

test "large weights that never change give exactly the model's picks" {
  // Weights that differ only in their last bits are more than a float could tell apart.
  spread = each(8, 1 << 30, 1 << 58)
  var rota = Rota<Int>.new(), model = Model {}, rng = random.new(spread)
  for id in 0..31 {
    change_both(edit rota, edit model, id, :add((1 << 58) - rng.below(spread)))
  }

  change_both(edit rota, edit model, 31, :add(Int.max_value() - model.total()))
  take_turns(edit rota, edit model, 200)
  expect model.total() == Int.max_value() and model.allowed_loss == 0
}

test "picks stay with the model's long after rounding has begun" {
  members = each(3, 8, 24)
  bits = each(6, 20, 58)
  var rota = Rota<Int>.new(), model = Model {}, rng = random.new(members * bits)
  for id in 0..members {
    change_both(edit rota, edit model, id, :add(rng.below(1 << bits)))
  }

  for _ in 0..200 {
    change: Change = match rng.below(8) {
      0 => :remove
      1 | 2 => :add(rng.below(1 << bits))
      3 => :suspend
      4 => :resume
      5 => :set_weight((1 << bits) - rng.below(4))
      else => :set_weight(rng.below(1 << (1 + rng.below(bits))))
    }

    change_both(edit rota, edit model, rng.below(members), change)
    take_turns(edit rota, edit model, rng.below(5))
  }

  // Small weights may never need rounding, and then every pick has to be the model's own.
  if bits > 6 { expect model.allowed_loss >= 20 * members }
}
