// Why credit never drifts, whatever changes are made. None of this is compiled.
//
// Of n accounts, no group of k ever holds more than 3/2 * k * (n - k) turns of credit. A group only
// gains when the turn goes to an outsider, and the one that's picked has nearly as much credit as
// any active member. So if the group were near its limit, it would be over the limit either with
// that outsider added or with an active member left out.

import ./schedule { State, Turns, have_room, many_turns, one_turn, winner_is_nearly_first }

// A Set of members holds fewer than this.
pub const max_accounts = 1 << 32

// Some of the accounts, by position.
spec data Group { includes: List<Bool> }

// The amounts, with 0 in place of those that are left out.
spec fn selected(amounts: [Int], includes: [Bool]) -> [Int] {
  claim result.size == amounts.size
  claim every at, amount in amounts {
    result[at] == if includes.get(at) == true { amount } else { 0 }
  }

  range_list(0, amounts.size).map(at => if includes.get(at) == true { amounts[at] } else { 0 })
}

spec fn held(amounts: [Int], includes: [Bool]) -> Int { selected(amounts, includes).sum() }

// The most that a group of `size` may hold, in half turns.
spec fn half_turns(size: Int, all: Int) -> Int { 3 * size * (all - size) }

spec fn is_under_limit(credits: [Int], unit: Int, includes: [Bool]) -> Bool {
  2 * held(credits, includes) <= half_turns(includes.count_of(true), credits.size) * unit
}

pub spec fn is_bounded(credits: [Int], unit: Int) -> Bool {
  opaque

  unit > 0 and credits.sum() == 0 and every group: Group {
    if group.includes.size == credits.size { is_under_limit(credits, unit, group.includes) }
  }
}

proof fn limit_applies(credits: [Int], unit: Int, group: Group) {
  require is_bounded(credits, unit) and group.includes.size == credits.size
  claim is_under_limit(credits, unit, group.includes)
}

// What changes when one account joins a group or leaves it.
proof fn regroup(amounts: [Int], includes: [Bool], at: Int, is_in: Bool) {
  require includes.size == amounts.size and 0 <= at < amounts.size and includes[at] != is_in

  spec regrouped = includes.with_item_at(at, is_in)
  claim held(amounts, regrouped)
    == held(amounts, includes) + if is_in { amounts[at] } else { -amounts[at] }
  claim regrouped.count_of(true) == includes.count_of(true) + if is_in { 1 } else { -1 }
}

// The accounts from `from` up to `to`, or else all the others.
spec fn run(size: Int, from: Int, to: Int, is_in: Bool) -> [Bool] {
  claim result.size == max(size, 0)
  claim every at, included in result { included == ((from <= at < to) == is_in) }

  if size <= 0 {
    []
  } else {
    run(size - 1, from, to, is_in) + [(from <= size - 1 < to) == is_in]
  }
}

proof fn run_holds(amounts: [Int], from: Int, to: Int, is_in: Bool) {
  require 0 <= from <= to <= amounts.size
  decreases to - from

  spec includes = run(amounts.size, from, to, is_in)
  claim held(amounts, includes)
    == if is_in { amounts[from..to].sum() } else { amounts.sum() - amounts[from..to].sum() }
  claim includes.count_of(true) == if is_in { to - from } else { amounts.size - (to - from) }

  if from < to {
    spec shorter = run(amounts.size, from, to - 1, is_in)
    run_holds(amounts, from, to - 1, is_in)
    regroup(amounts, shorter, to - 1, is_in)
  }
}

// Debt is limited too, since what some accounts owe is what the others hold.
pub proof fn run_is_limited(credits: [Int], unit: Int, from: Int, to: Int) {
  require is_bounded(credits, unit) and 0 <= from <= to <= credits.size

  spec limit = half_turns(to - from, credits.size) * unit
  claim -limit <= 2 * credits[from..to].sum() <= limit

  run_holds(credits, from, to, true)
  run_holds(credits, from, to, false)
  limit_applies(credits, unit, Group { includes: run(credits.size, from, to, true) })
  limit_applies(credits, unit, Group { includes: run(credits.size, from, to, false) })
}

// Nobody is more than 3/2 * (n - 1) turns from their share.
pub proof fn each_is_limited(credits: [Int], unit: Int) {
  require is_bounded(credits, unit)

  spec limit = 3 * (credits.size - 1) * unit
  claim every credit in credits { -limit <= 2 * credit <= limit }

  prove every at in 0..credits.size { -limit <= 2 * credits[at] <= limit } by {
    run_is_limited(credits, unit, at, at + 1)
  }
}

// So credit can be counted in any unit, and added up in order, without overflowing an i128.
pub proof fn sums_are_limited(credits: [Int], unit: Int, count: Int) {
  require is_bounded(credits, unit) and 0 <= count <= credits.size <= max_accounts
  claim -(1 << 63) * unit <= credits[..count].sum() <= (1 << 63) * unit

  run_is_limited(credits, unit, 0, count)
  prove 4 * count * (credits.size - count) <= credits.size * credits.size <= 1 << 64
  prove half_turns(count, credits.size) <= 1 << 64
}

pub proof fn each_is_small(credits: [Int], unit: Int) {
  require is_bounded(credits, unit) and credits.size <= max_accounts
  claim every credit in credits { -(1 << 33) * unit <= credit <= (1 << 33) * unit }

  each_is_limited(credits, unit)
}

pub proof fn no_credit_is_bounded(credits: [Int], unit: Int) {
  require unit > 0 and every credit in credits { credit == 0 }
  claim is_bounded(credits, unit)
}

proof fn new_account_keeps_bound(credits: [Int], unit: Int) {
  require is_bounded(credits, unit)
  claim is_bounded(credits + [0], unit)

  spec size = credits.size
  prove every group: Group {
    if group.includes.size == size + 1 { is_under_limit(credits + [0], unit, group.includes) }
  } by {
    spec earlier = group.includes[..size]
    limit_applies(credits, unit, Group { includes: earlier })
    prove selected(credits + [0], group.includes) == selected(credits, earlier) + [0]
  }
}

// The order of the accounts doesn't matter.
proof fn move_keeps_bound(before: [Int], from: Int, after: [Int], to: Int, unit: Int) {
  require is_bounded(before, unit) and 0 <= from < before.size and 0 <= to < after.size
  require before.without(from) == after.without(to) and before[from] == after[to]
  claim is_bounded(after, unit)

  sum_without(before, from, credit => credit)
  prove every group: Group {
    if group.includes.size == after.size { is_under_limit(after, unit, group.includes) }
  } by {
    spec others = group.includes.without(to)
    spec was = others[..from] + [group.includes[to]] + others[from..]
    set_aside(before, was, from)
    set_aside(after, group.includes, to)
  }
}

proof fn set_aside(amounts: [Int], includes: [Bool], at: Int) {
  require includes.size == amounts.size and 0 <= at < amounts.size
  claim held(amounts, includes)
    == held(amounts.without(at), includes.without(at)) + if includes[at] { amounts[at] } else { 0 }
  claim includes.count_of(true)
    == includes.without(at).count_of(true) + if includes[at] { 1 } else { 0 }

  prove selected(amounts.without(at), includes.without(at))
    == selected(amounts, includes).without(at)
}

pub proof fn adding_keeps_bound(
  members: [Int],
  removed: [Int],
  taken: Int,
  now_members: [Int],
  now_removed: [Int],
  unit: Int,
) {
  require is_bounded(members + removed, unit)
  require if removed.size == 0 {
    now_members == members + [0] and now_removed.size == 0
  } else {
    0 <= taken < removed.size
      and now_members == members + [removed[taken]]
      and now_removed == removed.without(taken)
  }

  claim is_bounded(now_members + now_removed, unit)

  if removed.size == 0 {
    new_account_keeps_bound(members + removed, unit)
  } else {
    move_keeps_bound(
      members + removed,
      members.size + taken,
      now_members + now_removed,
      members.size,
      unit,
    )
  }
}

pub proof fn removing_keeps_bound(
  members: [Int],
  removed: [Int],
  at: Int,
  now_members: [Int],
  now_removed: [Int],
  unit: Int,
) {
  require is_bounded(members + removed, unit) and 0 <= at < members.size
  require now_members == members.without(at) and now_removed == removed + [members[at]]
  claim is_bounded(now_members + now_removed, unit)

  move_keeps_bound(
    members + removed,
    at,
    now_members + now_removed,
    members.size + removed.size - 1,
    unit,
  )
}

pub proof fn swapping_keeps_bound(before: [Int], first: Int, second: Int, after: [Int], unit: Int) {
  require is_bounded(before, unit) and 0 <= first < second < before.size
  require after == before.with_item_at(first, before[second]).with_item_at(second, before[first])
  claim is_bounded(after, unit)

  spec others = before.without(first)
  spec halfway = others[..second] + [before[first]] + others[second..]
  move_keeps_bound(before, first, halfway, second, unit)
  move_keeps_bound(halfway, second - 1, after, first, unit)
}

pub proof fn order_is_ignored(a: [Int], b: [Int], unit: Int) {
  require is_permutation(a, b)
  claim is_bounded(a, unit) == is_bounded(b, unit)

  if is_bounded(a, unit) { reordering_keeps_bound([], a, b, unit) }
  if is_bounded(b, unit) { reordering_keeps_bound([], b, a, unit) }
}

// Moves the credits into their new order one at a time. Those in `done` are already in place.
proof fn reordering_keeps_bound(done: [Int], before: [Int], after: [Int], unit: Int) {
  require is_bounded(done + before, unit) and is_permutation(before, after)
  decreases after.size
  claim is_bounded(done + after, unit)

  if after.size > 0 and before.find(after[0]) is some(at) {
    spec moved = done + [after[0]] + before.without(at)
    move_keeps_bound(done + before, done.size + at, moved, done.size, unit)
    reordering_keeps_bound(done + [after[0]], before.without(at), after.without(0), unit)
  }
}

pub spec fn first_are_within_limit(credits: [Int], unit: Int, size: Int) -> Bool {
  0 <= size <= credits.size and 2 * credits[..size].sum() <= half_turns(size, credits.size) * unit
}

// If the credits are in descending order, no group holds more than as many of the first ones.
proof fn first_hold_most(credits: [Int], includes: [Bool]) {
  require includes.size == credits.size and credits.sorted((a, b) => a > b)
  claim held(credits, includes) <= credits[..includes.count_of(true)].sum()

  if credits.size > 0 {
    spec last = credits.size - 1
    first_hold_most(credits[..last], includes[..last])
    held_by_last(credits, includes)
  }
}

pub proof fn largest_credits_decide(credits: [Int], unit: Int) {
  require unit > 0 and credits.sum() == 0 and credits.sorted((a, b) => a > b)
  require every size in 0..=credits.size { first_are_within_limit(credits, unit, size) }
  claim is_bounded(credits, unit)

  prove every group: Group {
    if group.includes.size == credits.size { is_under_limit(credits, unit, group.includes) }
  } by {
    first_hold_most(credits, group.includes)
  }
}

// Whether each credit in `after` is the one in `before`, in a new unit, or is nearer to 0.
pub spec fn has_shrunk(before: [Int], from: Int, after: [Int], to: Int) -> Bool {
  after.size == before.size and every at, credit in before {
    if credit >= 0 {
      0 <= after[at] * from <= credit * to
    } else {
      credit * to <= after[at] * from <= 0
    }
  }
}

pub proof fn rounding_keeps_bound(before: [Int], from: Int, after: [Int], to: Int) {
  require is_bounded(before, from)
    and to > 0
    and after.sum() == 0
    and has_shrunk(before, from, after, to)
  claim is_bounded(after, to)

  prove every group: Group {
    if group.includes.size == after.size { is_under_limit(after, to, group.includes) }
  } by {
    rounding_keeps_limit(before, from, after, to, group.includes)
  }
}

// A group gains if one of its debts is rounded. But it holds no more than it would with that debtor
// swapped for an outsider who isn't in debt. Once there are no such pairs, either the group has
// only lost credit, or the outsiders have only lost debt.
proof fn rounding_keeps_limit(before: [Int], from: Int, after: [Int], to: Int, includes: [Bool]) {
  require is_bounded(before, from)
    and to > 0
    and after.sum() == 0
    and has_shrunk(before, from, after, to)
  require includes.size == before.size
  decreases held(debtors(before), includes)
  claim is_under_limit(after, to, includes)

  spec positions = range_list(0, before.size)
  if positions.find_where(at => includes[at] and before[at] < 0) is some(debtor)
      and positions.find_where(at => not includes[at] and before[at] >= 0) is some(outsider) {
    spec without = includes.with_item_at(debtor, false)
    spec swapped = without.with_item_at(outsider, true)
    regroup(after, includes, debtor, false)
    regroup(after, without, outsider, true)
    regroup(debtors(before), includes, debtor, false)
    regroup(debtors(before), without, outsider, true)
    rounding_keeps_limit(before, from, after, to, swapped)
  } else {
    limit_applies(before, from, Group { includes })
    held_shrinks(before, from, after, to, includes)
    scale_limit(
      held(before, includes),
      from,
      held(after, includes),
      to,
      half_turns(includes.count_of(true), before.size),
    )
  }
}

proof fn scale_limit(before: Int, from: Int, after: Int, to: Int, halves: Int) {
  require from > 0 and to > 0 and after * from <= before * to and 2 * before <= halves * from
  claim 2 * after <= halves * to
}

spec fn debtors(credits: [Int]) -> [Int] {
  credits.map(credit => if credit < 0 { 1 } else { 0 })
}

proof fn held_is_part(amounts: [Int], includes: [Bool]) {
  require every amount in amounts { amount >= 0 }
  claim 0 <= held(amounts, includes) <= amounts.sum()
}

proof fn held_shrinks(before: [Int], from: Int, after: [Int], to: Int, includes: [Bool]) {
  require has_shrunk(before, from, after, to) and includes.size == before.size
  claim if every at in 0..before.size { not includes[at] or before[at] >= 0 } {
    held(after, includes) * from <= held(before, includes) * to
  }

  claim if every at in 0..before.size { includes[at] or before[at] < 0 } {
    (after.sum() - held(after, includes)) * from >= (before.sum() - held(before, includes)) * to
  }

  if before.size > 0 {
    spec last = before.size - 1
    held_shrinks(before[..last], from, after[..last], to, includes[..last])
    held_by_last(after, includes)
  }
}

proof fn held_by_last(amounts: [Int], includes: [Bool]) {
  require includes.size == amounts.size > 0

  spec last = amounts.size - 1
  claim held(amounts, includes)
    == held(amounts[..last], includes[..last]) + if includes[last] { amounts[last] } else { 0 }
}

// The heart of the proof. `earned` is what each account earns in a turn that goes to `picked`.
proof fn turn_keeps_limit(
  before: [Int],
  earned: [Int],
  picked: Int,
  after: [Int],
  unit: Int,
  includes: [Bool],
) {
  require is_bounded(before, unit) and is_turn(before, earned, picked, after, unit)
  require includes.size == before.size
  claim is_under_limit(after, unit, includes)

  held_is_part(earned, includes)
  held_adds_up(before, earned, picked, after, unit, includes)
  if not includes[picked]
      and selected(earned, includes).find_where(amount => amount > 0) is some(earner) {
    regroup(before, includes, picked, true)
    regroup(before, includes, earner, false)
    limit_applies(before, unit, Group { includes: includes.with_item_at(picked, true) })
    limit_applies(before, unit, Group { includes: includes.with_item_at(earner, false) })

    // Those two limits average 3/2 of a turn less than this group's, which pays for the turn that
    // it earns and for half of the gap between the two members.
    spec size = includes.count_of(true)
    prove half_turns(size + 1, before.size) * unit + half_turns(size - 1, before.size) * unit
      == 2 * half_turns(size, before.size) * unit - 6 * unit
  } else {
    prove held(after, includes) <= held(before, includes)
  }
}

spec fn is_turn(before: [Int], earned: [Int], picked: Int, after: [Int], unit: Int) -> Bool {
  earned.size == before.size == after.size
    and 0 <= picked < before.size
    and earned.sum() == unit
    and every at, credit in before {
      earned[at] >= 0
        and after[at] == credit + earned[at] - (if at == picked { unit } else { 0 })
        and (earned[at] == 0 or credit < before[picked] + unit)
    }
}

proof fn held_adds_up(
  before: [Int],
  earned: [Int],
  picked: Int,
  after: [Int],
  unit: Int,
  includes: [Bool],
) {
  require earned.size == before.size == after.size == includes.size
  require every at, credit in before {
    after[at] == credit + earned[at] - if at == picked { unit } else { 0 }
  }

  spec paid = if 0 <= picked < before.size { unit } else { 0 }
  claim after.sum() == before.sum() + earned.sum() - paid
  claim held(after, includes)
    == held(before, includes)
      + held(earned, includes)
      - if includes.get(picked) == true { paid } else { 0 }

  if before.size > 0 {
    spec last = before.size - 1
    held_adds_up(before[..last], earned[..last], picked, after[..last], unit, includes[..last])
    held_by_last(before, includes)
  }
}

// The members' credits, and then the removed members'.
pub spec fn all_credits(state: State, removed: [Int]) -> [Int] {
  state.shares.map(share => share.credit) + removed
}

proof fn turn_keeps_bound(state: State, removed: [Int]) {
  require state.is_ready() and is_bounded(all_credits(state, removed), state.unit)
  claim is_bounded(all_credits(state.step(), removed), state.unit)

  spec before = all_credits(state, removed)
  spec after = all_credits(state.step(), removed)
  spec earned = state.shares.map(share => share.weight * state.rate) + removed.map(_ => 0)
  spec picked = state.whose_turn()
  one_turn(state)
  winner_is_nearly_first(state.shares, state.unit)
  sum_scaled(state.shares, state.rate, share => share.weight, share => share.weight * state.rate)
  prove is_turn(before, earned, picked, after, state.unit)
  held_adds_up(before, earned, picked, after, state.unit, run(before.size, 0, 0, true))
  prove every group: Group {
    if group.includes.size == after.size { is_under_limit(after, state.unit, group.includes) }
  } by {
    turn_keeps_limit(before, earned, picked, after, state.unit, group.includes)
  }
}

pub proof fn turns_keep_bound(state: State, removed: [Int], turns: Int) {
  require state.is_ready() and is_bounded(all_credits(state, removed), state.unit) and turns >= 0
  claim is_bounded(all_credits(state.after(turns), removed), state.unit)

  if turns > 0 {
    turns_keep_bound(state, removed, turns - 1)
    many_turns(state, turns - 1)
    turn_keeps_bound(state.after(turns - 1), removed)
  }
}

pub proof fn bound_leaves_room(state: State, removed: [Int]) {
  require state.is_ready() and is_bounded(all_credits(state, removed), state.unit)
  require state.shares.size + removed.size <= max_accounts and state.unit <= Int.max_value()
  claim state.always_has_room()

  prove every turns: Turns { have_room(state.after(turns.count).shares) } by {
    spec later = state.after(max(turns.count, 0))
    many_turns(state, max(turns.count, 0))
    turns_keep_bound(state, removed, max(turns.count, 0))
    each_is_small(all_credits(later, removed), state.unit)
  }
}
