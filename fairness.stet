// Why nobody is ever a whole turn from their share, with fixed weights from a fresh start.
//
// Nobody gets a turn ahead, since only an available turn is picked. Nobody falls a turn behind,
// since for every n, at most n turns fall due within the next n. None of this is compiled.

import ./schedule {
  Share, State, earned, is_available, is_due_as_soon, many_turns, one_turn, total_credit,
  total_weight,
}

pub spec fn is_fresh(state: State) -> Bool {
  state.is_ready() and every share in state.shares { share.credit == 0 }
}

// What a member would be owed after `horizon` more turns, if it got none of them.
spec fn owed(share: Share, rate: Int, horizon: Int) -> Int {
  share.credit + horizon * share.weight * rate
}

// How many of a member's turns fall due within `horizon` turns.
spec fn turns_due(share: Share, unit: Int, rate: Int, horizon: Int) -> Int {
  claim result >= 0
  claim if unit > 0 { (result > 0) == (owed(share, rate, horizon) >= unit) }
  claim result == 0 or result * unit <= owed(share, rate, horizon)

  if unit > 0 and owed(share, rate, horizon) > 0 { owed(share, rate, horizon) / unit } else { 0 }
}

spec fn demand(shares: [Share], unit: Int, rate: Int, horizon: Int) -> Int {
  shares.sum(share => turns_due(share, unit, rate, horizon))
}

// If only members that aren't owed anything have turns falling due, those fit in what everyone
// earns. There's room to spare if all of those members are ahead.
proof fn demand_of_the_unowed(shares: [Share], unit: Int, rate: Int, horizon: Int) {
  require unit > 0 and rate > 0 and horizon >= 0
  require every share in shares {
    share.weight >= 0 and (turns_due(share, unit, rate, horizon) == 0 or share.credit <= 0)
  }

  spec due = demand(shares, unit, rate, horizon)
  claim 0 <= due * unit <= horizon * total_weight(shares) * rate
  claim if every share in shares {
    turns_due(share, unit, rate, horizon) == 0 or share.credit < 0
  } {
    due == 0 or due * unit < horizon * total_weight(shares) * rate
  }

  if shares.size > 0 {
    demand_of_the_unowed(shares[..shares.size - 1], unit, rate, horizon)
  }
}

// While the credits add up to 0, some turn is available.
proof fn pick_is_available(state: State) {
  require state.is_ready() and total_credit(state.shares) == 0
  require every share in state.shares { share.weight > 0 or share.credit == 0 }
  claim 0 <= state.whose_turn() < state.shares.size
    and is_available(state.shares[state.whose_turn()])

  one_turn(state)
}

// The heart of the proof. Either the turn goes to a member that's due within the horizon, which
// takes one off the demand, or everyone who's due within it is ahead, and the demand had room to
// spare.
proof fn turn_meets_demand(state: State, horizon: Int) {
  require state.is_ready() and horizon >= 0
  require 0 <= state.whose_turn() < state.shares.size
    and is_available(state.shares[state.whose_turn()])
  require every share in state.shares { share.weight > 0 or share.credit == 0 }
  require demand(state.shares, state.unit, state.rate, horizon + 1) <= horizon + 1
  claim demand(state.step().shares, state.unit, state.rate, horizon) <= horizon

  spec shares = state.shares
  spec next = state.step().shares
  spec unit = state.unit
  spec rate = state.rate
  spec picked = state.whose_turn()
  spec was_due = turns_due(shares[picked], unit, rate, horizon + 1)
  one_turn(state)
  prove every at, share in shares {
    owed(next[at], rate, horizon)
      == owed(share, rate, horizon + 1) - if at == picked { unit } else { 0 }
  }

  prove turns_due(next[picked], unit, rate, horizon) == max(was_due - 1, 0)
  spec dues = shares.map(share => turns_due(share, unit, rate, horizon + 1))
  prove next.map(share => turns_due(share, unit, rate, horizon))
    == dues.with_item_at(picked, max(was_due - 1, 0))
  prove demand(next, unit, rate, horizon)
    == demand(shares, unit, rate, horizon + 1) - min(was_due, 1)
  if was_due == 0 {
    prove every share in shares {
      if is_available(share) { owed(share, rate, horizon + 1) < unit }
    } by {
      later_turn_is_not_due(shares[picked], share, unit, rate, horizon + 1)
    }

    demand_of_the_unowed(shares, unit, rate, horizon + 1)
  }
}

proof fn later_turn_is_not_due(first: Share, later: Share, unit: Int, rate: Int, horizon: Int) {
  require first.weight > 0 and later.weight > 0 and rate > 0 and horizon >= 0
  require is_due_as_soon(first, later, unit) and owed(first, rate, horizon) < unit
  claim owed(later, rate, horizon) < unit

  prove (unit - first.credit) * later.weight > horizon * first.weight * rate * later.weight
}

proof fn turn_keeps_total_credit(state: State) {
  require state.is_ready()
  claim total_credit(state.step().shares) == total_credit(state.shares)

  sum_scaled(state.shares, state.rate, share => share.weight, share => share.weight * state.rate)
  prove total_credit(state.shares.map(share => earned(share, state.rate)))
    == total_credit(state.shares) + state.unit
}

proof fn stays_on_track(start: State, turns: Int, horizon: Int) {
  require is_fresh(start) and turns >= 0 and horizon >= 0

  spec now = start.after(turns)
  claim total_credit(now.shares) == 0
  claim every share in now.shares {
    share.credit > -start.unit and (share.weight > 0 or share.credit == 0)
  }

  claim demand(now.shares, start.unit, start.rate, horizon) <= horizon

  if turns == 0 {
    demand_of_the_unowed(start.shares, start.unit, start.rate, horizon)
  } else {
    spec before = start.after(turns - 1)
    many_turns(start, turns - 1)
    stays_on_track(start, turns - 1, horizon + 1)
    pick_is_available(before)

    // Only an available turn is picked, so paying for it leaves its member less than a turn ahead.
    one_turn(before)
    turn_keeps_total_credit(before)
    turn_meets_demand(before, horizon)
  }
}

proof fn within_one_turn(start: State, turns: Int) {
  require is_fresh(start) and turns >= 0
  claim every share in start.after(turns).shares { -start.unit < share.credit < start.unit }

  stays_on_track(start, turns, 0)
}

// Whether `had` is less than one from an exact share of some turns, and equals it after whole
// cycles.
pub spec fn is_close_to_share(had: Int, turns: Int, weight: Int, total: Int) -> Bool {
  total > 0
    and -total < had * total - turns * weight < total
    and if turns % total == 0 { had == turns / total * weight }
}

proof fn small_credit_is_close(had: Int, turns: Int, weight: Int, total: Int, rate: Int) {
  require total > 0 and rate > 0
  require -(rate * total) < turns * weight * rate - had * (rate * total) < rate * total
  claim is_close_to_share(had, turns, weight, total)
}

// The same, in turns that were had and not in credit.
pub proof fn turns_match_shares(start: State, turns: Int) {
  require is_fresh(start) and turns >= 0

  spec total = total_weight(start.shares)
  claim every at, share in start.shares {
    is_close_to_share(start.coming(turns).count_of(at), turns, share.weight, total)
  }

  within_one_turn(start, turns)
  many_turns(start, turns)
  prove every at, share in start.shares {
    is_close_to_share(start.coming(turns).count_of(at), turns, share.weight, total)
  } by {
    small_credit_is_close(start.coming(turns).count_of(at), turns, share.weight, total, start.rate)
  }
}

// After a cycle each credit is a whole number of turns, and it's less than one, so it's 0.
pub proof fn cycle_comes_back(start: State) {
  require is_fresh(start)

  spec total = total_weight(start.shares)
  claim start.after(total) == start

  within_one_turn(start, total)
  many_turns(start, total)
  prove every at, share in start.shares {
    start.after(total).shares[at].credit
      == (share.weight - start.coming(total).count_of(at)) * start.unit
  }
}
