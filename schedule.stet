// The schedule as the claims describe it, in exact arithmetic. None of this is compiled.

import ./accounts { Account, Weight, active_sum, active_weights, credits_of }

// A member's active weight, and its credit.
pub spec data Share { weight: Int, credit: Int }

// One turn is `unit` parts of credit, and earns each member `rate` parts for each 1 of its weight.
pub spec data State { shares: List<Share>, unit: Int, rate: Int }

pub spec fn share_of(account: Account) -> Share {
  Share { weight: if account.is_suspended { 0 } else { account.weight }, credit: account.credit }
}

pub spec fn shares_of(accounts: [Account]) -> [Share] { accounts.map(share_of) }

pub spec fn state_of(accounts: [Account], total: Int, unit: Int) -> State {
  State { shares: shares_of(accounts), unit, rate: if total > 0 { unit / total } else { 0 } }
}

// The state that these credits would be in, if the active weights were these.
pub spec fn state_with(weights: [Weight], credits: [Int], unit: Int) -> State {
  opaque

  shares = range_list(0, min(weights.size, credits.size))
    .map(at => Share { weight: weights.get(at) else 0, credit: credits.get(at) else 0 })
  total = total_weight(shares)
  State { shares, unit, rate: if total > 0 { unit / total } else { 0 } }
}

pub proof fn with_own_weights(accounts: [Account], unit: Int) {
  require accounts.size <= Size.max_items()
  claim state_with(active_weights(accounts), credits_of(accounts), unit)
    == state_of(accounts, active_sum(accounts), unit)
  claim total_weight(shares_of(accounts)) == active_sum(accounts)
}

pub spec fn is_available(share: Share) -> Bool { share.weight > 0 and share.credit >= 0 }

// Whether a's turn falls due no later than b's. One that's overdue is due now.
pub spec fn is_due_as_soon(a: Share, b: Share, unit: Int) -> Bool {
  max(unit - a.credit, 0) * b.weight <= max(unit - b.credit, 0) * a.weight
}

// Whether the member at `at` is active, and has the available turn that falls due soonest, if
// there's any that's available.
pub spec fn is_fair_pick(shares: [Share], unit: Int, at: Int) -> Bool {
  0 <= at < shares.size and shares[at].weight > 0 and every other in shares {
    if is_available(other) {
      is_available(shares[at]) and is_due_as_soon(shares[at], other, unit)
    }
  }
}

// Ranks two active members in full, including the cases that `is_fair_pick` leaves open.
pub spec fn outranks(a: Share, b: Share, unit: Int) -> Bool {
  if not (0 <= a.credit < unit and 0 <= b.credit < unit) { return a.credit > b.credit }
  if is_due_as_soon(b, a, unit) { is_due_as_soon(a, b, unit) and a.weight > b.weight } else { true }
}

// The position of the member that goes next, or -1 if nobody is active.
pub spec fn winner(shares: [Share], unit: Int) -> Int {
  claim -1 <= result < shares.size
  claim if result >= 0 {
    shares[result].weight > 0
  } else {
    every share in shares { share.weight <= 0 }
  }

  last = shares.last() else return -1
  leader = winner(shares[..shares.size - 1], unit)
  takes_the_lead = last.weight > 0 and (leader < 0 or outranks(last, shares[leader], unit))
  if takes_the_lead { shares.size - 1 } else { leader }
}

pub proof fn winner_is_fair(shares: [Share], unit: Int) {
  require unit > 0
  claim winner(shares, unit) < 0 or is_fair_pick(shares, unit, winner(shares, unit))

  if shares.last() is some(last) {
    spec earlier = shares[..shares.size - 1]
    winner_is_fair(earlier, unit)
  }
}

// No active member has a whole turn more credit than the one that goes next.
pub proof fn winner_is_nearly_first(shares: [Share], unit: Int) {
  require unit > 0
  claim every share in shares {
    if share.weight > 0 {
      best = shares[winner(shares, unit)].credit
      share.credit <= best or (best >= 0 and share.credit < unit)
    }
  }

  if shares.size > 0 { winner_is_nearly_first(shares[..shares.size - 1], unit) }
}

pub spec fn total_weight(shares: [Share]) -> Int { shares.sum(share => share.weight) }
pub spec fn total_credit(shares: [Share]) -> Int { shares.sum(share => share.credit) }

// Whether somebody is active, and what the members earn in a turn adds up to one turn.
pub spec fn State.is_ready(self) -> Bool {
  @unit > 0
    and @rate > 0
    and @unit == @rate * total_weight(@shares)
    and every share in @shares { share.weight >= 0 }
}

pub spec fn State.whose_turn(self) -> Int { winner(@shares, @unit) }

pub spec fn earned(share: Share, parts_per_weight: Int) -> Share {
  Share { weight: share.weight, credit: share.credit + share.weight * parts_per_weight }
}

// The state after one turn.
pub spec fn State.step(self) -> State {
  at = @whose_turn()
  if at < 0 { return self }
  shares = @shares.map(share => earned(share, @rate))
  paid = Share { weight: shares[at].weight, credit: shares[at].credit - @unit }
  State { ..self, shares: shares.with_item_at(at, paid) }
}

// The state after some turns.
pub spec fn State.after(self, turns: Int) -> State {
  if turns <= 0 { self } else { @after(turns - 1).step() }
}

// Whether every credit is so far from the ends of an i128 that a turn can't overflow it.
pub spec fn have_room(shares: [Share]) -> Bool {
  every share in shares { -(1 << 120) < share.credit < 1 << 120 }
}

pub spec data Turns { count: Int }

// The same, after any number of turns.
pub spec fn State.always_has_room(self) -> Bool {
  opaque

  every turns: Turns { have_room(@after(turns.count).shares) }
}

pub proof fn room_lasts(state: State, turns: Int) {
  require state.always_has_room() and turns >= 0
  claim have_room(state.after(turns).shares) and state.after(turns).always_has_room()

  prove every more: Turns { have_room(state.after(turns).after(more.count).shares) } by {
    turns_add_up(state, turns, max(more.count, 0))
  }
}

// Whose the coming turns are.
pub spec fn State.coming(self, turns: Int) -> [Int] {
  claim result.size == max(turns, 0)

  if turns <= 0 { [] } else { @coming(turns - 1) + [@after(turns - 1).whose_turn()] }
}

// In a turn, everyone earns their exact share, and the member that's picked pays one turn.
pub proof fn one_turn(state: State) {
  require state.is_ready()

  spec next = state.step()
  claim is_fair_pick(state.shares, state.unit, state.whose_turn())
  claim next.unit == state.unit
    and next.rate == state.rate
    and next.shares.size == state.shares.size
  claim every at, share in state.shares {
    next.shares[at].weight == share.weight
      and next.shares[at].credit
        == share.credit
          + share.weight * state.rate
          - if at == state.whose_turn() { state.unit } else { 0 }
  }

  claim next.is_ready()

  winner_is_fair(state.shares, state.unit)
}

// The same, over any number of turns.
pub proof fn many_turns(state: State, turns: Int) {
  require state.is_ready() and turns >= 0

  spec later = state.after(turns)
  claim later.is_ready()
  claim later.unit == state.unit
    and later.rate == state.rate
    and later.shares.size == state.shares.size
  claim every at, share in state.shares {
    later.shares[at].weight == share.weight
      and later.shares[at].credit
        == share.credit
          + turns * share.weight * state.rate
          - state.coming(turns).count_of(at) * state.unit
  }

  if turns > 0 {
    many_turns(state, turns - 1)
    one_turn(state.after(turns - 1))
  }
}

pub proof fn turns_add_up(state: State, first: Int, second: Int) {
  require first >= 0 and second >= 0
  claim state.after(first).after(second) == state.after(first + second)

  if second > 0 { turns_add_up(state, first, second - 1) }
}

pub proof fn repeats_again(state: State, period: Int, times: Int) {
  require period >= 0 and times >= 0 and state.after(period) == state
  claim state.after(times * period) == state

  if times > 0 {
    repeats_again(state, period, times - 1)
    turns_add_up(state, (times - 1) * period, period)
  }
}

// Whether a cycle leaves every credit as it found it.
pub spec fn State.is_steady(self) -> Bool { @is_ready() and @after(total_weight(@shares)) == self }

// Then so does one that starts a turn later.
pub proof fn stays_steady(state: State) {
  require state.is_steady()
  claim state.step().is_steady()

  spec total = total_weight(state.shares)
  one_turn(state)

  // A turn and then a cycle is the same as a cycle and then a turn.
  turns_add_up(state, 1, total)
}

// And any number of cycles give everyone their weight that many times.
pub proof fn steady_cycles_match_weights(state: State, count: Int) {
  require state.is_steady() and count >= 0

  spec turns = count * total_weight(state.shares)
  claim state.after(turns) == state
  claim every at, share in state.shares { state.coming(turns).count_of(at) == count * share.weight }

  repeats_again(state, total_weight(state.shares), count)
  many_turns(state, turns)
}
