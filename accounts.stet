// The rule for who goes next, and what one turn does to everyone's credit.
//
// Credit is a member's exact share of the turns so far, less the turns that it had. It's counted in
// whole parts, of which `unit` make one turn.

import ./schedule {
  have_room, is_fair_pick, outranks, share_of, shares_of, state_of, winner, winner_is_fair,
}

pub type Weight = Int where it >= 0
pub type Unit = Int where it >= 1

pub data Account { weight: Weight, is_suspended: Bool = false, credit: i128 = 0 }

// The weight by which the account shares in turns just now.
pub fn Account.active_weight(self) -> Weight {
  if @is_suspended { 0 } else { @weight }
}

pub fn active_weights(accounts: [Account]) -> List<Weight> {
  claim result.size == accounts.size
  claim every at, account in accounts { result[at] == account.active_weight() }

  accounts.map(account => account.active_weight())
}

// A turn becomes available when its member isn't ahead, and falls due when it's a whole turn
// behind.
fn Account.is_waiting(self, unit: Unit) -> Bool { 0 <= @credit < unit }

fn Account.goes_before(self, other: Account, unit: Unit) -> Bool {
  claim if not @is_suspended and not other.is_suspended {
    result == outranks(share_of(self), share_of(other), unit)
  }

  // Overdue turns come first, then waiting ones, then those that aren't available. Ranking the
  // first and last by time as well would let a light member's small debt outrank a heavy member's
  // large one, and repeated suspensions could then push credit further and further.
  if not @is_waiting(unit) or not other.is_waiting(unit) { return @credit > other.credit }

  // The time until a turn falls due is in proportion to (unit - credit) / weight.
  own_wait = (unit - @credit) * other.weight
  other_wait = (unit - other.credit) * @weight

  // If the heavier one lost a tie, its turn would be pushed up against its following one.
  own_wait < other_wait or (own_wait == other_wait and @weight > other.weight)
}

// Returns the position of the account that goes next. Of two that rank the same, it's the earlier.
fn pick(accounts: [Account], unit: Unit) -> Size? {
  claim (result else -1) == winner(shares_of(accounts), unit)
  claim if result is some(at) { is_fair_pick(shares_of(accounts), unit, at) } by {
    winner_is_fair(shares_of(accounts), unit)
  }

  var best: Size? = none
  for at, account in accounts {
    invariant (best else -1) == winner(shares_of(accounts)[..at], unit)

    if account.active_weight() == 0 { continue }
    if best is some(leader) and not account.goes_before(accounts[leader], unit) { continue }
    best = at
  }

  best
}

// Gives one turn, and returns the position of the account that got it. `total` is the sum of the
// active weights.
internal fn deal(edit accounts: [Account], total: Int, unit: Unit) -> Size {
  require total > 0 and unit % total == 0
  proved require total == active_sum(accounts) and have_room(shares_of(accounts))
  claim result < accounts.size and result == state_of(old accounts, total, unit).whose_turn()
  claim state_of(accounts, total, unit) == state_of(old accounts, total, unit).step()
  claim have_same_terms(accounts, old accounts)
  claim credit_sum(accounts) == credit_sum(old accounts)

  picked = pick(accounts, unit) else panic("a total above 0 means that an account is active")
  parts_per_weight = unit / total
  for at, edit account in accounts {
    invariant credit_sum(accounts)
      == credit_sum(old accounts) + active_sum((old accounts)[..at]) * parts_per_weight
    invariant every done in 0..at { accounts[done].credit >= (old accounts)[done].credit }

    account.credit += i128(account.active_weight()) * parts_per_weight
  }

  accounts[picked].credit -= unit
  picked
}

// Whether two lists of accounts differ only in their credit.
pub spec fn have_same_terms(a: [Account], b: [Account]) -> Bool {
  a.size == b.size and every at in 0..a.size {
    a[at].weight == b[at].weight and a[at].is_suspended == b[at].is_suspended
  }
}

pub spec fn credits_of(accounts: [Account]) -> [Int] { accounts.map(account => account.credit) }

// The same credits, as numbers that a claim can add up and multiply without limit.
pub spec fn as_ints(credits: [i128]) -> [Int] { credits.map(credit => credit) }

// The members' credits, and then the removed members'.
pub spec fn joined(accounts: [Account], removed_credits: [i128]) -> [Int] {
  credits_of(accounts) + as_ints(removed_credits)
}

pub spec fn credit_sum(accounts: [Account]) -> Int { accounts.sum(account => account.credit) }

pub spec fn active_sum(accounts: [Account]) -> Int {
  accounts.sum(account => account.active_weight())
}
