// Skips whole cycles when credit has been carried over a change.
//
// The first cycles after a change may pay back what's owed, so they can't be assumed to match the
// weights. They're played out until the credits repeat, and the rest would then change nothing.

import ./accounts { Account, Unit, active_sum, credit_sum, deal, have_same_terms }

// Leaves the accounts as `count * total` turns would.
pub fn skip(edit accounts: [Account], total: Int, unit: Unit, count: Int) {
  require total > 0 and unit % total == 0 and count >= 0
  proved require total == active_sum(accounts)
  claim have_same_terms(accounts, old accounts) and credit_sum(accounts) == credit_sum(old accounts)

  // Weights of 500 and 200 repeat after a round of 7 turns, so their cycle is 100 rounds.
  var rounds_per_cycle = total
  for account in accounts {
    rounds_per_cycle = rounds_per_cycle.gcd(account.active_weight())
  }

  for _ in 0..count * rounds_per_cycle {
    before = copy accounts
    for _ in 0..total / rounds_per_cycle { _ = deal(edit accounts, total, unit) }
    if accounts == before { return }
  }
}

// How many turns an account had in `count` cycles: its share, and any credit that it used up.
pub fn turns_had(before: Account, after: Account, unit: Unit, count: Int) -> Int {
  Int(i128(count) * before.active_weight() + (before.credit - after.credit) / unit)
}
