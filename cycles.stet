// Skips whole cycles when credit has been carried over a change.
//
// The first cycles after a change may pay back what's owed, so they can't be assumed to match the
// weights. They're played out until the credits repeat, and the rest would then change nothing.

import ./accounts { Account, Unit, active_sum, credit_sum, deal, have_same_terms }
import ./schedule { repeats_again, room_lasts, state_of, turns_add_up }

// Leaves the accounts as `count * total` turns would, and returns whether the credits came to
// repeat.
internal fn skip(edit accounts: [Account], total: Int, unit: Unit, count: Int) -> Bool {
  require total > 0 and unit % total == 0 and count >= 0
  proved require total == active_sum(accounts) and state_of(accounts, total, unit).always_has_room()
  proved require count * total <= Int.max_value()
  spec start = state_of(old accounts, total, unit)
  claim state_of(accounts, total, unit) == start.after(count * total)
  claim have_same_terms(accounts, old accounts) and credit_sum(accounts) == credit_sum(old accounts)
  claim if result {
    state_of(accounts, total, unit).after(total) == state_of(accounts, total, unit)
  }

  length = round_length(accounts, total)
  rounds = count * (total / length)
  for round in 0..rounds {
    invariant state_of(accounts, total, unit) == start.after(round * length)

    before = copy accounts
    proof room_lasts(start, round * length)
    deal_many(edit accounts, total, unit, length)
    proof turns_add_up(start, round * length, length)
    if accounts == before {
      proof repeats_again(start.after(round * length), length, rounds - round)
      proof turns_add_up(start, round * length, (rounds - round) * length)
      proof repeats_again(start.after(round * length), length, total / length)
      return true
    }
  }

  false
}

// The fewest turns that could match the weights exactly. For weights of 500 and 200, that's 7.
fn round_length(accounts: [Account], total: Int) -> Int {
  require total > 0
  claim result > 0 and total % result == 0

  var common_factor = 0
  for account in accounts { common_factor = common_factor.gcd(account.active_weight()) }
  total / common_factor.gcd(total)
}

fn deal_many(edit accounts: [Account], total: Int, unit: Unit, turns: Int) {
  require total > 0 and unit % total == 0 and turns >= 0
  proved require total == active_sum(accounts) and state_of(accounts, total, unit).always_has_room()
  claim state_of(accounts, total, unit) == state_of(old accounts, total, unit).after(turns)
  claim have_same_terms(accounts, old accounts) and credit_sum(accounts) == credit_sum(old accounts)

  for turn in 0..turns {
    invariant state_of(accounts, total, unit) == state_of(old accounts, total, unit).after(turn)

    _ = deal(edit accounts, total, unit)
  }
}

// How many turns an account had in `count` cycles: its share, and any credit that it used up.
internal fn turns_had(before: Account, after: Account, unit: Unit, count: Int) -> Int {
  spec used_up = before.credit - after.credit
  proved require count >= 0 and i128.min_value() <= used_up <= i128.max_value()
  proved require 0 <= count * before.active_weight() + used_up / unit <= Int.max_value()

  Int(i128(count) * before.active_weight() + (before.credit - after.credit) / unit)
}
