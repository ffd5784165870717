// Carries credit over a change in the total weight.
//
// A turn has to divide evenly among the total weight, so a new total may need a new unit. Exact
// fractions would grow without limit as totals come and go, so once a common unit no longer fits in
// an Int, credit is rounded instead.

import ./accounts { Account, Unit, as_ints, credit_sum, credits_of, have_same_terms, joined }
import ./divisors { cofactor_divides, gcd_keeps_divisor, lcm_is_least, remainder_keeps_divisor }
import ./drift { each_is_small, is_bounded, max_accounts, rounding_keeps_bound, sums_are_limited }

// Counts the members' credits and the removed members' in a unit that `total` divides, and returns
// that unit.
internal fn recount(
  edit accounts: List<Account>,
  edit removed_credits: [i128],
  total: Int,
  from: Unit,
) -> Unit {
  require total > 0
  proved require is_bounded(joined(accounts, removed_credits), from)
  proved require credit_sum(accounts) + as_ints(removed_credits).sum() == 0
  proved require accounts.size + removed_credits.size <= max_accounts
  spec before = joined(old accounts, old removed_credits)
  claim result % total == 0 and have_same_terms(accounts, old accounts)
  claim is_bounded(joined(accounts, removed_credits), result)
  claim credit_sum(accounts) + as_ints(removed_credits).sum() == 0
  claim is_carried(before, from, joined(accounts, removed_credits), result, total)

  // They're converted in one list, since it's together that they add up to 0.
  member_count = accounts.size
  accounts.grow_by(removed_credits.size, Account { weight: 0 })
  for at, credit in removed_credits { accounts[member_count + at].credit = credit }
  prove credits_of(accounts) == before
  to = unit_for(accounts, total, from)
  convert(edit accounts, from, to)

  spec converted = credits_of(accounts)
  for at, edit credit in removed_credits { credit = accounts[member_count + at].credit }
  accounts.truncate(member_count)
  prove joined(accounts, removed_credits) == converted
  prove converted.sum() == 0
  proof joined_adds_up(accounts, removed_credits)
  to
}

// Returns a unit that `total` divides. If one that counts every credit exactly fits, it's one of
// those, and otherwise it's the finest that fits, which is at least 2^62.
fn unit_for(accounts: [Account], total: Int, unit: Unit) -> Unit {
  require total > 0
  claim result % total == 0
  claim is_exact(credits_of(accounts), unit, result) or result >= 1 << 62
  claim every other: Unit {
    if other % total == 0 and is_exact(credits_of(accounts), unit, other) {
      is_exact(credits_of(accounts), unit, result)
    }
  }

  claim if unit * total <= Int.max_value() { is_exact(credits_of(accounts), unit, result) }

  // The old unit may have factors from earlier totals, which no credit needs any more. Looking for
  // them takes longer, so it's left until they're in the way.
  if common_multiple(unit, total) is some(found) { return found }

  least = least_unit(accounts, unit)
  if common_multiple(least, total) is some(found) { return found }

  Int.max_value() / total * total
}

// Returns the least common multiple, or none if that doesn't fit.
fn common_multiple(a: Unit, b: Unit) -> Unit? {
  claim if result is some(found) {
    found % a == 0 and found % b == 0
  } else {
    every other: Unit { other % a != 0 or other % b != 0 }
  }

  claim if a * b <= Int.max_value() { result is not none }

  prove every other: Unit {
    if other % a == 0 and other % b == 0 { a / a.gcd(b) * b <= other }
  } by {
    lcm_is_least(a, b, other)
  }

  (a / a.gcd(b)).checked_mul(b)
}

// Returns the least common denominator of the credits.
fn least_unit(accounts: [Account], unit: Unit) -> Unit {
  claim is_exact(credits_of(accounts), unit, result)
  claim every other: Unit {
    if is_exact(credits_of(accounts), unit, other) { other % result == 0 }
  }

  var factor: Unit = unit
  for at, account in accounts {
    invariant unit % factor == 0 and every done in accounts[..at] { done.credit % factor == 0 }
    invariant every other: Unit {
      if is_exact(credits_of(accounts), unit, other) { factor * other % unit == 0 }
    }

    if factor == 1 { break }
    next = factor.gcd(Int(account.credit % factor))
    prove every done in accounts[..at] { done.credit % next == 0 }

    prove every other: Unit {
      if is_exact(credits_of(accounts), unit, other) { next * other % unit == 0 }
    } by {
      remainder_keeps_divisor(account.credit, factor, other, unit)
      gcd_keeps_divisor(factor, Int(account.credit % factor), other, unit)
    }

    factor = next
  }

  prove every other: Unit {
    if is_exact(credits_of(accounts), unit, other) { other % (unit / factor) == 0 }
  } by {
    cofactor_divides(unit, factor, other)
  }

  unit / factor
}

// Counts each credit in a new unit. Rounding never moves an account further from its share, and
// leaves the credits adding up to 0.
fn convert(edit accounts: [Account], from: Unit, to: Unit) {
  proved require credit_sum(accounts) == 0
  proved require is_bounded(credits_of(accounts), from) and accounts.size <= max_accounts
  claim have_same_terms(accounts, old accounts)
  claim credit_sum(accounts) == 0
  claim is_bounded(credits_of(accounts), to) by {
    rounding_keeps_bound(credits_of(old accounts), from, credits_of(accounts), to)
  }

  // Nothing is lost if the new unit can count every credit.
  claim if is_exact(credits_of(old accounts), from, to) {
    every at, account in accounts { account.credit * from == (old accounts)[at].credit * to }
  }

  // Otherwise a credit moves toward 0, by less than one part for each account.
  claim every at, account in accounts {
    is_rounding_of(account.credit * from, (old accounts)[at].credit * to, accounts.size * from)
  }

  var surplus: i128 = 0
  for at, edit account in accounts {
    invariant surplus == credit_sum(accounts[..at])
    invariant every done in 0..at {
      is_rounding_of(accounts[done].credit * from, (old accounts)[done].credit * to, from)
    }

    invariant -at * (from - 1)
      <= surplus * from - credit_sum((old accounts)[..at]) * to
      <= at * (from - 1)
    invariant if is_exact(credits_of(old accounts), from, to) {
      surplus * from == credit_sum((old accounts)[..at]) * to and every done in 0..at {
        accounts[done].credit * from == (old accounts)[done].credit * to
      }
    }

    proof each_is_small(credits_of(old accounts), from)
    prove credits_of(old accounts)[at] == account.credit
    account.credit = rescaled(account.credit, from, to)
    prove is_rounding_of(account.credit * from, (old accounts)[at].credit * to, from)
    prove if is_exact(credits_of(old accounts), from, to) {
      account.credit * from == (old accounts)[at].credit * to
    }

    proof sums_are_limited(credits_of(old accounts), from, at + 1)
    spec exact = credit_sum((old accounts)[..at + 1])
    prove exact == credits_of(old accounts)[..at + 1].sum()
    prove -(1 << 126) * from <= exact * to <= (1 << 126) * from
    prove -(at + 1) * from <= (surplus + account.credit) * from - exact * to <= (at + 1) * from
    prove -(1 << 126) - (at + 1) <= surplus + account.credit <= (1 << 126) + at + 1
    surplus += account.credit
  }

  prove accounts.size == 0 or -accounts.size < surplus < accounts.size
  spec truncated = copy accounts
  write_off(edit accounts, surplus)
  prove every at, account in accounts {
    is_rounding_of(account.credit * from, (old accounts)[at].credit * to, accounts.size * from)
  } by {
    losses_add_up(
      account.credit,
      truncated[at].credit,
      (old accounts)[at].credit * to,
      from,
      accounts.size,
    )
  }
}

// Returns credit * to / from, rounded toward 0.
fn rescaled(credit: i128, from: Unit, to: Unit) -> i128 {
  proved require -(1 << 33) * from <= credit <= (1 << 33) * from
  claim is_rounding_of(result * from, credit * to, from)
  claim if credit * to % from == 0 { result * from == credit * to }

  if -from < credit < from { return credit * to / from }

  // That product may not fit, so the whole turns are scaled apart from the rest.
  prove -(1 << 33) <= credit / from <= 1 << 33
  credit / from * to + credit % from * to / from
}

// Takes `surplus` out of the credits, starting with the first account. A positive surplus comes
// from those that are owed, and a negative one from those that are ahead. No credit is moved
// past 0.
fn write_off(edit accounts: [Account], surplus: i128) {
  claim have_same_terms(accounts, old accounts)
  claim if surplus == credit_sum(old accounts) { credit_sum(accounts) == 0 }
  claim if surplus == 0 { accounts == old accounts }
  claim every at, account in accounts {
    is_rounding_of(account.credit, (old accounts)[at].credit, max(surplus, -surplus) + 1)
  }

  var left = surplus
  for at, edit account in accounts {
    invariant credit_sum(accounts) - left == credit_sum(old accounts) - surplus
    invariant min(surplus, 0) <= left <= max(surplus, 0)
    invariant every done in accounts[..at] {
      (left >= 0 or done.credit >= 0) and (left <= 0 or done.credit <= 0)
    }

    part = account.credit.clamp(min(left, 0), max(left, 0))
    account.credit -= part
    left -= part
  }
}

// Whether credits have gone from the unit `from` to the unit `to` with no more loss than README.md
// allows, for active weights that add up to `total`.
pub spec fn is_carried(before: [Int], from: Unit, after: [Int], to: Unit, total: Int) -> Bool {
  if after.size != before.size { return false }
  is_unchanged = every at, credit in after { credit * from == before[at] * to }

  // Credit is carried exactly, as long as some multiple of the total that fits in an Int is a
  // common denominator.
  could_be_exact = from * total <= Int.max_value() or any unit: Unit {
    total > 0 and unit % total == 0 and is_exact(before, from, unit)
  }

  // Otherwise each credit moves toward 0, by less than 1 / 2^62 of a turn for each account.
  (is_unchanged or (not could_be_exact and to >= 1 << 62)) and every at, credit in after {
    is_rounding_of(credit * from, before[at] * to, before.size * from)
  }
}

// Whether `rounded` is between `exact` and 0, and is less than `limit` from `exact`.
spec fn is_rounding_of(rounded: Int, exact: Int, limit: Int) -> Bool {
  min(exact, 0) <= rounded <= max(exact, 0) and -limit < exact - rounded < limit
}

proof fn joined_adds_up(accounts: [Account], removed_credits: [i128]) {
  claim joined(accounts, removed_credits).sum()
    == credit_sum(accounts) + as_ints(removed_credits).sum()
}

proof fn losses_add_up(written_off: Int, truncated: Int, exact: Int, from: Int, count: Int) {
  require from > 0 and is_rounding_of(truncated * from, exact, from)
  require is_rounding_of(written_off, truncated, count)
  claim is_rounding_of(written_off * from, exact, count * from)
}

// Whether every credit, now counted in the unit `from`, is a whole number of parts in the unit
// `to`.
spec fn is_exact(credits: [Int], from: Unit, to: Int) -> Bool {
  every credit in credits { credit * to % from == 0 }
}
