// Carries credit over a change in the total weight.
//
// A turn has to divide evenly among the total weight, so a new total may need a new unit. Exact
// fractions would grow without limit as totals come and go, so once a common unit no longer fits in
// an Int, credit is rounded instead.

import ./accounts { Account, Unit, credit_sum, have_same_terms }

// Returns a unit that `total` divides. If one that `unit` divides fits too, it's the least of
// those, and otherwise it's the finest that fits, which is at least 2^62.
pub fn unit_for(total: Int, unit: Unit) -> Unit {
  require total > 0
  claim result % total == 0
  claim result % unit == 0 or result >= 1 << 62
  claim if unit * total <= Int.max_value() { result % unit == 0 }

  (unit / unit.gcd(total)).checked_mul(total) else (Int.max_value() / total * total)
}

// Counts each credit in a new unit. Rounding never moves an account further from its share, and
// leaves the credits adding up to 0.
pub fn convert(edit accounts: [Account], from: Unit, to: Unit) {
  claim have_same_terms(accounts, old accounts)
  claim credit_sum(accounts) == 0

  // Nothing is lost if the old unit divides the new one.
  claim if to % from == 0 and credit_sum(old accounts) == 0 {
    every at, account in accounts { account.credit == (old accounts)[at].credit * (to / from) }
  }

  var surplus: i128 = 0
  for at, edit account in accounts {
    invariant if to % from == 0 {
      surplus == credit_sum((old accounts)[..at]) * (to / from) and every done in 0..at {
        accounts[done].credit == (old accounts)[done].credit * (to / from)
      }
    }

    account.credit =
      account.credit.mul_div(to, from, :down) else panic("credit is under 2^64 turns")
    prove if to % from == 0 { account.credit == (old accounts)[at].credit * (to / from) }
    surplus += account.credit
  }

  write_off(edit accounts, surplus)
}

// Takes `surplus` out of the credits, starting with the first account. A positive surplus comes
// from those that are owed, and a negative one from those that are ahead. No credit is moved
// past 0.
fn write_off(edit accounts: [Account], surplus: i128) {
  claim have_same_terms(accounts, old accounts)
  claim if surplus == credit_sum(old accounts) { credit_sum(accounts) == 0 }
  claim if surplus == 0 { accounts == old accounts }

  var left = surplus
  for at, edit account in accounts {
    invariant credit_sum(accounts) - left == credit_sum(old accounts) - surplus
    invariant every done in accounts[..at] {
      (left >= 0 or done.credit >= 0) and (left <= 0 or done.credit <= 0)
    }

    part = account.credit.clamp(min(left, 0), max(left, 0))
    account.credit -= part
    left -= part
  }
}
