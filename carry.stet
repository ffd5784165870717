// Carries credit over a change in the total weight.
//
// A turn has to divide evenly among the total weight, so a new total may need a new unit. Exact
// fractions would grow without limit as totals come and go, so once a common unit no longer fits in
// an Int, credit is rounded instead.

import ./accounts { Account, Unit }

// Returns a unit that `total` divides. If one that `unit` divides fits too, it's the least of
// those, and otherwise it's the finest that fits, which is at least 2^62.
pub fn unit_for(total: Int, unit: Unit) -> Unit {
  require total > 0

  (unit / unit.gcd(total)).checked_mul(total) else (Int.max_value() / total * total)
}

// Counts each credit in a new unit. Rounding never moves an account further from its share, and
// leaves the credits adding up to 0.
pub fn convert(edit accounts: [Account], from: Unit, to: Unit) {
  var surplus: i128 = 0
  for edit account in accounts {
    account.credit =
      account.credit.mul_div(to, from, :down) else panic("credit is under 2^64 turns")
    surplus += account.credit
  }

  write_off(edit accounts, surplus)
}

// Takes `surplus` out of the credits, starting with the first account. A positive surplus comes
// from those that are owed, and a negative one from those that are ahead. No credit is moved
// past 0.
fn write_off(edit accounts: [Account], surplus: i128) {
  var left = surplus
  for edit account in accounts {
    part = account.credit.clamp(min(left, 0), max(left, 0))
    account.credit -= part
    left -= part
  }
}
