// Facts about divisors, which show that credit is rounded only when it has to be. None of this is
// compiled.

pub proof fn remainder_keeps_divisor(a: Int, b: Int, scale: Int, divisor: Int) {
  require b != 0 and divisor > 0 and a * scale % divisor == 0 and b * scale % divisor == 0
  claim a % b * scale % divisor == 0
}

// Euclid's algorithm, for proofs by induction on its steps.
spec fn euclid(a: Int, b: Int) -> Int {
  decreases max(b, -b)

  if b == 0 { max(a, -a) } else { euclid(b, a % b) }
}

proof fn euclid_divides(a: Int, b: Int) {
  require a != 0 or b != 0
  decreases max(b, -b)
  claim euclid(a, b) > 0 and a % euclid(a, b) == 0 and b % euclid(a, b) == 0

  if b != 0 { euclid_divides(b, a % b) }
}

proof fn euclid_keeps_divisor(a: Int, b: Int, scale: Int, divisor: Int) {
  require divisor > 0 and a * scale % divisor == 0 and b * scale % divisor == 0
  decreases max(b, -b)
  claim euclid(a, b) * scale % divisor == 0

  if b != 0 { euclid_keeps_divisor(b, a % b, scale, divisor) }
}

// What divides both a * scale and b * scale divides their gcd times scale.
pub proof fn gcd_keeps_divisor(a: Int, b: Int, scale: Int, divisor: Int) {
  require 0 < a <= Int.max_value() and Int.min_value() < b <= Int.max_value()
  require divisor > 0 and a * scale % divisor == 0 and b * scale % divisor == 0
  claim a.gcd(b) * scale % divisor == 0

  euclid_divides(a, b)
  euclid_keeps_divisor(a, b, scale, divisor)
}

pub proof fn cofactor_divides(whole: Int, factor: Int, scale: Int) {
  require whole > 0 and factor > 0 and whole % factor == 0 and factor * scale % whole == 0
  claim whole / factor > 0 and scale % (whole / factor) == 0

  prove scale == whole / factor * (factor * scale / whole)
}

pub proof fn lcm_is_least(a: Int, b: Int, multiple: Int) {
  require 0 < a <= Int.max_value() and 0 < b <= Int.max_value()
  require multiple > 0 and multiple % a == 0 and multiple % b == 0
  claim a / a.gcd(b) * b <= multiple

  gcd_keeps_divisor(a, b, multiple, a * b)
  prove a * b <= a.gcd(b) * multiple
}
