// Tests credits that come from outside against the limit that drift.stet proves every call to keep.
//
// It isn't enough that each credit is within 3/2 * (n - 1) turns. Two members that were both near
// that could be pushed past it by later turns, so every group is tested.

import ./accounts { Unit, as_ints }
import ./drift { is_bounded, max_accounts }

// Whether the credits add up to 0, and no k of the n hold more than 3/2 * k * (n - k) turns.
pub fn is_within_limit(take credits: List<i128>, unit: Unit) -> Bool {
  require credits.size <= max_accounts
  claim result == is_bounded(as_ints(old credits), unit)

  // Of all the groups of one size, the one with the largest credits holds the most.
  credits.sort_with((a, b) => a > b)
  spec sorted = as_ints(credits)
  prove is_bounded(sorted, unit) == is_bounded(as_ints(old credits), unit) by {
    drift.order_is_ignored(sorted, as_ints(old credits), unit)
  }

  var held: i128 = 0
  for at, credit in credits {
    invariant held == sorted[..at].sum()
    invariant every size in 0..=at { drift.first_are_within_limit(sorted, unit, size) }

    size = i128(at + 1)
    pairs = size * (credits.size - size)
    prove 0 <= pairs <= 1 << 62
    limit = 3 * pairs * unit / 2
    prove if is_bounded(sorted, unit) { -limit <= held + credit <= limit } by {
      drift.run_is_limited(sorted, unit, 0, at + 1)
    }

    held = held.checked_add(credit) else return false
    if held > limit { return false }
  }

  prove if held == 0 { is_bounded(sorted, unit) } by { drift.largest_credits_decide(sorted, unit) }

  held == 0
}
