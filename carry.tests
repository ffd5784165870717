fn with_credits(credits: [i128]) -> List<Account> {
  credits.map(credit => Account { weight: 1, credit })
}

fn converted(credits: [i128], from: Unit, to: Unit) -> List<i128> {
  var accounts = with_credits(credits)
  convert(edit accounts, from, to)
  accounts.map(account => account.credit)
}

// The new unit for credits that need all of the old one.
fn unit_after(total: Unit, unit: Unit) -> Unit { unit_for(with_credits([1, -1]), total, unit) }

test "a new unit is the least common multiple, while that fits" {
  expect unit_after(6, 4) == 12
  expect unit_after(3, 12) == 12
  expect unit_after(Int.max_value(), 7) == Int.max_value()
  expect unit_after(10, Int.max_value()) == Int.max_value() - 7
}

test "a new unit is either exact or very fine" (total: Unit, unit: Unit) {
  found = unit_after(total, unit)
  expect found % total == 0
  expect found % unit == 0 or found >= 1 << 62
}

test "factors that no credit needs are dropped before anything is rounded" {
  sixth = 1 << 60
  expect unit_for(with_credits([3 * sixth, -2 * sixth, -sixth]), 35, 6 * sixth) == 210
  expect converted([3 * sixth, -2 * sixth, -sixth], 6 * sixth, 210) == [105, -70, -35]
}

test "a multiple of the unit loses nothing" { expect converted([3, -1, -2], 4, 12) == [9, -3, -6] }

test "credit of many turns is converted, though it times the new unit is beyond an i128" {
  from = Int.max_value()
  owed = i128(from) * 1000 + 3
  expect converted([owed, -owed], from, from - 1) == [owed - 1001, 1001 - owed]
}

test "what rounding leaves over is written off" {
  expect converted([5, 5, 0, -10], 10, 3) == [1, 1, 0, -2]
  expect converted([-5, -5, 0, 10], 10, 3) == [-1, -1, 0, 2]
}

test "rounding is slight, and keeps the books balanced" (drawn: List<Int>, from: Unit, to: Unit) {
  // Credit stays within a few turns, so these are brought within one.
  var credits = drawn.map(credit => i128(credit % from))
  credits.push(-credits.sum())
  after = converted(credits, from, to)
  expect after.sum() == 0
  for at, credit in credits {
    exact = credit.mul_div(to, from, :down) else panic("it's only a few turns")
    expect min(exact, 0) <= after[at] <= max(exact, 0)
    expect (after[at] - exact).abs() < credits.size
  }
}

test "a write-off stops at 0 and goes on to the next account" {
  var accounts = with_credits([2, -4, 5, 1])
  write_off(edit accounts, 4)
  expect accounts == with_credits([0, -4, 3, 1])
}
