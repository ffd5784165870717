test "credits have to add up to 0" {
  expect is_within_limit([], 1) and is_within_limit([0], 1)
  expect not is_within_limit([1], 9) and not is_within_limit([-2, 1], 9)
}

test "one of two may hold a turn and a half, and no more" {
  expect is_within_limit([-3, 3], 2) and not is_within_limit([-4, 4], 2)
  expect is_within_limit([10, -10], 7) and not is_within_limit([11, -11], 7)
}

test "a group can be over the limit, though none of its members is" {
  expect is_within_limit([9, -3, -3, -3], 2) and is_within_limit([-6, 6, -6, 6], 2)
  expect not is_within_limit([-6, 7, -7, 6], 2)
}

test "credits whose sum would overflow are over the limit" {
  most = i128.max_value()
  least = i128.min_value()
  expect not is_within_limit([most, most, 2], Int.max_value())
  expect not is_within_limit([least, least], Int.max_value())
  expect not is_within_limit([most, 1, least], Int.max_value())
}

type Credit = Int where -16 <= it <= 16
type Credits = List<Credit> where it.size <= 5
type SmallUnit = Int where 1 <= it <= 3

test "it agrees with trying every group" (drawn: Credits, unit: SmallUnit) {
  var credits = drawn.map(credit => i128(credit))
  credits.push(-credits.sum())
  var is_within = true
  for mask in 0..1 << credits.size {
    var size = 0, held: i128 = 0
    for at, credit in credits {
      if ((mask >> at) & 1) == 1 {
        size += 1
        held += credit
      }
    }

    if 2 * held > 3 * size * (credits.size - size) * unit { is_within = false }
  }

  expect is_within_limit(credits, unit) == is_within
}
