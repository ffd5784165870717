// Spells one cycle from a fresh start, with A for the first account.
fn first_cycle(weights: [Weight]) -> Text {
  var accounts = weights.map(weight => Account { weight }), letters = ""
  total = weights.sum()
  for _ in 0..total {
    letters.push_char(Char(u8(65 + deal(edit accounts, total, total))))
  }

  expect accounts.all(account => account.credit == 0)
  letters
}

test "turns are interleaved" {
  expect first_cycle([5, 2]) == "ABAABAA"
  expect first_cycle([5, 1, 1]) == "ABAACAA"
  expect first_cycle([1, 1, 1, 1, 4]) == "EAEBECED"
}

test "a tie goes to the heavier account, and then to the earlier one" {
  expect first_cycle([1, 1, 2]) == "CACB"
  expect first_cycle([2, 2, 2]) == "ABCABC"
}

test "a weight of 0 gets no turn" { expect first_cycle([0, 2, 0, 1]) == "BDB" }

test "a turn that isn't available waits, even if it falls due sooner" {
  expect pick([Account { weight: 9, credit: -1 }, Account { weight: 1, credit: 1 }], 10) == 1
}

test "of two overdue turns, the one with more credit goes first" {
  expect pick([Account { weight: 1, credit: 15 }, Account { weight: 9, credit: 16 }], 10) == 1
}

test "if no turn is available, the account that's least ahead goes" {
  expect pick([Account { weight: 9, credit: -3 }, Account { weight: 1, credit: -2 }], 10) == 1
}

test "a suspended account isn't picked, whatever it's owed" {
  owed = Account { weight: 9, is_suspended: true, credit: 99 }
  expect pick([owed, Account { weight: 1, credit: -99 }], 10) == 1
  expect pick([owed], 10) is none
}
