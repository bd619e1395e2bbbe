test "the check accepts only transfers that settle the shares" {
  shares = [Share { before: 3, after: 1 }, Share { before: 1, after: 3 }]
  expect is_settlement([Transfer { from: 0, to: 1, amount: 2 }], shares)

  (from, to, amount) = each((0, 1, 1), (0, 1, 3), (1, 0, 2), (0, 0, 2), (0, 2, 2), (2, 1, 2))
  expect not is_settlement([Transfer { from, to, amount }], shares)
}

test "the check refuses a route that's split in two" {
  shares = [Share { before: 3, after: 1 }, Share { before: 1, after: 3 }]
  half = Transfer { from: 0, to: 1, amount: 1 }
  expect not is_settlement([half, half], shares)
}
