test "the check accepts only transfers that settle the shares" {
  shares = [Share { before: 3, after: 1 }, Share { before: 1, after: 3 }]
  expect is_settlement([Transfer { from: 0, to: 1, amount: 2 }], shares)

  (from, to, amount) = each((0, 1, 1), (0, 1, 3), (1, 0, 2), (0, 0, 2), (0, 2, 2), (2, 1, 2))
  expect not is_settlement([Transfer { from, to, amount }], shares)
}

test "the check refuses a route that's split in two" {
  shares = [Share { before: 3, after: 1 }, Share { before: 1, after: 3 }]
  half = Transfer { from: 0, to: 1, amount: 1 }
  expect not is_settlement([half, half], shares)
}

// Going straight across costs 1 + 4, and crossing over costs 2 + 2.
fn is_accepted(routes: [(Size, Size)], supply_prices: [i128], demand_prices: [i128]) -> Bool {
  costs = Costs.new(2, 2, (from, to) => [[1, 2], [2, 4]][from][to])
  transfers = routes.map(((from, to)) => Transfer { from, to, amount: 1 })
  is_cheapest(Solution { transfers, supply_prices, demand_prices }, costs)
}

test "the check accepts the cheapest transfers, if the prices show it" {
  expect is_accepted([(0, 1), (1, 0)], [0, -1], [1, 2])
  expect not is_accepted([(0, 1), (1, 0)], [0, 0], [2, 2])
  expect not is_accepted([(0, 1), (1, 0)], [0, -1], [1, 1])
  expect not is_accepted([], [0], [1, 2]) and not is_accepted([], [0, -1], [1])
}

test "no prices get dearer transfers past the check" {
  expect not is_accepted([(0, 0), (1, 1)], [0, each(-4..=4)], [each(0..=2), each(-1..=8)])
}

test "no prices get a transfer along a barred route past the check" {
  costs = Costs.new(1, 1, (_, _) => none)
  transfers: List<Transfer> = [Transfer { from: 0, to: 0, amount: 1 }]
  price: i128 = each(0, Int.min_value(), Int.max_value())
  solution = Solution { transfers, supply_prices: [0], demand_prices: [price] }
  expect not is_cheapest(solution, costs)
}
