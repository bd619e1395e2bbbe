import ./tickets { max_count }

fn shares_of(pairs: [(Count, Count)]) -> List<Share> {
  pairs.map(((before, after)) => Share { before, after })
}

test "surpluses fill shortfalls in the order that they're listed" {
  expect in_order(shares_of([(0, 2), (5, 2), (1, 1), (1, 3), (1, 0)])) == [
    Transfer { from: 1, to: 0, amount: 2 },
    Transfer { from: 1, to: 3, amount: 1 },
    Transfer { from: 4, to: 3, amount: 1 },
  ]
}

test "level shares need no transfers" { expect in_order(shares_of([(2, 2), (0, 0)])).is_empty() }

test "every ticket can move at once" {
  expect in_order(shares_of([(max_count, 0), (0, max_count)]))
    == [Transfer { from: 0, to: 1, amount: max_count }]
}
