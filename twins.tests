import ./costs { Costs }

// Each sink has a cost from each of two sources.
fn sinks_in_groups(rows: [(Int?, Int?)]) -> List<List<Size>> {
  costs = Costs.new(2, rows.size, (from, to) => if from == 0 { rows[to].0 } else { rows[to].1 })
  groups = group(costs.table)
  expect groups.all(each => each.sinks.has(each.row))
  groups.map(each => each.sinks).sorted()
}

test "sinks with the same costs and bars are grouped" {
  expect sinks_in_groups([(0, 1), (1, 0), (0, 1), (0, none), (0, none), (0, 1)])
    == [[0, 2, 5], [1], [3, 4]]
}

test "a bar isn't the twin of the largest cost" {
  expect sinks_in_groups([(0, none), (0, Int.max_value())]) == [[0], [1]]
  expect sinks_in_groups([(Int.max_value(), none), (none, Int.max_value())]) == [[0], [1]]
}

test "a kind that's far larger than the rest is split" {
  rows = List.filled_by(200, sink => (some(0), some(min(sink, 99))))
  expect sinks_in_groups(rows).map(sinks => sinks.size).max() == 16
}

test "what a group is sent fills its sinks one after another, as far as it goes" {
  to_group = [Transfer { from: 0, to: 0, amount: 3 }, Transfer { from: 1, to: 0, amount: 2 }]
  expect share_out(to_group, [Group { row: 0, sinks: [0, 1, 2] }], [4, 2, 2]) == [
    Transfer { from: 0, to: 2, amount: 2 },
    Transfer { from: 0, to: 1, amount: 1 },
    Transfer { from: 1, to: 1, amount: 1 },
    Transfer { from: 1, to: 0, amount: 1 },
  ]
}
