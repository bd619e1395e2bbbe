import ./costs { Costs }
import ./shuffled

// Each demand has a cost from each of two sources.
fn demands_by_sink(rows: [(Int?, Int?)]) -> List<List<Size>> {
  costs = Costs.new(2, rows.size, (from, to) => if from == 0 { rows[to].0 } else { rows[to].1 })
  sinks = shuffled.sinks(costs.table)
  expect sinks.all(sink => sink.demands.has(sink.representative))
  sinks.map(sink => sink.demands).sorted()
}

test "demands with the same costs and bars share a sink" {
  expect demands_by_sink([(0, 1), (1, 0), (0, 1), (0, none), (0, none), (0, 1)])
    == [[0, 2, 5], [1], [3, 4]]
}

test "a bar isn't the twin of the largest cost" {
  expect demands_by_sink([(0, none), (0, Int.max_value())]) == [[0], [1]]
  expect demands_by_sink([(Int.max_value(), none), (none, Int.max_value())]) == [[0], [1]]
}

test "a kind that's far larger than the rest is split" {
  rows = List.filled_by(200, sink => (some(0), some(min(sink, 99))))
  expect demands_by_sink(rows).map(demands => demands.size).max() == 16
}

test "what a sink is sent fills its demands one after another, as far as it goes" {
  to_sink = [Transfer { from: 0, to: 0, amount: 3 }, Transfer { from: 1, to: 0, amount: 2 }]
  expect share_out(to_sink, [Sink { representative: 0, demands: [0, 1, 2] }], [4, 2, 2]) == [
    Transfer { from: 0, to: 2, amount: 2 },
    Transfer { from: 0, to: 1, amount: 1 },
    Transfer { from: 1, to: 1, amount: 1 },
    Transfer { from: 1, to: 0, amount: 1 },
  ]
}
