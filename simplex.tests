import random
import ./tickets { max_count }

// `costs` has a row for each supply.
fn transfers_for(supplies: [Count], demands: [Count], costs: [Int]) -> List<Transfer> {
  table = Costs.new(supplies.size, demands.size, (from, to) => costs[from * demands.size + to])
  cheapest(supplies, demands, table).transfers.sorted_by(transfer => (transfer.from, transfer.to))
}

// Checks that the transfers meet the supplies and demands, and that nothing cheaper does. They're
// the cheapest exactly when no cycle of rerouting has a negative cost, which Floyd-Warshall finds.
fn expect_cheapest(supplies: [Count], demands: [Count], costs: [Int]) {
  transfers = transfers_for(supplies, demands, costs)
  var unsent = copy supplies, unmet = copy demands
  for transfer in transfers {
    unsent[transfer.from] -= transfer.amount
    unmet[transfer.to] -= transfer.amount
  }

  expect (unsent + unmet).all(left => left == 0)

  size = supplies.size + demands.size
  var paths = List.filled(size, List.filled(size, max_count / 4))
  for at, cost in costs {
    paths[at / demands.size][supplies.size + at % demands.size] = cost
  }

  for transfer in transfers {
    sink = supplies.size + transfer.to
    paths[sink][transfer.from] = -paths[transfer.from][sink]
  }

  for via in 0..size {
    for a in 0..size {
      for b in 0..size {
        paths[a][b] = min(paths[a][b], paths[a][via] + paths[via][b])
      }

      expect paths[a][a] >= 0
    }
  }
}

// Splits a total into this many positive parts.
fn parts(total: Int, count: Int, edit rng: random.Rng) -> List<Count> {
  var sizes = List.filled(count, Count(1))
  for _ in count..total { sizes[rng.below(count)] += 1 }
  sizes
}

test "the nearest pair is passed over when that's cheaper for everyone" {
  expect transfers_for([1, 1], [1, 1], [1, 2, 2, 100])
    == [Transfer { from: 0, to: 1, amount: 1 }, Transfer { from: 1, to: 0, amount: 1 }]
}

test "nothing to carry needs no transfers" { expect transfers_for([], [], []).is_empty() }

// Small totals and few costs make for many ties and empty arcs, where a simplex could cycle.
test "no rerouting is cheaper" {
  var rng = random.new(each(0..40))
  (rows, columns) = (rng.between(1, 12), rng.between(1, 12))
  total = max(rows, columns) + each(0, 3, 200)
  spread = each(0, 2, 1000)
  costs = List.filled_by(rows * columns, _ => rng.between(-spread, spread))
  expect_cheapest(parts(total, rows, edit rng), parts(total, columns, edit rng), costs)
}

// Close costs leave the last savings as small as they can be.
test "no rerouting is cheaper among many options" {
  var rng = random.new(each(0..6))
  (rows, columns) = (rng.between(13, 40), rng.between(13, 40))
  total = max(rows, columns) + each(0, 500)
  spread = each(3, 30)
  costs = List.filled_by(rows * columns, _ => rng.between(-spread, spread))
  expect_cheapest(parts(total, rows, edit rng), parts(total, columns, edit rng), costs)
}

test "the largest amounts and costs don't overflow" (seed: Int) {
  var rng = random.new(seed)
  extremes = [Int.min_value(), -1, 0, Int.max_value() - 1, Int.max_value()]
  costs = List.filled_by(20, _ => extremes[rng.below(5)])
  supplies = parts(16, 4, edit rng).map(part => Count(part * (max_count / 16)))
  demands = parts(16, 5, edit rng).map(part => Count(part * (max_count / 16)))
  expect_cheapest(supplies, demands, costs)
}

test "no empty arc ever points down, so the solver can't cycle" (seed: Int) {
  var rng = random.new(seed)
  costs = List.filled_by(36, _ => rng.below(4))
  var tree = Tree.new(parts(8, 6, edit rng), parts(8, 6, edit rng)), cursor: Size = 0
  while tree.find_shortcut(costs, edit cursor) is some(shortcut) {
    tree.pivot(shortcut)
    expect tree.nodes[tree.root + 1..].all(sink => sink.flow > 0)
  }
}
