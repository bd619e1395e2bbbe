import random
import ./tickets { max_count }

// `cells` has a row for each supply.
fn transfers_for(supplies: [Count], demands: [Count], cells: [Int?]) -> List<Transfer> {
  costs = Costs.new(supplies.size, demands.size, (from, to) => cells[from * demands.size + to])
  cheapest(supplies, demands, costs).transfers.sorted_by(transfer => (transfer.from, transfer.to))
}

// Checks that the transfers meet the supplies and demands, and that nothing cheaper does. They're
// the cheapest exactly when no cycle of rerouting has a negative cost, which Floyd-Warshall finds.
fn expect_cheapest(supplies: [Count], demands: [Count], cells: [Int?]) {
  transfers = transfers_for(supplies, demands, cells)
  var unsent = copy supplies, unmet = copy demands
  for transfer in transfers {
    expect cells[transfer.from * demands.size + transfer.to] is not none
    unsent[transfer.from] -= transfer.amount
    unmet[transfer.to] -= transfer.amount
  }

  expect (unsent + unmet).all(left => left == 0)

  size = supplies.size + demands.size
  var paths = List.filled(size, List.filled(size, max_count / 4))
  for at, cost in cells {
    if cost is some(open) {
      paths[at / demands.size][supplies.size + at % demands.size] = open
    }
  }

  for transfer in transfers {
    sink = supplies.size + transfer.to
    paths[sink][transfer.from] = -paths[transfer.from][sink]
  }

  for via in 0..size {
    for a in 0..size {
      for b in 0..size {
        paths[a][b] = min(paths[a][b], paths[a][via] + paths[via][b])
      }

      expect paths[a][a] >= 0
    }
  }
}

// Splits a total into this many positive parts.
fn parts(total: Int, count: Int, edit rng: random.Rng) -> List<Count> {
  var sizes = List.filled(count, Count(1))
  for _ in count..total { sizes[rng.below(count)] += 1 }
  sizes
}

test "the nearest pair is passed over when that's cheaper for everyone" {
  expect transfers_for([1, 1], [1, 1], [1, 2, 2, 100])
    == [Transfer { from: 0, to: 1, amount: 1 }, Transfer { from: 1, to: 0, amount: 1 }]
}

test "nothing to carry needs no transfers" { expect transfers_for([], [], []).is_empty() }

// Small totals and few costs make for many ties and empty arcs, where a simplex could cycle.
test "no rerouting is cheaper" {
  var rng = random.new(each(0..40))
  (rows, columns) = (rng.between(1, 12), rng.between(1, 12))
  total = max(rows, columns) + each(0, 3, 200)
  spread = each(0, 2, 1000)
  cells = List.filled_by(rows * columns, _ => some(rng.between(-spread, spread)))
  expect_cheapest(parts(total, rows, edit rng), parts(total, columns, edit rng), cells)
}

// The supplies and the demands are each of three kinds, and only the kinds decide the cost.
test "no rerouting is cheaper among twins" {
  var rng = random.new(each(0..20))
  (rows, columns) = (rng.between(1, 20), rng.between(1, 20))
  kinds = List.filled_by(rows + columns, _ => rng.below(3))
  by_kind = List.filled_by(9, _ => some(rng.below(4)))
  cells = List.filled_by(
    rows * columns,
    at => by_kind[3 * kinds[at / columns] + kinds[rows + at % columns]],
  )
  total = max(rows, columns) + each(0, 100)
  expect_cheapest(parts(total, rows, edit rng), parts(total, columns, edit rng), cells)
}

// Close costs leave the last savings as small as they can be.
test "no rerouting is cheaper among many options" {
  var rng = random.new(each(0..6))
  (rows, columns) = (rng.between(13, 40), rng.between(13, 40))
  total = max(rows, columns) + each(0, 500)
  spread = each(3, 30)
  cells = List.filled_by(rows * columns, _ => some(rng.between(-spread, spread)))
  expect_cheapest(parts(total, rows, edit rng), parts(total, columns, edit rng), cells)
}

test "the largest amounts and costs don't overflow" (seed: Int) {
  var rng = random.new(seed)
  extremes = [Int.min_value(), -1, 0, Int.max_value() - 1, Int.max_value()]
  cells = List.filled_by(20, _ => some(extremes[rng.below(5)]))
  supplies = parts(16, 4, edit rng).map(part => Count(part * (max_count / 16)))
  demands = parts(16, 5, edit rng).map(part => Count(part * (max_count / 16)))
  expect_cheapest(supplies, demands, cells)
}

// Solves a random problem that has many ties and maybe bars, and checks the tree after each pivot.
fn after_each_pivot(seed: Int, size: Size, check: fn(Tree)) {
  var rng = random.new(seed)
  barred_in_four = each(0, 1, 3)
  table = Costs.new(size, size, (_, _) => if rng.below(4) < barred_in_four {
    none
  } else {
    rng.below(4)
  }).table

  var tree = Tree.new(parts(size + 2, size, edit rng), parts(size + 2, size, edit rng), table)
  var search = Search.new(List.filled_by(size, row => table.row(row)), table)
  while search.next(tree, table) is some(shortcut) {
    search.note_falls(tree.pivot(shortcut))
    check(tree)
  }
}

test "no empty arc ever points down, so the solver can't cycle" (seed: Int) {
  after_each_pivot(seed, 6, tree => {
    expect tree.nodes[tree.root + 1..].all(sink => sink.flow > 0)
  })
}

test "every source's price and depth follow from its parent's, though few are updated" (seed: Int) {
  after_each_pivot(seed, 12, tree => {
    for source, node in tree.nodes[..tree.root] {
      expect tree.price(source) + node.cost == tree.price(node.parent)
      expect tree.depth(source) == tree.depth(node.parent) + 1
    }
  })
}

// Each supply can only go to the next few demands, so searches are long and few prices fall.
test "a search finds the same shortcut as one that skips nothing" {
  var rng = random.new(each(0..20))
  (size, reach, penalty) = (rng.between(20, 60), rng.between(1, 9), each(some(1000), none))
  var places = List.filled_by(size, i => i)
  rng.shuffle(edit places)
  table = Costs.new(size, size, (from, to) => {
    if from <= places[to] <= from + reach { rng.below(3) } else { penalty }
  }).table

  total = size + each(0, 5)
  var tree = Tree.new(parts(total, size, edit rng), parts(total, size, edit rng), table)
  var search = Search.new(List.filled_by(size, row => table.row(row)), table)
  loop {
    var forgetful = Search { ..search, floors: List.filled(size, i128.min_value()) }
    found = search.next(tree, table)
    expect found == forgetful.next(tree, table)
    shortcut = found else break
    search.note_falls(tree.pivot(shortcut))
  }
}

// The routes of one random pairing are left open, so there's always a way.
test "no rerouting around the bars is cheaper" {
  var rng = random.new(each(0..30))
  (rows, columns) = (rng.between(1, 15), rng.between(1, 15))
  choices = each([-1, 0, 1], [Int.min_value(), 0, Int.max_value()])
  open_in_four = each(0..=3)
  var cells = List.filled_by(rows * columns, _ => {
    if rng.below(4) < open_in_four { some(choices[rng.below(3)]) } else { none }
  })

  var supplies = List.filled(rows, Count(0)), demands = List.filled(columns, Count(0))
  unit = each(i128(1), max_count / 64)
  for pair in 0..max(rows, columns) + rng.below(20) {
    from = if pair < rows { pair } else { rng.below(rows) }
    to = if pair < columns { pair } else { rng.below(columns) }
    supplies[from] += unit
    demands[to] += unit
    cells[from * columns + to] = choices[rng.below(3)]
  }

  expect_cheapest(supplies, demands, cells)
}

// The last supply can only go straight across, which pushes each of the others off its cheap route.
test "no chain of savings outweighs a bar" {
  count = each(1, 2, 3, 40)
  cells = List.filled_by(count * count, at => match at % count - at / count {
    0 => some(Int.max_value())
    1 => some(Int.min_value())
    else => none
  })

  ones = List.filled(count, Count(1))
  expect transfers_for(ones, ones, cells)
    == List.filled_by(count, i => Transfer { from: i, to: i, amount: 1 })
}

test "if the bars leave no way, the transfers carry all that they can" {
  expect transfers_for([1], [1], [none]).is_empty()
  expect transfers_for([1, 3], [2, 2], [Int.min_value(), Int.max_value(), Int.max_value(), none])
    == [Transfer { from: 0, to: 1, amount: 1 }, Transfer { from: 1, to: 0, amount: 2 }]
}
