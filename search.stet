// Searches for a shortcut, which is an arc that would lower the total cost.
//
// A source's offer to a sink is its price plus the cost between them. An offer that's below the
// sink's price is a shortcut, and the difference is the saving for each unit that's sent along it.

part of simplex

type Shortcut { source: Size, sink: Size, cost: Int }

// The table of costs has a row for each sink. The search reads the rows round and round, and
// `cursor` is the next one. `totals` has the sum of each source's costs.
type Search { sink_count: Size, block_size: Size, totals: List<i128>, cursor: Size = 0 }

fn Search.new(source_count: Size, sink_count: Size, costs: [Int]) -> Search {
  var totals = List.filled(source_count, i128(0))
  for row in 0..sink_count {
    for source, cost in costs[row * source_count..(row + 1) * source_count] {
      totals[source] += cost
    }
  }

  Search { sink_count, block_size: costs.size.isqrt(), totals }
}

// Reads a block of costs, and returns the best shortcut in it, or else the first one after it. If
// there's none at all, the prices show that the tree is optimal.
fn Search.next(edit self, tree: Tree, costs: [Int], is_barred: fn(Int) -> Bool) -> Shortcut? {
  prices = tree.prices[..tree.root]
  var best_row: Size = 0, best_saving: i128 = 0
  for searched in 0..@sink_count {
    if best_saving > 0 and searched * prices.size >= @block_size { break }
    start = @cursor * prices.size
    sink_price = tree.price(tree.sink(@cursor))
    var to_beat = sink_price - best_saving
    for source, cost in costs[start..start + prices.size] {
      offer = prices[source] + cost
      if offer < to_beat and not is_barred(start + source) { to_beat = offer }
    }

    if sink_price - to_beat > best_saving {
      (best_row, best_saving) = (@cursor, sink_price - to_beat)
    }

    @cursor = if @cursor + 1 < @sink_count { @cursor + 1 } else { 0 }
  }

  if best_saving > 0 { @choose(tree, best_row, best_saving, costs, is_barred) } else { none }
}

// Chooses among the sources that save a sink this much. Going by how they're listed could use up
// just the ones that other sinks need, and each such mistake takes a long chain of pivots to undo.
//
// So this takes the nearest to the root, which keeps the chains short. Of those it takes the
// dearest overall, which other sinks are the least likely to want.
fn Search.choose(
  self,
  tree: Tree,
  row: Size,
  saving: i128,
  costs: [Int],
  is_barred: fn(Int) -> Bool,
) -> Shortcut {
  (sink, start) = (tree.sink(row), row * tree.root)
  offer = tree.price(sink) - saving
  var tied = List<Size>()
  for source, cost in costs[start..start + tree.root] {
    if tree.prices[source] + cost == offer and not is_barred(start + source) { tied.push(source) }
  }

  source = tied.min_by(each => (tree.depths[each], -@totals[each]))
    else panic("some source made the offer")
  Shortcut { source, sink, cost: costs[start + source] }
}
