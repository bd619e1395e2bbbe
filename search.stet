// Searches for a shortcut, which is an arc that would lower the total cost.
//
// A source's offer to a sink is its price plus the cost between them. An offer that's below the
// sink's price is a shortcut, and the difference is the saving for each unit that's sent along it.

part of simplex

type Shortcut { source: Size, sink: Size, cost: Int }

// The search reads one row of the table for each sink, and goes round and round those rows. It
// needs them in a shuffled order, which shuffled.stet sees to.
//
// Where each shortcut only opens up the next, it goes all the way round to find every one. So it
// remembers enough to skip most of each row: no offer can be below the row's floor unless that
// source's price has fallen since the row was last read.
type Search {
  rows: List<Row>,     // Each sink's row in the table.
  block_size: Size,    // In rows.
  totals: List<i128>,  // The sum of each source's costs.
  floors: List<i128>,  // When each row was last read, no open offer was lower than this.
  fell_at: List<Int>,  // What `rows_read` was when each source's price last fell.
  rows_read: Int = 0,
  cursor: Size = 0,  // The row to read next.
}

// Listing the sources that fell takes about as long as reading a row, so a short search doesn't.
const short_search_rows = 8

fn Search.new(take rows: List<Row>, table: Table) -> Search {
  source_count = table.column_count
  var totals = List.filled(source_count, i128(0))
  for row in rows {
    for source, cost in table.cells_in(row) { totals[source] += cost }
  }

  Search {
    rows,
    block_size: rows_in_block(rows.size, source_count),
    totals,
    floors: List.filled(rows.size, i128.min_value()),
    fell_at: List.filled(source_count, 0),
  }
}

// A large block makes every pivot wait for much of the table to be read. A small one settles for
// poor shortcuts, and so takes more pivots. The usual compromise in the network simplex method is
// the square root of the number of cells, which this rounds up to whole rows.
fn rows_in_block(row_count: Size, source_count: Size) -> Size {
  (row_count * source_count).isqrt().ceil_div(max(source_count, 1))
}

// Reads a block of rows, and returns the best shortcut in it, or else the first one after it. If
// there's none at all, the prices show that the tree is optimal.
fn Search.next(edit self, tree: Tree, table: Table) -> Shortcut? {
  prices = tree.prices[..table.column_count]
  var best: Size = 0, best_saving: i128 = 0, fallen: List<Size>? = none
  for searched in 0..@rows.size {
    if best_saving > 0 and searched >= @block_size { break }
    if searched == @block_size + short_search_rows { fallen = @few_fallen() }

    row = @rows[@cursor]
    cells = table.cells_in(row)
    sink_price = tree.price(tree.sink(@cursor))
    var to_beat = sink_price - best_saving
    if fallen is some(sources) and to_beat <= @floors[@cursor] {
      for source in sources {
        offer = prices[source] + cells[source]
        if offer < to_beat and not table.is_barred(row, source) { to_beat = offer }
      }
    } else {
      for source, cost in cells {
        offer = prices[source] + cost
        if offer < to_beat and not table.is_barred(row, source) { to_beat = offer }
      }
    }

    if sink_price - to_beat > best_saving { (best, best_saving) = (@cursor, sink_price - to_beat) }

    @floors[@cursor] = to_beat
    @rows_read += 1
    @cursor = if @cursor + 1 < @rows.size { @cursor + 1 } else { 0 }
  }

  if best_saving > 0 { @choose(tree, table, best, best_saving) } else { none }
}

fn Search.note_falls(edit self, sources: [Size]) {
  for source in sources { @fell_at[source] = @rows_read }
}

// Returns the sources whose prices have fallen in the last round, or none if there are so many that
// it's quicker to read whole rows.
fn Search.few_fallen(self) -> List<Size>? {
  var fallen = List<Size>()
  for source, time in @fell_at {
    if time > @rows_read - @rows.size { fallen.push(source) }
  }

  if fallen.size < @fell_at.size / 2 { fallen } else { none }
}

// Chooses among the sources that save a sink this much. Going by how they're listed could use up
// just the ones that other sinks need, and each such mistake takes a long chain of pivots to undo.
//
// So this first passes over sources that are far too small for the sink, which would take a pivot
// each. Then it takes the nearest to the root, which keeps the chains short. Of those it takes the
// dearest overall, which other sinks are the least likely to want.
fn Search.choose(self, tree: Tree, table: Table, position: Size, saving: i128) -> Shortcut {
  (sink, row) = (tree.sink(position), @rows[position])
  offer = tree.price(sink) - saving
  var tied = List<Size>()
  for source, cost in table.cells_in(row) {
    if tree.prices[source] + cost == offer and not table.is_barred(row, source) {
      tied.push(source)
    }
  }

  // Sources count as equally large once four of them would do. Asking for the whole flow would let
  // slight differences among similar weights outrank the other two tests. The number four is a rule
  // of thumb, but changing it changes which plan wins a tie.
  enough = tree.nodes[sink].flow / 4
  source = tied.min_by(
    each => (-min(tree.nodes[each].flow, enough), tree.depths[each], -@totals[each])
  ) else panic("some source made the offer")
  Shortcut { source, sink, cost: table.cells_in(row)[source] }
}
