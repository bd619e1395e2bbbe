// Rounds a sparse matrix of expected counts at random, without changing any cell's mean. Each cell
// and each column's total goes down or up to a whole number, and each row keeps its total.
//
// The matrix is a flow, from a hub to the rows, through the cells to the columns, and back to the
// hub. Its cells may have unrelated denominators, and a common one would be as long as all of them
// together. So they're first rounded at random to a fine binary grid, and then to whole numbers.
// Neither stage approximates, since each keeps every mean exactly.

import big { Integer }
import ./flow { Arc }
import ./means { Place, Term }
import ./tickets { Count }

pub data Cell { row: Size, column: Size, mean: Term }

// The means in each row have to add up to that row's total.
pub data Matrix { cells: List<Cell>, row_totals: List<Size>, column_count: Size }

// Returns a count for each cell. `happens(a, b)` has to return true with a chance of a in b.
pub fn Matrix.rounded<E>(self, happens: fn(Count, Count) -> Bool fails E) -> List<Int> fails E {
  places = @places()
  bits = @grid_bits(places)
  arcs = @on_grid(places, bits, (tickets, out_of) => happens(tickets, out_of))
  var counts =
    flow.rounded(arcs, @node_count(), bits, (tickets, out_of) => happens(tickets, out_of))
  counts.truncate(@cells.size)

  // The rounding isn't proved, so this keeps a bug in it from ever unbalancing the counts.
  if not @is_balanced(counts, places) { panic("the rounded counts are out of their bounds") }
  counts
}

// Where the mean of each cell lies, and of each column's total.
data Places { cells: List<Place>, columns: List<Place> }

fn Matrix.places(self) -> Places {
  var columns = List.filled(@column_count, List<Term>())
  for cell in @cells { columns[cell.column].push(cell.mean) }
  Places {
    cells: @cells.map(cell => means.locate([cell.mean])),
    columns: columns.map(terms => means.locate(terms)),
  }
}

// Chooses a grid so fine that an error of one step for every cell takes no mean past a whole
// number.
fn Matrix.grid_bits(self, places: Places) -> Size {
  clearance = (places.cells + places.columns).filter_map(place => place.clearance).max() else 0
  clearance + big.Nat.from_u64(u64(@cells.size)).bit_length()
}

// Returns a flow in steps of 2^-bits, with the cells' arcs first. Every arc has its exact mean, and
// is within its bounds.
fn Matrix.on_grid<E>(
  self,
  places: Places,
  bits: Size,
  happens: fn(Count, Count) -> Bool fails E,
) -> List<Arc> fails E {
  var arcs = List<Arc>()
  for cell in @cells {
    (steps, left_over) = cell.mean.in_steps(bits)
    amount = steps.to_integer().add_int(if happens(left_over, cell.mean.out_of) { 1 } else { 0 })
    arcs.push(Arc { from: @row_node(cell.row), to: column_node(cell.column), amount })
  }

  // A column that isn't whole is next to the hub, so `mend` works its amount out from the cells.
  for column, place in places.columns {
    arcs.push(Arc { from: column_node(column), to: hub, amount: in_steps(place.floor, bits) })
  }

  for row, total in @row_totals {
    arcs.push(Arc { from: hub, to: @row_node(row), amount: in_steps(total, bits) })
  }

  var is_adjustable = (places.cells + places.columns).map(place => place.clearance is not none)
  is_adjustable.grow_by(@row_totals.size, false)
  flow.mend(edit arcs, @node_count(), is_adjustable)
  arcs
}

fn in_steps(count: Size, bits: Size) -> Integer { Integer.from_int(count).shl(bits) }

const hub = 0

fn column_node(column: Size) -> Size { 1 + column }
fn Matrix.row_node(self, row: Size) -> Size { 1 + @column_count + row }
fn Matrix.node_count(self) -> Size { 1 + @column_count + @row_totals.size }

fn Matrix.is_balanced(self, counts: [Int], places: Places) -> Bool {
  var rows = List.filled(@row_totals.size, 0), columns = List.filled(@column_count, 0)
  for at, cell in @cells {
    if not places.cells[at].admits(counts[at]) { return false }
    rows[cell.row] += counts[at]
    columns[cell.column] += counts[at]
  }

  for row, total in @row_totals {
    if rows[row] != total { return false }
  }

  for column, place in places.columns {
    if not place.admits(columns[column]) { return false }
  }

  true
}
