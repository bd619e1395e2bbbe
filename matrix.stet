// Rounds a sparse matrix of expected counts at random, without changing any cell's mean. Each cell
// and each column's total goes down or up to a whole number, and each row keeps its total.
//
// The matrix is a flow, from a hub to the rows, through the cells to the columns, and back to the
// hub. Its cells may have unrelated denominators, and a common one would be as long as all of them
// together. So they're first rounded at random to a fine binary grid, and then to whole numbers.
// Neither stage approximates, since each keeps every mean exactly.

import big { Integer }
import ./flow { Arc }
import ./means { Place, Term, admitted_is_rounded, rounds_sum }
import ./tickets { Count }

// Any numbers can name the rows and the columns.
pub data Cell { row: Size, column: Int, mean: Term }

// The means in each row have to add up to that row's total.
pub data Matrix { cells: List<Cell>, row_totals: Map<Size, Int> }

// Returns a count for each cell. `happens(a, b)` has to return true with a chance of a in b.
pub fn Matrix.rounded<E>(self, happens: fn(Count, Count) -> Bool fails E) -> List<Int> fails E {
  claim if succeeds { @is_rounded_to(result) }

  places = @places()
  bits = @grid_bits(places)
  arcs = @on_grid(places, bits, (tickets, out_of) => happens(tickets, out_of))
  var counts =
    flow.rounded(arcs, @node_count(places), bits, (tickets, out_of) => happens(tickets, out_of))
  counts.truncate(@cells.size)

  // The rounding isn't proved, so this keeps a bug in it from ever unbalancing the counts.
  if not @is_balanced(counts, places) { panic("the rounded counts are out of their bounds") }
  counts
}

// Each cell's count and each column's total is its mean, rounded, and each row has its total.
pub spec fn Matrix.is_rounded_to(self, counts: [Int]) -> Bool {
  counts.size == @cells.size
    and (every at, cell in @cells { rounds_sum(counts[at], [cell.mean]) })
    and (every column: Int {
      rounds_sum(@counted(counts, cell => cell.column == column), column_terms(@cells, column))
    })
    and every row: Size {
      @counted(counts, cell => cell.row == row) == (@row_totals.get(row) else 0)
    }
}

// Adds up the counts of some of the cells.
pub spec fn Matrix.counted(self, counts: [Int], is_wanted: fn(Cell) -> Bool) -> Int {
  range_list(0, counts.size)
    .sum(at => if at < @cells.size and is_wanted(@cells[at]) { counts[at] } else { 0 })
}

pub spec fn column_terms(cells: [Cell], column: Int) -> [Term] {
  cells.filter(cell => cell.column == column).map(cell => cell.mean)
}

// Where the mean of each cell lies, and of each column's total.
data Places { cells: List<Place>, columns: Map<Int, Place> }

// Lists them in the order of their arcs.
fn Places.all(self) -> List<Place> { @cells + @columns.values() }

spec fn Places.are_of(self, cells: [Cell]) -> Bool {
  @cells.size == cells.size
    and (every at, cell in cells { @cells[at].is_of([cell.mean]) and @columns.has(cell.column) })
    and every column, place in @columns { place.is_of(column_terms(cells, column)) }
}

fn Matrix.places(self) -> Places {
  claim result.are_of(@cells)

  var terms_in = Map<Int, List<Term>>()
  for at, cell in @cells {
    invariant every done in @cells[..at] { terms_in.has(done.column) }
    invariant every column, terms in terms_in { terms == column_terms(@cells[..at], column) }

    terms_in.get_or_insert(cell.column, []).push(cell.mean)
  }

  var columns = Map<Int, Place>()
  for column, terms in terms_in { columns[column] = means.locate(terms) }
  Places { cells: @cells.map(cell => means.locate([cell.mean])), columns }
}

// Chooses a grid so fine that an error of one step for every cell takes no mean past a whole
// number.
fn Matrix.grid_bits(self, places: Places) -> Size {
  clearance = places.all().filter_map(place => place.clearance).max() else 0
  clearance + big.Nat.from_u64(u64(@cells.size)).bit_length()
}

// Returns a flow in steps of 2^-bits, with the cells' arcs first. Every arc has its exact mean, and
// is within its bounds.
fn Matrix.on_grid<E>(
  self,
  places: Places,
  bits: Size,
  happens: fn(Count, Count) -> Bool fails E,
) -> List<Arc> fails E {
  var arcs = List<Arc>()
  for cell in @cells {
    (steps, left_over) = cell.mean.in_steps(bits)
    amount = steps.to_integer().add_int(if happens(left_over, cell.mean.out_of) { 1 } else { 0 })
    row = @row_totals.position(cell.row) else panic("every row has a total")
    column = places.columns.position(cell.column) else panic("every column has a place")
    arcs.push(Arc { from: row_node(row), to: @column_node(column), amount })
  }

  // A column that isn't whole is next to the hub, so `mend` works its amount out from the cells.
  for column, place in places.columns.values() {
    arcs.push(Arc { from: @column_node(column), to: hub, amount: in_steps(place.floor, bits) })
  }

  for row, total in @row_totals.values() {
    arcs.push(Arc { from: hub, to: row_node(row), amount: in_steps(total, bits) })
  }

  var is_adjustable = places.all().map(place => place.clearance is not none)
  is_adjustable.grow_by(@row_totals.size, false)
  flow.mend(edit arcs, @node_count(places), is_adjustable)
  arcs
}

fn in_steps(count: Int, bits: Size) -> Integer { Integer.from_int(count).shl(bits) }

const hub = 0

fn row_node(position: Size) -> Size { 1 + position }
fn Matrix.column_node(self, position: Size) -> Size { 1 + @row_totals.size + position }
fn Matrix.node_count(self, places: Places) -> Size { 1 + @row_totals.size + places.columns.size }

fn Matrix.is_balanced(self, counts: [Int], places: Places) -> Bool {
  spec are_placed = places.are_of(@cells)

  claim if result and are_placed { @is_rounded_to(counts) }

  if counts.size != @cells.size { return false }
  var rows = Map<Size, Int>(), columns = Map<Int, Int>()
  for at, cell in @cells {
    invariant if are_placed {
      every i in 0..at { rounds_sum(counts[i], [@cells[i].mean]) }
    }

    invariant every row: Size {
      (rows.get(row) else 0) == @counted(counts[..at], done => done.row == row)
    }

    invariant every column: Int {
      (columns.get(column) else 0) == @counted(counts[..at], done => done.column == column)
    }

    if not places.cells[at].admits(counts[at]) { return false }
    proof admitted_is_rounded(places.cells[at], counts[at], [cell.mean])
    rows.get_or_insert(cell.row, 0) += counts[at]
    columns.get_or_insert(cell.column, 0) += counts[at]
  }

  prove every column: Int {
    (columns.get(column) else 0) == @counted(counts, cell => cell.column == column)
  }

  for column, place in places.columns {
    invariant every done, _ in places.columns {
      not are_placed
        or _rest.has(done)
        or rounds_sum(columns.get(done) else 0, column_terms(@cells, done))
    }

    if not place.admits(columns[column]) { return false }
    proof admitted_is_rounded(place, columns[column], column_terms(@cells, column))
  }

  prove every column: Int {
    if are_placed and not places.columns.has(column) {
      column_terms(@cells, column) == [] and @counted(counts, cell => cell.column == column) == 0
    }
  }

  prove rounds_sum(0, [])
  rows == @row_totals
}
