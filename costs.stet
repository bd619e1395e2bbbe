// The cost of carrying one ticket from each supply to each demand. A barred route has none.

import bitset { BitSet }

// Looks a cost up by its supply and its demand. The table has a row for each item on the larger
// side, and a column for each on the smaller, which is how the solver reads them.
pub type Costs {
  pub readonly supply_count: Size,
  pub readonly demand_count: Size,
  pub readonly table: Table,
}
  claim @table.cells.size == @supply_count * @demand_count

// Every Int is a cost, so the bars are kept beside the cells, and take no memory if there are none.
// A barred cell holds the largest Int, only so that the solver seldom has to look up its bar.
pub type Table {
  pub readonly row_count: Size,
  pub readonly column_count: Size,
  pub readonly has_bars: Bool = false,
  cells: List<Int>,
  bars: BitSet,
}
  claim every index: Int {
    if @bars.has(index) { index < @cells.size }
  }

// Calls `cost` once for each supply's position with each demand's.
pub fn Costs.new<E>(
  supply_count: Size,
  demand_count: Size,
  cost: fn(Size, Size) -> Int? fails E,
) -> Costs fails E {
  claim if succeeds {
    result.supply_count == supply_count
      and result.demand_count == demand_count
      and every from in 0..supply_count {
        every to in 0..demand_count {
          cost(from, to) returns found and found == result.between(from, to)
        }
      }
  }

  table = if supplies_are_rows(supply_count, demand_count) {
    tabulate(supply_count, demand_count, (from, to) => cost(from, to))
  } else {
    tabulate(demand_count, supply_count, (to, from) => cost(from, to))
  }

  Costs { supply_count, demand_count, table }
}

pub fn supplies_are_rows(supply_count: Size, demand_count: Size) -> Bool {
  supply_count > demand_count
}

pub fn Costs.has_supply_rows(self) -> Bool { supplies_are_rows(@supply_count, @demand_count) }

pub fn Costs.between(self, from: Size, to: Size) -> Int? {
  require from < @supply_count, to < @demand_count

  claim never panics

  @table.at(if @has_supply_rows() { from * @demand_count + to } else { to * @supply_count + from })
}

// Where a row starts in its table. The search keeps these, to save working each out many times.
pub type Row { start: Size }

pub fn Table.row(self, number: Size) -> Row { Row { start: number * @column_count } }

// A cell is only a cost if it isn't barred.
pub fn Table.cells_in(self, row: Row) -> [Int] { @cells[row.start..row.start + @column_count] }

// The solver spends nearly all its time in loops that call this. Testing `has_bars` first lets the
// compiler give a table with no bars loops that look for none.
pub fn Table.is_barred(self, row: Row, column: Size) -> Bool {
  @has_bars and @bars.has(row.start + column)
}

pub fn Table.has_same_bars(self, row: Row, other: Row) -> Bool {
  for column in 0..@column_count {
    if @is_barred(row, column) != @is_barred(other, column) { return false }
  }

  true
}

fn Table.at(self, index: Size) -> Int? {
  require index < @cells.size

  if @bars.has(index) { none } else { @cells[index] }
}

fn Table.push(edit self, cost: Int?) {
  claim @cells.size == old @cells.size + 1 and @at(old @cells.size) == cost
  claim every index in 0..old @cells.size { @at(index) == (old self).at(index) }

  if cost is none {
    @bars.add(@cells.size)
    @has_bars = true
  }

  @cells.push(cost else Int.max_value())
}

fn tabulate<E>(rows: Size, columns: Size, cell: fn(Size, Size) -> Int? fails E) -> Table fails E {
  claim if succeeds {
    result.cells.size == rows * columns and every row in 0..rows {
      every column in 0..columns {
        cell(row, column) returns found and found == result.at(row * columns + column)
      }
    }
  }

  var table = Table { row_count: rows, column_count: columns, cells: [], bars: BitSet.new() }
  table.cells.reserve(rows * columns)
  for row in 0..rows {
    invariant table.cells.size == row * columns
    invariant every i in 0..table.cells.size {
      cell(i / columns, i % columns) returns found and found == table.at(i)
    }

    for column in 0..columns {
      invariant table.cells.size == row * columns + column
      invariant every i in 0..table.cells.size {
        cell(i / columns, i % columns) returns found and found == table.at(i)
      }

      proof index_splits(row, column, columns)
      table.push(cell(row, column))
    }
  }

  // The claim needs a long search without this step.
  prove every row in 0..rows {
    every column in 0..columns {
      cell(row, column) returns found and found == table.at(row * columns + column)
    }
  } by {
    index_splits(row, column, columns)
  }

  table
}
