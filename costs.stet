// The cost of carrying one ticket from each supply to each demand.

// The cells have a row for each item on the larger side, which is how the solver reads them.
pub type Costs {
  pub readonly supply_count: Size,
  pub readonly demand_count: Size,
  pub readonly cells: List<Int>,
}
  claim @cells.size == @supply_count * @demand_count

// Calls `cost` once for each supply's position with each demand's.
pub fn Costs.new<E>(
  supply_count: Size,
  demand_count: Size,
  cost: fn(Size, Size) -> Int fails E,
) -> Costs fails E {
  claim if succeeds {
    result.supply_count == supply_count
      and result.demand_count == demand_count
      and every from in 0..supply_count {
        every to in 0..demand_count {
          cost(from, to) returns found and found == result.between(from, to)
        }
      }
  }

  cells = if supply_count > demand_count {
    tabulate(supply_count, demand_count, (from, to) => cost(from, to))
  } else {
    tabulate(demand_count, supply_count, (to, from) => cost(from, to))
  }

  Costs { supply_count, demand_count, cells }
}

pub fn Costs.has_supply_rows(self) -> Bool { @supply_count > @demand_count }

pub fn Costs.between(self, from: Size, to: Size) -> Int {
  require from < @supply_count, to < @demand_count

  claim never panics

  @cells[if @has_supply_rows() { from * @demand_count + to } else { to * @supply_count + from }]
}

fn tabulate<E>(rows: Size, columns: Size, cell: fn(Size, Size) -> Int fails E) -> List<Int>
    fails E {
  claim if succeeds {
    result.size == rows * columns and every row in 0..rows {
      every column in 0..columns {
        cell(row, column) returns found and found == result[row * columns + column]
      }
    }
  }

  var cells = List<Int>()
  cells.reserve(rows * columns)
  for row in 0..rows {
    invariant cells.size == row * columns
    invariant every i, value in cells {
      cell(i / columns, i % columns) returns found and found == value
    }

    for column in 0..columns {
      invariant cells.size == row * columns + column
      invariant every i, value in cells {
        cell(i / columns, i % columns) returns found and found == value
      }

      proof index_splits(row, column, columns)
      cells.push(cell(row, column))
    }
  }

  cells
}
