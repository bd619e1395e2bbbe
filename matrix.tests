import random
import ./fraction { Fraction }
import ./helpers { is_rounded, mean_of, nearly_whole, odds_of }

// Each row has its members, and its tickets for each column.
fn matrix_of(rows: [(Int, List<Int>)]) -> Matrix {
  var cells = List<Cell>()
  for row, (members, tickets) in rows {
    for column, held in tickets {
      mean = Term { members, tickets: held, out_of: tickets.sum() }
      if held > 0 { cells.push(Cell { row, column, mean }) }
    }
  }

  Matrix {
    cells,
    row_totals: Map.of_pairs(List.filled_by(rows.size, row => (Size(row), rows[row].0))),
  }
}

fn random_matrix(rows: Size, columns: Size, edit rng: random.Rng) -> Matrix {
  matrix_of(List.filled_by(rows, _ => {
    var tickets = List.filled_by(columns, _ => rng.below(3))
    tickets[rng.below(columns)] += 1
    (rng.between(1, 3), tickets)
  }))
}

fn exact(term: Term) -> Fraction { Fraction(term.tickets, term.out_of).times(term.members) }

fn expect_bounds(matrix: Matrix, counts: [Int]) {
  var unplaced = copy matrix.row_totals
  var columns = Map<Int, (Int, Fraction)>()
  for at, cell in matrix.cells {
    expect is_rounded(counts[at], exact(cell.mean))
    unplaced[cell.row] -= counts[at]
    (count, mean) = columns.get(cell.column) else (0, Fraction(0, 1))
    columns[cell.column] = (count + counts[at], mean.plus(exact(cell.mean)))
  }

  expect unplaced.all((_, left) => left == 0)
  expect columns.values().all(((count, mean)) => is_rounded(count, mean))
}

// Follows every way that the choices can fall, so the means are compared exactly.
fn expect_exact(matrix: Matrix) {
  odds = odds_of((edit ways) => matrix.rounded((a, b) => ways.happens(a, b)))
  for counts, _ in odds { expect_bounds(matrix, counts) }
  for at, cell in matrix.cells {
    expect mean_of(odds, counts => counts[at]) == exact(cell.mean)
  }
}

test "every way to round a small matrix is in bounds, and each cell keeps its mean exactly" {
  expect_exact(
    matrix_of(
      each(
        [],
        [(1, [1, 2])],
        [(2, [1, 1, 1])],
        [(1, [1, 2]), (1, [2, 1])],
        [(2, [1, 2]), (1, [2, 3])],
        [(1, [1, 2, 0]), (1, [0, 1, 2])],
        [(1, [3, 1]), (1, [3, 1]), (1, [3, 1])],
        [(1, [1, 1, 0, 0]), (1, [1, 0, 1, 0]), (1, [1, 0, 0, 1])],
      )
    )
  )
}

// The second stage has its own test in flow.tests, so this one can afford larger matrices.
test "every way onto the grid is in bounds, and each cell keeps its mean exactly" (seed: Int) {
  var rng = random.new(seed)
  matrix = random_matrix(rng.between(2, 3), 2, edit rng)
  places = matrix.places()
  bits = matrix.grid_bits(places)
  odds = odds_of((edit ways) => {
    arcs = matrix.on_grid(places, bits, (a, b) => ways.happens(a, b))
    arcs.map(arc => arc.amount.to_int() else panic("it's small"))
  })

  for at, cell in matrix.cells {
    expect mean_of(odds, amounts => amounts[at]) == exact(cell.mean).times(1 << bits)
  }

  for at, place in places.all() {
    expect odds.all((amounts, _) => {
      place.admits(amounts[at] >> bits) and place.admits(amounts[at].ceil_div(1 << bits))
    })
  }
}

// Choices that all fall the same way give the largest errors, and random bits almost never would.
fn rounded_with_bias(matrix: Matrix, percent: Int, edit rng: random.Rng) -> List<Int> {
  matrix.rounded((tickets, _) => tickets > 0 and rng.below(100) < percent)
}

test "a larger matrix stays in bounds, however the choices fall" (seed: Int) {
  var rng = random.new(seed)
  matrix = random_matrix(rng.between(1, 12), rng.between(1, 6), edit rng)
  for percent in [0, 50, 100] {
    expect_bounds(matrix, rounded_with_bias(matrix, percent, edit rng))
  }
}

test "a column that's very nearly whole stays in bounds" {
  parts = nearly_whole(each(2..=6), each(-1, 1))
  matrix = matrix_of(parts.map(((top, bottom)) => (1, [top, bottom - top])))
  var rng = random.new(1)
  expect_bounds(matrix, rounded_with_bias(matrix, each(0, 50, 100), edit rng))
}

test "a column of unrelated fractions that's exactly whole comes out exactly" {
  parts = nearly_whole(6, 1)
  matrix = matrix_of(
    parts.map(((top, bottom)) => (1, [top, bottom - top]))
      + parts.map(((top, bottom)) => (1, [bottom - top, 0, top]))
  )

  var rng = random.new(1)
  expect_bounds(matrix, rounded_with_bias(matrix, each(0, 50, 100), edit rng))
}

test "the check refuses a cell, a row or a column that's out of bounds" {
  // Every cell's mean is 1/2, so every column's is 1.
  halves = matrix_of([(1, [1, 1]), (1, [1, 1])])
  expect halves.is_balanced([1, 0, 0, 1], halves.places())
  expect not halves.is_balanced(each([2, -1, -1, 2], [1, 1, 0, 0], [1, 0, 1, 0]), halves.places())
}
