import ./simplex

// Options 0 to 2 each lose a ticket, and 3 to 5 each gain one.
const shares: List<Share> =
  List.filled(3, Share { before: 1, after: 0 }) + List.filled(3, Share { before: 0, after: 1 })

// Only 3 is open to 0 and 1, and 2 may go anywhere.
fn costs_of(distances: [Int; 9]) -> Costs {
  Costs.new(3, 3, (from, to) => if from < 2 and to > 0 { none } else { distances[3 * from + to] })
}

fn trap_of(inside: [Int], outside: [Int]) -> Trap {
  Trap {
    shut_in: Group { is_inside: List.filled_by(6, i => inside.has(i)) },
    shut_out: Group { is_inside: List.filled_by(6, i => outside.has(i)) },
  }
}

fn is_accepted(inside: [Int], outside: [Int] = [2, 4, 5]) -> Bool {
  trap_of(inside, outside).holds(shares, [0, 1, 2], [3, 4, 5], costs_of([0; 9]))
}

test "a trap has just the options that are shut in or out, whatever the distances" (
  distances: [Int; 9],
) {
  costs = costs_of(distances)
  carried = simplex.cheapest([1, 1, 1], [1, 1, 1], costs).transfers
  expect find(shares, [0, 1, 2], [3, 4, 5], costs, carried) == trap_of([0, 1, 3], [2, 4, 5])
}

test "the check accepts a trap" { expect is_accepted([0, 1, 3]) }

test "the check refuses a group that has a way out" {
  expect not is_accepted([0, 1]) and not is_accepted([0, 1, 2, 3, 4])
}

test "the check refuses a group that has room for all its members" {
  expect not is_accepted([]) and not is_accepted([0, 3]) and not is_accepted([0, 1, 2, 3, 4, 5])
}

test "the check refuses a group that has a way in" {
  expect not is_accepted([0, 1, 3], [4, 5]) and not is_accepted([0, 1, 3], [1, 2, 3, 4, 5])
}

test "the check refuses a group that can fill itself" {
  expect not is_accepted([0, 1, 3], []) and not is_accepted([0, 1, 3], [2, 4])
  expect not is_accepted([0, 1, 3], [0, 1, 2, 3, 4, 5])
}
