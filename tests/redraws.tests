import random
import redraw { Fraction, Move, Plan, StuckBits, UnknownOption, Weights }
import ../helpers { OutOfBits, Script }
import ../test/support/inputs { numbered }
import ./cases { Draft, Option, expect_exact, lettered, weights_of }

test "a redraw returns the assignments, the moves and the turnover" {
  plan = Plan(
    Weights<Text>.new([("red", 2), ("green", 1), ("blue", 1)]),
    Weights<Text>.new([("red", 1), ("green", 1), ("pink", 2)]),
  )

  // Red has 8 tickets, of which the first 4 stay. Green and blue need no bits.
  var script = Script { words: [3, 4] }
  result = plan.redraw(["red", "green", "blue", "red"], () => script.next())
  expect result.assignments == ["red", "green", "pink", "pink"]
  expect result.moves == [
    Move<Text> { member: 2, from: "blue", to: "pink" },
    Move<Text> { member: 3, from: "red", to: "pink" },
  ]

  expect result.turnover == Fraction(1, 2)
}

test "assignments that followed the old weights follow the new" (first: Draft, second: Draft) {
  (before, after) = (weights_of(first), weights_of(second))
  expect_exact(Plan(before, after), before, after)
}

test "members only go from a share that shrank to one that grew" (
  first: Draft,
  second: Draft,
  options: List<Option>,
  seed: Int,
) {
  (before, after) = (weights_of(first), weights_of(second))
  assignments = options.filter(option => before.weight(option) + after.weight(option) > 0)
  var rng = random.new(seed)
  result = Plan(before, after).redraw(assignments, () => rng.next())

  var moves = List<Move<Int>>()
  for member, from in assignments {
    to = result.assignments[member]
    expect after.weight(to) > 0
    if to == from { continue }
    expect after.weight(from) * before.total < before.weight(from) * after.total
    expect after.weight(to) * before.total > before.weight(to) * after.total
    moves.push(Move<Int> { member, from, to })
  }

  expect result.moves == moves and result.assignments.size == assignments.size
}

test "scaled weights move nobody, and need no bits" {
  var empty = Script { words: [] }
  result = Plan(numbered([1, 2, 3]), numbered([7, 14, 21])).redraw([2, 0, 1], () => empty.next())
  expect result.assignments == [2, 0, 1] and result.moves.is_empty()
}

test "batches give the same result as one call" (seed: Int) {
  plan = Plan(numbered([5, 3, 1]), numbered([1, 1, 4, 4]))
  members = List.filled_by(30, i => i % 3)
  var one = random.new(seed), two = random.new(seed)
  expect plan.redraw(members, () => one.next()).assignments
    == members.chunks(7).list().flat_map(batch => plan.redraw(batch, () => two.next()).assignments)
}

test "the odds hold for the largest weights" {
  quarter = Int.max_value() / 4
  plan = Plan(numbered([Int.max_value()]), numbered([quarter, quarter + 1, 2 * quarter]))
  var rng = random.new(1)
  assignments = plan.redraw(List.filled(8000, 0), () => rng.next()).assignments
  for option, expected in [2000, 2000, 4000] {
    expect (assignments.count(to => to == option) - expected).abs() < 180
  }
}

test "a member who's already on a new option stays" {
  plan = Plan(numbered(each([1], [1, 0])), numbered([1, 1]))
  expect plan.redraw([1], () => 0).assignments == [1]
}

test "a member on an option with no weight on either side is refused" {
  plan = Plan(numbered([1, 0]), numbered([1, 0]))
  expect plan.redraw([0, each(1, 9)], () => 0) fails UnknownOption { member: 1 }
  expect "{UnknownOption { member: 1 }}"
    == "member 1 is on an option with no old weight and no new weight"
}

test "bits that run out or get stuck fail the redraw" {
  plan = Plan(numbered([1]), numbered([1, 2]))
  var script = Script { words: [0] }
  expect plan.redraw([0, 0], () => script.next()) fails OutOfBits {}
  expect plan.redraw([0], () => 0xffff_ffff_ffff_ffff) fails StuckBits {}
}

test "only a balanced redraw looks for unknown options before it takes any bits" {
  plan = Plan(lettered("a"), lettered("ab"))
  var empty = Script { words: [] }
  expect plan.redraw(["a", "z"], () => empty.next()) fails OutOfBits {}
  expect plan.redraw_balanced(["a", "z"], () => empty.next()) fails UnknownOption { member: 1 }
  expect plan.redraw(["z", "a"], () => empty.next()) fails UnknownOption { member: 0 }
}

test "the expected moves add up each member's own chance of leaving" {
  // The chances of leaving are 1/2, 1/3, 1 and 0, and option 4 is new.
  plan = Plan(numbered([2, 3, 1, 1]), numbered([1, 2, 0, 3, 1]))
  expect plan.expected_moves([0, 1, 1, 2, 3, 4]) == Fraction(13, 6)
  expect plan.expected_moves([]) == Fraction(0, 1)
  expect plan.expected_moves([0, 7]) fails UnknownOption { member: 1 }
}

test "reversing four weights moves a member and a twelfth" {
  plan = Plan(numbered([1, 2, 3, 4]), numbered([4, 3, 2, 1]))
  expect plan.expected_moves([0, 1, 2, 3]) == Fraction(13, 12)
}
