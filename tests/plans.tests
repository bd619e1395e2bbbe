import redraw { Fraction, Plan, Weights }
import ../test/support/inputs { numbered }
import ./cases { Draft, route_lines, weights_of }

test "a new option takes an equal part from each of the others" {
  plan = Plan(numbered([1, 1]), numbered([1, 1, 1]))
  expect plan.turnover() == Fraction(1, 3)
  expect route_lines(plan) == ["0>2 1/6 1/3", "1>2 1/6 1/3"]
}

test "a removed option is emptied, whether it's left out or weighs 0" {
  plan = Plan(numbered([1, 2, 1]), numbered(each([1, 1], [1, 1, 0])))
  expect plan.turnover() == Fraction(1, 4)
  expect route_lines(plan) == ["2>0 1/4 1"]
}

test "a weight of 0 doesn't give an option a place in the order" {
  before =
    Weights<Int>.new(each([(0, 1), (1, 1)], [(0, 1), (1, 1), (3, 0)], [(3, 0), (0, 1), (1, 1)]))
  after = Weights<Int>.new(each([(2, 1), (3, 1)], [(1, 0), (2, 1), (3, 1)]))
  expect route_lines(Plan(before, after)) == ["0>2 1/2 1", "1>3 1/2 1"]
}

test "a weight of 0 changes no plan, even where all distances tie" (first: Draft, second: Draft) {
  (before, after) = (weights_of(first), weights_of(second))
  (padded_before, padded_after) = (with_zeros(before), with_zeros(after))
  expect Plan(padded_before, padded_after).routes() == Plan(before, after).routes()
  expect Plan.nearby(padded_before, padded_after, (_, _) => 1).routes()
    == Plan.nearby(before, after, (_, _) => 1).routes()
}

// Lists the options that have no weight too, first and from the highest down.
fn with_zeros(weights: Weights<Int>) -> Weights<Int> {
  zeros =
    [5, 4, 3, 2, 1, 0].filter(option => weights.weight(option) == 0).map(option => (option, 0))
  listed = weights.by_option.map((option, weight) => (option, Int(weight)))
  Weights<Int>.new(zeros + listed.filter(pair => pair.1 > 0))
}

test "options go in the old list's order, and then those that are new in the new list's" {
  before = Weights<Int>.new([(1, 1), (7, 3), (0, 1), (6, 3)])
  after = Weights<Int>.new([(3, 1), (0, 2), (2, 1), (1, 4)])
  expect route_lines(Plan(before, after))
    == ["7>1 3/8 1", "6>0 1/8 1/3", "6>3 1/8 1/3", "6>2 1/8 1/3"]
}

test "it's the share that counts, and not the weight" {
  expect route_lines(Plan(numbered([1, 1]), numbered([2, 6]))) == ["0>1 1/4 1/2"]
}

test "scaled weights in another order have no routes" (draft: Draft, factor: u32) {
  before = weights_of(draft)
  scaled = before.by_option.map((option, weight) => (option, weight * (Int(factor) + 1)))
  plan = Plan(before, Weights<Int>.new(scaled.reversed()))
  expect plan.routes().is_empty() and plan.turnover() == Fraction(0, 1)
}

test "the turnover is half the sum of the changes in share" (first: Draft, second: Draft) {
  (before, after) = (weights_of(first), weights_of(second))
  var change = 0
  for option in 0..=5 {
    change += (before.weight(option) * after.total - after.weight(option) * before.total).abs()
  }

  expect Plan(before, after).turnover() == Fraction(change, 2 * before.total * after.total)
}

test "the smallest change in the largest weights is still seen" {
  most = Int.max_value()
  plan = Plan(numbered([most - 2, 1]), numbered([most - 1, 1]))
  expect plan.turnover() == Fraction(1, i128(most) * (most - 1))
  expect plan.routes().map(route => route.chance) == [Fraction(1, most)]
}
