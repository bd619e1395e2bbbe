import redraw { Fraction, Plan, Weights }
import ./cases { Draft, numbered, route_lines, weights_of }

test "a new option takes an equal part from each of the others" {
  plan = Plan(numbered([1, 1]), numbered([1, 1, 1]))
  expect plan.turnover() == Fraction(1, 3)
  expect route_lines(plan) == ["0>2 1/6 1/3", "1>2 1/6 1/3"]
}

test "a removed option is emptied, whether it's left out or weighs 0" {
  plan = Plan(numbered([1, 2, 1]), numbered(each([1, 1], [1, 1, 0])))
  expect plan.turnover() == Fraction(1, 4)
  expect route_lines(plan) == ["2>0 1/4 1"]
}

test "it's the share that counts, and not the weight" {
  expect route_lines(Plan(numbered([1, 1]), numbered([2, 6]))) == ["0>1 1/4 1/2"]
}

test "scaled weights in another order have no routes" (draft: Draft, factor: u32) {
  before = weights_of(draft)
  scaled = before.by_option.map((option, weight) => (option, weight * (Int(factor) + 1)))
  plan = Plan(before, Weights<Int>.new(scaled.reversed()))
  expect plan.routes().is_empty() and plan.turnover() == Fraction(0, 1)
}

test "the turnover is half the sum of the changes in share" (first: Draft, second: Draft) {
  (before, after) = (weights_of(first), weights_of(second))
  var change = 0
  for option in 0..=5 {
    change += (before.weight(option) * after.total - after.weight(option) * before.total).abs()
  }

  expect Plan(before, after).turnover() == Fraction(change, 2 * before.total * after.total)
}

test "the smallest change in the largest weights is still seen" {
  most = Int.max_value()
  plan = Plan(numbered([most - 2, 1]), numbered([most - 1, 1]))
  expect plan.turnover() == Fraction(1, i128(most) * (most - 1))
  expect plan.routes().map(route => route.chance) == [Fraction(1, most)]
}
