// Checks balanced redraws against means that are added up one member at a time, from the chances
// that `routes` reports.

import random
import redraw { Fraction, Move, Plan, Route, Weights }
import ../helpers { is_rounded }
import ../test/support/inputs { numbered, random_weights }
import ./cases { Draft, Option, is_near, weights_of }

fn mean_taking(routes: [Route<Int>], members: [Int]) -> Fraction {
  var mean = Fraction(0, 1)
  for from in members {
    for route in routes.filter(route => route.from == from) { mean = mean.plus(route.chance) }
  }

  mean
}

fn expect_balanced(plan: Plan<Int>, members: [Int], edit rng: random.Rng) {
  result = plan.redraw_balanced(members, () => rng.next())
  expect result.assignments.size == members.size and result.turnover == plan.turnover()

  var moves = List<Move<Int>>()
  for member, to in result.assignments {
    if to != members[member] { moves.push(Move<Int> { member, from: members[member], to }) }
  }

  routes = plan.routes()
  expect result.moves == moves and is_rounded(moves.size, mean_taking(routes, members))
  expect moves.all(move => routes.any(route => route.from == move.from and route.to == move.to))
  for route in routes {
    taken = moves.count(move => move.from == route.from and move.to == route.to)
    expect is_rounded(taken, mean_taking([route], members))
  }

  // No option both gains and loses members, so its head count changes by one of these two means.
  for option in Set.of(members + routes.map(route => route.to)) {
    change = result.assignments.count(to => to == option) - members.count(from => from == option)
    gained = mean_taking(routes.filter(route => route.to == option), members)
    lost = mean_taking(routes.filter(route => route.from == option), members)
    expect is_rounded(max(change, 0), gained) and is_rounded(max(-change, 0), lost)
  }
}

fn both_plans(before: Weights<Int>, after: Weights<Int>, edit rng: random.Rng) -> List<Plan<Int>> {
  [Plan(before, after), Plan.nearby(before, after, (_, _) => rng.below(20))]
}

test "every count is in bounds, for small weights and any assignments" (
  first: Draft,
  second: Draft,
  options: List<Option>,
  seed: Int,
) {
  (before, after) = (weights_of(first), weights_of(second))
  members = options.filter(option => before.weight(option) + after.weight(option) > 0)
  var rng = random.new(seed)
  for plan in both_plans(before, after, edit rng) { expect_balanced(plan, members, edit rng) }
}

// Twelve options overlap with twelve others, so some are removed and some are new.
test "every count is in bounds, for weights of every size" (seed: Int) {
  var rng = random.new(seed)
  most = 1 << rng.between(1, 59)
  before = random_weights(0, 12, edit rng, most: most)
  after = random_weights(4, 12, edit rng, most: most)
  members = List.filled_by(rng.below(60), _ => rng.below(16))
  for plan in both_plans(before, after, edit rng) { expect_balanced(plan, members, edit rng) }
}

test "every count is in bounds, for the largest totals and the smallest chances" {
  most = Int.max_value()
  before = numbered(each([most - 2, 1, 1], [most / 3, most / 3, most / 3]))
  after = numbered(each([most - 4, 1, 1, 1], [1, 1, 1, most - 3], [most / 3, most / 3 - 1, 1, 1]))
  var rng = random.new(1)
  for plan in both_plans(before, after, edit rng) {
    expect_balanced(plan, List.filled_by(20, member => member % 3), edit rng)
  }
}

test "members who are spread exactly by the old weights end exactly by the new" (
  first: Draft,
  second: Draft,
  seed: Int,
) {
  (before, after) = (weights_of(first), weights_of(second))
  var rng = random.new(seed)
  members = before.draw_balanced(before.total * after.total, () => rng.next())
  for plan in both_plans(before, after, edit rng) {
    assignments = plan.redraw_balanced(members, () => rng.next()).assignments
    for option in 0..6 {
      expect assignments.count(to => to == option) == after.weight(option) * before.total
    }
  }
}

test "each member has the plan's odds, wherever they stand in the list" {
  // Option 0 sends a third each to 3 and 4, option 1 a fifth to 4, and option 2 half to 4 and to 5.
  scale = each(1, 1 << 58)
  plan = Plan(
    numbered([3, 5, 2].map(weight => weight * scale)),
    numbered([1, 4, 0, 1, 3, 1].map(weight => weight * scale)),
  )

  members = [0, 1, 2, 1, 0, 2, 2]
  var rng = random.new(1), hits = [[0; 6]; 7]
  for _ in 0..4000 {
    result = plan.redraw_balanced(members, () => rng.next())
    for member, to in result.assignments { hits[member][to] += 1 }
  }

  for (from, to, one_in) in [(0, 0, 3), (0, 3, 3), (0, 4, 3), (1, 4, 5), (2, 4, 2), (2, 5, 2)] {
    for member, option in members {
      if option == from { expect is_near(hits[member][to], 4000, one_in) }
    }
  }
}
