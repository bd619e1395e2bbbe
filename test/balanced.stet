// Draws and redraws a million members with the built package, and checks every count exactly.

import random
import redraw { Fraction, Plan, Weights }
import ./support/checks { within_limit }
import ./support/inputs { random_weights }

data OutOfBounds { what: Text, count: Int }

const member_count = 1_000_000
const option_count = 1000

fn expect_rounded(what: Str, count: Int, mean: Fraction) {
  off = mean.denominator.to_integer().mul_int(count).sub(mean.numerator.to_integer())
  if off.magnitude.compare(mean.denominator) >= 0 { fail OutOfBounds { what, count } }
}

fn head_counts(assignments: [Int]) -> List<Int> {
  var counts = List.filled(option_count, 0)
  for option in assignments { counts[option] += 1 }
  if assignments.size != member_count {
    fail OutOfBounds { what: "members", count: assignments.size }
  }

  counts
}

fn check_first_draw(weights: Weights<Int>, edit rng: random.Rng) -> List<Int> {
  members = within_limit("the first draw", 10s, () => {
    weights.draw_balanced(member_count, () => rng.next())
  })

  for option, count in head_counts(members) {
    share = Fraction(weights.weight(option), weights.total)
    expect_rounded("option {option} at first", count, share.times(member_count))
  }

  members
}

fn check_redraw(plan: Plan<Int>, members: [Int], edit rng: random.Rng) {
  result = within_limit("a redraw", 10s, () => plan.redraw_balanced(members, () => rng.next()))
  expect_rounded("the moves", result.moves.size, plan.expected_moves(members))

  var taken = Map<(Int, Int), Int>()
  for move in result.moves { taken.increment((move.from, move.to)) }

  // No option both gains and loses members, so each changes by the sum of its routes.
  had = head_counts(members)
  var changes = List.filled(option_count, Fraction(0, 1))
  for route in plan.routes() {
    mean = route.chance.times(had[route.from])
    count = taken.swap_remove((route.from, route.to)) else 0
    expect_rounded("the route from {route.from} to {route.to}", count, mean)
    for option in [route.from, route.to] { changes[option] = changes[option].plus(mean) }
  }

  if not taken.is_empty() {
    fail OutOfBounds { what: "routes outside the plan", count: taken.size }
  }

  for option, count in head_counts(result.assignments) {
    expect_rounded("the change in option {option}", (count - had[option]).abs(), changes[option])
  }
}

fn main() {
  var rng = random.new(1)
  before = random_weights(0, option_count, edit rng, least: 1 << 39)
  after = random_weights(0, option_count, edit rng, least: 1 << 39)
  members = check_first_draw(before, edit rng)
  check_redraw(Plan(before, after), members, edit rng)
  check_redraw(Plan.nearby(before, after, (_, _) => rng.below(10_000)), members, edit rng)
}
