// Checks that no pattern of weights stalls the exact sums behind `expected_moves` and a balanced
// redraw, in the built package.

import random
import redraw { Plan }
import ./support/checks { expect_as_quick, timed }
import ./support/inputs { Listing, numbered }

// Ways for the weights to change, each of which could make exact balancing quadratic.
type Shape =
  | unrelated  // No two chances have a denominator in common.
  | replaced  // Nearly equal options all give way to others, so the routes form one long chain.
  | nudged  // Every weight changes by 1, so the moves in all are very nearly 0.
  | paired  // Two options of related weights lose one member between them, so the moves are whole.
  | late  // Such pairs lose a member and a half, by chances with different denominators.

fn Shape.plan(self, options: Size, edit rng: random.Rng) -> Plan<Int> {
  large = List.filled_by(options, _ => rng.between(1 << 39, 1 << 40))
  half = options / 2
  (before, after) = match self {
    :unrelated => (large, List.filled_by(options, _ => rng.between(1, 1 << 40)))
    :replaced => {
      similar = large.map(weight => (1 << 40) + weight % 1000)
      (similar, List.filled(options, 0) + similar.reversed())
    }
    :nudged => (large, List.filled_by(options, i => large[i] + if i < half { 1 } else { -1 }))
    :paired => {
      light = large[..half]
      kept = List.filled(half, 1) + light.map(weight => 3 * weight - 3)
      (light + light.map(weight => 3 * weight), kept + [light.sum() + 2 * half])
    }
    :late => {
      light = large[..half].map(weight => 2 * weight + 1)
      kept = List.filled(half, 1) + light.map(weight => weight - 2)
      (light + light.map(weight => 2 * weight), kept + [2 * light.sum() + half])
    }
  }

  Plan(numbered(before), numbered(after))
}

// Balances 60,000 members, who are each on an option of their own, in calls of this many.
fn Shape.time(self, options: Size, edit rng: random.Rng) -> Duration {
  plan = @plan(options, edit rng)
  members = List.filled_by(options, i => i)
  time_of(() => {
    for _ in 0..60_000 / options {
      if plan.redraw_balanced(members, () => rng.next()).assignments.size != options {
        return false
      }
    }

    true
  })
}

// A balanced redraw's work should grow with its routes, and not with their square.
fn check_many_routes(edit rng: random.Rng) {
  var other = random.new(rng.below(1000))
  for shape in Shape.all.filter(shape => shape != :late) {  // `check_long_sums` has that one.
    what = "balancing {shape} options"
    expect_as_quick(what, () => shape.time(60_000, edit rng), () => shape.time(600, edit other))
  }
}

fn time_of<E>(check: fn() -> Bool fails E) -> Duration {
  (holds, took) = timed(check)
  if not holds { panic("the timed check holds") }
  took
}

// Whatever the chances of leaving are, adding them up should take no longer than listing them and
// checking that the sum is in lowest terms.
fn check_sums(edit rng: random.Rng) {
  count = 40_000
  members = List.filled_by(count, i => i)
  shapes: List<Shape> = [:unrelated, :replaced, :nudged]
  var plans = shapes.map(shape => ("{shape}", shape.plan(count, edit rng)))
  for listing in Listing.all {
    weights = listing.points(count, edit rng).map(point => point + 1)
    plans.push(
      ("{listing}", Plan(numbered(weights), numbered(weights.map(weight => count + 1 - weight))))
    )
  }

  for (what, plan) in plans {
    answer = plan.expected_moves(members)
    job = "expected moves of {what} weights"
    expect_as_quick(
      job,
      () => time_of(() => plan.expected_moves(members) == answer),
      () => {
        time_of(
          () => plan.routes().size > 0 and answer.numerator.gcd(answer.denominator).to_u64() == 1
        )
      },
    )
  }
}

// Where chances cancel late, a sum grows long on the way to a short answer. That should take no
// longer than a sum of as many unrelated chances, which `check_sums` keeps quick.
fn check_long_sums(edit rng: random.Rng) {
  count = 30_000
  members = List.filled_by(count, i => i)
  unrelated = Shape.unrelated.plan(2 * count, edit rng)  // Half of these options shrink.
  for shape in [Shape.paired, Shape.late] {
    plan = shape.plan(count, edit rng)
    expect_as_quick(
      "expected moves of {shape} weights",
      () => time_sum(plan, count),
      () => time_sum(unrelated, 2 * count),
    )
    expect_as_quick(
      "balancing {shape} options",
      () => time_of(() => {
        plan.redraw_balanced(members, () => rng.next()).assignments.size == count
      }),
      () => time_sum(unrelated, 2 * count),
    )
  }
}

fn time_sum(plan: Plan<Int>, options: Size) -> Duration {
  members = List.filled_by(options, i => i)
  time_of(() => not plan.expected_moves(members).numerator.is_zero())
}

fn main() {
  var rng = random.new(1)
  check_many_routes(edit rng)
  check_sums(edit rng)
  check_long_sums(edit rng)
}
