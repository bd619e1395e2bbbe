// Checks that no pattern of weights stalls the exact sums behind `expected_moves` and a balanced
// redraw, in the built package.

import random
import redraw { Plan }
import ./support/checks { expect_as_quick, timed }
import ./support/inputs { Listing, numbered }

// Ways for the weights to change, each of which could make exact balancing quadratic.
type Shape =
  | unrelated  // No two chances have a denominator in common.
  | replaced  // Nearly equal options all give way to others, so the routes form one long chain.
  | nudged  // Every weight changes by 1, so the moves in all are very nearly 0.
  | paired  // Two options of related weights lose one member between them, so the moves are whole.
  | late  // Such pairs lose a member and a half, by chances with different denominators.

// What each shape is held to. A sum whose chances cancel late grows long on the way to a short
// answer, so it's compared with another long sum. The shape `late` makes a balanced redraw work
// out that sum too, so its time there doesn't grow in step with its routes.
fn Shape.check(self, edit rng: random.Rng) {
  match self {
    :unrelated | :replaced | :nudged => {
      @balances_in_step_with_routes(edit rng)
      sums_as_quickly_as_it_lists("{self}", @plan(listed_count, edit rng))
    }
    :paired => {
      @balances_in_step_with_routes(edit rng)
      @keeps_up_with_a_long_sum(edit rng)
    }
    :late => @keeps_up_with_a_long_sum(edit rng)
  }
}

fn Shape.plan(self, options: Size, edit rng: random.Rng) -> Plan<Int> {
  large = List.filled_by(options, _ => rng.between(1 << 39, 1 << 40))
  half = options / 2
  (before, after) = match self {
    :unrelated => (large, List.filled_by(options, _ => rng.between(1, 1 << 40)))
    :replaced => {
      similar = large.map(weight => (1 << 40) + weight % 1000)
      (similar, List.filled(options, 0) + similar.reversed())
    }
    :nudged => (large, List.filled_by(options, i => large[i] + if i < half { 1 } else { -1 }))
    :paired => {
      light = large[..half]
      kept = List.filled(half, 1) + light.map(weight => 3 * weight - 3)
      (light + light.map(weight => 3 * weight), kept + [light.sum() + 2 * half])
    }
    :late => {
      light = large[..half].map(weight => 2 * weight + 1)
      kept = List.filled(half, 1) + light.map(weight => weight - 2)
      (light + light.map(weight => 2 * weight), kept + [2 * light.sum() + half])
    }
  }

  Plan(numbered(before), numbered(after))
}

// A balanced redraw's work should grow with its routes, and not with their square.
fn Shape.balances_in_step_with_routes(self, edit rng: random.Rng) {
  var other = random.new(rng.below(1000))
  expect_as_quick(
    "balancing {self} options in one call",
    () => time_balancing(@plan(60_000, edit rng), 60_000, 1, edit rng),
    () => time_balancing(@plan(600, edit other), 600, 100, edit other),
  )
}

const listed_count = 40_000

// Adding up the chances of leaving should take no longer than listing them and checking that the
// sum is in lowest terms.
fn sums_as_quickly_as_it_lists(what: Str, plan: Plan<Int>) {
  members = one_on_each(listed_count)
  answer = plan.expected_moves(members)
  expect_as_quick(
    "expected moves of {what} weights",
    () => time_of(() => plan.expected_moves(members) == answer),
    () => time_of(() => {
      plan.routes().size > 0 and answer.numerator.gcd(answer.denominator).to_u64() == 1
    }),
  )
}

// Neither the sum nor a balanced redraw should take longer than a sum of as many unrelated chances.
fn Shape.keeps_up_with_a_long_sum(self, edit rng: random.Rng) {
  count = 30_000
  unrelated = Shape.unrelated.plan(2 * count, edit rng)  // Half of these options shrink.
  plan = @plan(count, edit rng)
  expect_as_quick(
    "expected moves of {self} weights",
    () => time_sum(plan, count),
    () => time_sum(unrelated, 2 * count),
  )

  expect_as_quick(
    "balancing {self} options",
    () => time_balancing(plan, count, 1, edit rng),
    () => time_sum(unrelated, 2 * count),
  )
}

// The weights 1, 2, 3 and so on are reversed.
fn check_reversal(listing: Listing, edit rng: random.Rng) {
  before = listing.points(listed_count, edit rng).map(point => point + 1)
  after = before.map(weight => listed_count + 1 - weight)
  sums_as_quickly_as_it_lists("{listing}", Plan(numbered(before), numbered(after)))
}

fn time_balancing(plan: Plan<Int>, options: Size, calls: Size, edit rng: random.Rng) -> Duration {
  members = one_on_each(options)
  time_of(() => {
    for _ in 0..calls {
      if plan.redraw_balanced(members, () => rng.next()).assignments.size != options {
        return false
      }
    }

    true
  })
}

fn time_sum(plan: Plan<Int>, options: Size) -> Duration {
  members = one_on_each(options)
  time_of(() => not plan.expected_moves(members).numerator.is_zero())
}

fn one_on_each(options: Size) -> List<Int> { List.filled_by(options, option => option) }

fn time_of<E>(check: fn() -> Bool fails E) -> Duration {
  (holds, took) = timed(check)
  if not holds { panic("the timed check holds") }
  took
}

fn main() {
  var rng = random.new(1)
  for shape in Shape.all { shape.check(edit rng) }
  for listing in Listing.all { check_reversal(listing, edit rng) }
}
