// Times the package on large inputs.

import random
import redraw { Plan, Weights }
import ../test/support/inputs { random_weights }

fn time_redraw(options: Size, members: Size, edit rng: random.Rng) {
  before = random_weights(0, options, edit rng)
  after = random_weights(options / 10, options, edit rng)
  assignments = List.filled_by(members, _ => rng.below(options))

  start = Clock.monotonic()
  plan = Plan(before, after)
  planned = Clock.monotonic()
  result = plan.redraw(assignments, () => rng.next())
  Console.print("{options} options: planned in {planned - start}")
  Console.print("  {result.moves.size} of {members} members moved in {Clock.monotonic() - planned}")
}

fn time_balanced(options: Size, members: Size, edit rng: random.Rng) {
  before = random_weights(0, options, edit rng)
  plan = Plan(before, random_weights(options / 10, options, edit rng))

  start = Clock.monotonic()
  assignments = before.draw_balanced(members, () => rng.next())
  drawn = Clock.monotonic()
  result = plan.redraw_balanced(assignments, () => rng.next())
  Console.print("{options} options: {members} members drawn in {drawn - start}")
  Console.print("  {result.moves.size} moved, with balance, in {Clock.monotonic() - drawn}")
}

fn time_expected_moves(options: Size, edit rng: random.Rng) {
  plan = Plan(random_weights(0, options, edit rng), random_weights(0, options, edit rng))
  start = Clock.monotonic()
  expected = plan.expected_moves(List.filled_by(options, i => i)).to_float().to_fixed(1)
  Console.print("{options} options: {expected} moves expected, in {Clock.monotonic() - start}")
}

fn time_reversed_weights(options: Size) {
  before = Weights<Int>.new(List.filled_by(options, i => (i, i + 1)))
  plan = Plan(before, Weights<Int>.new(List.filled_by(options, i => (i, options - i))))
  start = Clock.monotonic()
  expected = plan.expected_moves(List.filled_by(options, i => i)).to_float().to_fixed(1)
  Console.print("{options} reversed: {expected} moves expected, in {Clock.monotonic() - start}")
}

// The options are random points on a square.
fn time_nearby(removed: Size, added: Size, edit rng: random.Rng) {
  points = List.filled_by(removed + added, _ => (rng.below(10_000), rng.below(10_000)))
  before = random_weights(0, removed, edit rng)
  after = random_weights(removed, added, edit rng)

  start = Clock.monotonic()
  plan = Plan.nearby(before, after, (from, to) => {
    (points[from].0 - points[to].0).abs() + (points[from].1 - points[to].1).abs()
  })

  elapsed = Clock.monotonic() - start
  Console.print("{removed} options to {added} nearby: {plan.routes().size} routes in {elapsed}")
}

// The distances are random, and so is the half of the routes that's barred.
fn time_barred(options: Size, edit rng: random.Rng) {
  (before, after) =
    (random_weights(0, options, edit rng), random_weights(options, options, edit rng))
  start = Clock.monotonic()
  plan = Plan.nearby_with_bars(before, after, (_, _) => {
    if rng.below(2) == 0 { none } else { rng.below(10_000) }
  })

  elapsed = Clock.monotonic() - start
  Console.print("{options} options to as many, with bars: {plan.routes().size} routes in {elapsed}")
}

// Distances from old option i to new option j. `size` is j on the old options' scale.
type Pattern = zones | no_smaller | chain | random_ties | no_smaller_then_random | size_times_price

fn Pattern.distance(self, i: Int, j: Int, size: Int, edit rng: random.Rng) -> Int? {
  match self {
    :zones => Int(i % 2 != j % 2)
    :no_smaller => if size < i { none } else { 1 }
    :chain => if i <= size <= i + 1 { i - size } else { none }
    :random_ties => rng.below(2)
    :no_smaller_then_random => if size < i { none } else { rng.below(100) }
    :size_times_price => i * j
  }
}

// The weights are equal, or else fall off as 1, 1/2, 1/3 and so on.
fn Pattern.time(self, removed: Size, added: Size, is_even: Bool, edit rng: random.Rng) {
  weights = List.filled_by(added, i => if is_even { 1 } else { (1 << 40) / (i + 1) })
  before = Weights<Int>.new(List.filled_by(removed, i => (i, weights[i])))
  after = Weights<Int>.new(List.filled_by(added, j => (removed + j, weights[j])))
  start = Clock.monotonic()
  plan = Plan.nearby_with_bars(before, after, (from, to) => {
    @distance(from, to - removed, (to - removed) * removed / added, edit rng)
  })

  elapsed = Clock.monotonic() - start
  what = "{removed} {if is_even { "equal" } else { "uneven" }} options to {added}, {self}"
  Console.print("{what}: {plan.routes().size} routes in {elapsed}")
}

fn main() {
  var rng = random.new(1)
  for options in [100, 1_000_000] { time_redraw(options, 10_000_000, edit rng) }
  for (options, members) in [(1000, 1_000_000), (100, 10_000_000), (1_000_000, 10_000_000)] {
    time_balanced(options, members, edit rng)
  }

  for options in [1000, 10_000, 100_000] { time_expected_moves(options, edit rng) }
  time_reversed_weights(1_000_000)
  for (removed, added) in [
    (1000, 1000),
    (3000, 3000),
    (1, 100_000),
    (5, 100_000),
    (100_000, 5),
    (100, 100_000),
  ] {
    time_nearby(removed, added, edit rng)
  }

  for options in [1000, 3000] { time_barred(options, edit rng) }
  for pattern in Pattern.all {
    for (removed, added) in [(3000, 3000), (100, 100_000)] {
      pattern.time(removed, added, true, edit rng)
    }
  }

  for pattern in [Pattern.zones, Pattern.random_ties] {
    pattern.time(100, 1_000_000, true, edit rng)
  }

  for pattern in [Pattern.no_smaller_then_random, Pattern.size_times_price] {
    pattern.time(3000, 3000, false, edit rng)
  }
}
