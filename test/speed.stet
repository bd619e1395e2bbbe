// Times the built package on pairs of jobs that should take about as long as each other. Comparing
// the two leaves the machine's own speed out of it.

import random
import redraw { Plan, Weights }
import ./support/checks { expect_as_quick, timed }
import ./support/inputs { Listing, equal_weights, numbered, random_weights }

// The options are points on a line, and they all close in favor of one at each end.
fn time_merging(points: [Int]) -> Duration {
  before = equal_weights(0, points)
  after = Weights<Int>.new([(-1, 1), (points.size, 3)])
  (plan, took) = timed(() => Plan.nearby(before, after, (from, to) => (from - to).abs()))
  if plan.routes().any(route => (route.to == -1) != (route.from < points.size / 4)) {
    panic("the nearest quarter goes to the lighter end")
  }

  took
}

fn check_sorted_options(edit rng: random.Rng) {
  sorted = List.filled_by(100_000, i => i)
  var shuffled = copy sorted
  rng.shuffle(edit shuffled)
  expect_as_quick("sorted options", () => time_merging(sorted), () => time_merging(shuffled))
}

// A few hubs that either take over from many options on a line, or give way to them.
data Change { hubs: List<(Int, Int)>, hubs_close: Bool, power: Size }

fn Change.time(self, points: [Int]) -> Duration {
  few = Weights<Int>.new(@hubs)
  many = equal_weights(0, points)
  (before, after) = if @hubs_close { (few, many) } else { (many, few) }
  (plan, took) =
    timed(() => Plan.nearby(before, after, (from, to) => (from - to).abs().pow(@power)))
  if plan.routes().size < points.size { panic("every point has a route") }
  took
}

// The order of the options says nothing about the problem, so it shouldn't decide the time.
fn check_listings(edit rng: random.Rng) {
  count = 40_000
  for hubs_close in [false, true] {
    for power in 1..=2 {
      hubs = [(-1, rng.between(1, 9)), (count, rng.between(20, 90))]
      change = Change { hubs, hubs_close, power }
      shuffled = Listing.shuffled.points(count, edit rng)
      for listing in Listing.all {
        points = listing.points(count, edit rng)
        what = "{listing} options, {change}"
        expect_as_quick(what, () => change.time(points), () => change.time(shuffled))
      }
    }
  }
}

// Equal options all give way to others. Each list has the numbers from 0 in some order, and
// `distance` takes one from each.
fn time_replacing(olds: [Int], news: [Int], distance: fn(Int, Int) -> Int?) -> Duration {
  (before, after) = (equal_weights(0, olds), equal_weights(olds.size, news))
  (plan, took) =
    timed(() => Plan.nearby_with_bars(before, after, (from, to) => distance(from, to - olds.size)))
  if plan.turnover().to_float() != 1.0 { panic("everybody moves") }
  took
}

// The same with random distances, which are the ordinary kind that the README gives times for.
fn time_ordinary(olds: [Int], news: [Int]) -> Duration {
  var rng = random.new(1)
  time_replacing(olds, news, (_, _) => rng.below(10_000))
}

// Rules for which sizes of server may replace which. Each allows a server of the same size, and
// any other choice pushes a long line of servers out of their places.
type Fit = at_least | at_most | a_little_larger | same_or_next

fn Fit.allows(self, size: Int, new_size: Int, sizes: Size) -> Bool {
  match self {
    :at_least => new_size >= size
    :at_most => new_size <= size
    :a_little_larger => size <= new_size <= size + sizes / 10
    :same_or_next => size <= new_size <= size + 1
  }
}

// However the servers are listed, a rule on sizes should take no longer than ordinary distances.
fn check_fits(count: Size, listings: [Listing], edit rng: random.Rng) {
  for fit in Fit.all {
    for listing in listings {
      olds = listing.points(count, edit rng)
      news = Listing.all[rng.below(Listing.all.size)].points(count, edit rng)
      penalty = if rng.below(2) == 0 { some(1000) } else { none }
      expect_as_quick(
        "{fit} with {count} {listing} servers",
        () => time_replacing(olds, news, (i, j) => {
          if fit.allows(i, j, count) { 1 } else { penalty }
        }),
        () => time_ordinary(olds, news),
      )
    }
  }
}

// Distances with few values, between one of a few hubs and one of many options.
type Ties =
  | constant
  | zones          // The hubs have more of their weight in one zone than the options do.
  | tiers          // A move is within a rack, a zone or a region, or else across.
  | ring_of_zones  // A hub reaches its own zone and the next, and is barred from the rest.
  | window         // A hub suits the options of its own size, and of a few sizes up.
  | scattered      // No two options are alike.

fn Ties.distance(self, hub: Int, option: Int, hubs: Size, edit rng: random.Rng) -> Int? {
  match self {
    :constant => 1
    :zones => Int((hub % 5 < 3) != (option % 2 == 0))
    :tiers => [64, 16, 4].count(size => hub % size != option % size)
    :ring_of_zones => if (option - hub).floor_mod(hubs) <= 1 { 1 } else { none }
    :window => if Fit.a_little_larger.allows(hub, option % hubs, hubs) { 1 } else { 1000 }
    :scattered => rng.below(2)
  }
}

// Tied distances should take no longer than ordinary ones, whichever side has more options.
fn check_ties(edit rng: random.Rng) {
  few = Listing.ascending.points(100, edit rng)
  many = Listing.ascending.points(30_000, edit rng)
  for ties in Ties.all {
    expect_as_quick(
      "{ties} from few options",
      () => time_replacing(few, many, (hub, option) => {
        ties.distance(hub, option, few.size, edit rng)
      }),
      () => time_ordinary(few, many),
    )

    expect_as_quick(
      "{ties} to few options",
      () => time_replacing(many, few, (option, hub) => {
        ties.distance(hub, option, few.size, edit rng)
      }),
      () => time_ordinary(many, few),
    )
  }
}

// Returns two plans. Given one, the compiler could do its work just once for a whole loop of calls,
// which it can't for a server that's handling requests.
fn two_plans(options: Size, edit rng: random.Rng) -> List<Plan<Int>> {
  weights = List.filled_by(3, _ => random_weights(0, options, edit rng))
  [Plan(weights[0], weights[1]), Plan(weights[1], weights[2])]
}

// The calls on a plan whose answers are small. That's all of them but `routes`.
type Call = redraw | redraw_balanced | turnover | expected_moves

// Makes the call for one member at a time, as a caller might when each of them next logs in.
// Returns the moves in all.
fn Call.repeat(self, plans: [Plan<Int>]) -> F64 {
  var rng = random.new(1), moves = 0.0
  for _ in 0..5000 {
    plan = plans[rng.below(2)]
    members = [rng.below(100)]
    moves += match self {
      :redraw => F64(plan.redraw(members, () => rng.next()).moves.size)
      :redraw_balanced => F64(plan.redraw_balanced(members, () => rng.next()).moves.size)
      :turnover => plan.turnover().to_float()
      :expected_moves => plan.expected_moves(members).to_float()
    }
  }

  moves
}

fn Call.time(self, plans: [Plan<Int>]) -> Duration {
  (moves, took) = timed(() => @repeat(plans))
  if moves == 0.0 { panic("somebody moves") }
  took
}

// Once a plan is made, a call shouldn't pay for the options that it doesn't ask about.
fn check_small_calls(edit rng: random.Rng) {
  (small, large) = (two_plans(100, edit rng), two_plans(100_000, edit rng))
  for call in Call.all {
    expect_as_quick("{call} on a large plan", () => call.time(large), () => call.time(small))
  }
}

// Ways for the weights to change, each of which could make exact balancing quadratic.
type Shape =
  | unrelated  // No two chances have a denominator in common.
  | replaced  // Nearly equal options all give way to others, so the routes form one long chain.
  | nudged  // Every weight changes by 1, so the moves in all are very nearly 0.
  | paired  // Two options of related weights lose one member between them, so the moves are whole.
  | late  // Such pairs lose a member and a half, by chances with different denominators.

fn Shape.plan(self, options: Size, edit rng: random.Rng) -> Plan<Int> {
  large = List.filled_by(options, _ => rng.between(1 << 39, 1 << 40))
  half = options / 2
  (before, after) = match self {
    :unrelated => (large, List.filled_by(options, _ => rng.between(1, 1 << 40)))
    :replaced => {
      similar = large.map(weight => (1 << 40) + weight % 1000)
      (similar, List.filled(options, 0) + similar.reversed())
    }
    :nudged => (large, List.filled_by(options, i => large[i] + if i < half { 1 } else { -1 }))
    :paired => {
      light = large[..half]
      kept = List.filled(half, 1) + light.map(weight => 3 * weight - 3)
      (light + light.map(weight => 3 * weight), kept + [light.sum() + 2 * half])
    }
    :late => {
      light = large[..half].map(weight => 2 * weight + 1)
      kept = List.filled(half, 1) + light.map(weight => weight - 2)
      (light + light.map(weight => 2 * weight), kept + [2 * light.sum() + half])
    }
  }

  Plan(numbered(before), numbered(after))
}

// Balances 60,000 members, who are each on an option of their own, in calls of this many.
fn Shape.time(self, options: Size, edit rng: random.Rng) -> Duration {
  plan = @plan(options, edit rng)
  members = List.filled_by(options, i => i)
  time_of(() => {
    for _ in 0..60_000 / options {
      if plan.redraw_balanced(members, () => rng.next()).assignments.size != options {
        return false
      }
    }

    true
  })
}

// A balanced redraw's work should grow with its routes, and not with their square.
fn check_many_routes(edit rng: random.Rng) {
  var other = random.new(rng.below(1000))
  for shape in Shape.all.filter(shape => shape != :late) {  // `check_long_sums` has that one.
    what = "balancing {shape} options"
    expect_as_quick(what, () => shape.time(60_000, edit rng), () => shape.time(600, edit other))
  }
}

fn time_of<E>(check: fn() -> Bool fails E) -> Duration {
  (holds, took) = timed(check)
  if not holds { panic("the timed check holds") }
  took
}

// Whatever the chances of leaving are, adding them up should take no longer than listing them and
// checking that the sum is in lowest terms.
fn check_sums(edit rng: random.Rng) {
  count = 40_000
  members = List.filled_by(count, i => i)
  shapes: List<Shape> = [:unrelated, :replaced, :nudged]
  var plans = shapes.map(shape => ("{shape}", shape.plan(count, edit rng)))
  for listing in Listing.all {
    weights = listing.points(count, edit rng).map(point => point + 1)
    plans.push(
      ("{listing}", Plan(numbered(weights), numbered(weights.map(weight => count + 1 - weight))))
    )
  }

  for (what, plan) in plans {
    answer = plan.expected_moves(members)
    job = "expected moves of {what} weights"
    expect_as_quick(
      job,
      () => time_of(() => plan.expected_moves(members) == answer),
      () => {
        time_of(
          () => plan.routes().size > 0 and answer.numerator.gcd(answer.denominator).to_u64() == 1
        )
      },
    )
  }
}

// Where chances cancel late, a sum grows long on the way to a short answer. That should take no
// longer than a sum of as many unrelated chances, which `check_sums` keeps quick.
fn check_long_sums(edit rng: random.Rng) {
  count = 30_000
  members = List.filled_by(count, i => i)
  unrelated = Shape.unrelated.plan(2 * count, edit rng)  // Half of these options shrink.
  for shape in [Shape.paired, Shape.late] {
    plan = shape.plan(count, edit rng)
    expect_as_quick(
      "expected moves of {shape} weights",
      () => time_sum(plan, count),
      () => time_sum(unrelated, 2 * count),
    )
    expect_as_quick(
      "balancing {shape} options",
      () => time_of(() => {
        plan.redraw_balanced(members, () => rng.next()).assignments.size == count
      }),
      () => time_sum(unrelated, 2 * count),
    )
  }
}

fn time_sum(plan: Plan<Int>, options: Size) -> Duration {
  members = List.filled_by(options, i => i)
  time_of(() => not plan.expected_moves(members).numerator.is_zero())
}

fn main() {
  var rng = random.new(1)
  check_listings(edit rng)
  check_sorted_options(edit rng)
  check_small_calls(edit rng)
  check_many_routes(edit rng)
  check_fits(1000, Listing.all, edit rng)
  check_fits(3000, [:ascending], edit rng)
  check_ties(edit rng)
  check_sums(edit rng)
  check_long_sums(edit rng)
}
