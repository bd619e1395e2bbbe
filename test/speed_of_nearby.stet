// Checks that neither the order of the options nor tied distances stall a nearby plan, in the built
// package.

import random
import redraw { Plan, Route, Weights }
import ./support/checks { expect_as_quick, timed }
import ./support/inputs { Listing, equal_weights }

// Two hubs, one at each end of a line of equal options, either take over from those or give way to
// them. A move costs its length to some power.
data Change { count: Size, near_weight: Int, far_weight: Int, hubs_close: Bool, power: Size }

fn Change.time(self, points: [Int]) -> Duration {
  hubs = Weights<Int>.new([(-1, @near_weight), (@count, @far_weight)])
  line = equal_weights(0, points)
  (before, after) = if @hubs_close { (hubs, line) } else { (line, hubs) }
  (plan, took) =
    timed(() => Plan.nearby(before, after, (from, to) => (from - to).abs().pow(@power)))
  routes = plan.routes()
  if routes.size < @count { panic("every point has a route") }
  if not routes.all(route => @is_shortest(route)) { panic("each hub gets its own end of the line") }
  took
}

// The one shortest plan cuts the line in proportion to the hubs' weights, maybe through a point.
fn Change.is_shortest(self, route: Route<Int>) -> Bool {
  (hub, point) = if @hubs_close { (route.from, route.to) } else { (route.to, route.from) }
  (cut, total) = (@near_weight * @count, @near_weight + @far_weight)
  if hub == -1 { point * total < cut } else { (point + 1) * total > cut }
}

// The order of the options says nothing about the problem, so it shouldn't decide the time.
fn Change.check_listings(self, edit rng: random.Rng) {
  shuffled = Listing.shuffled.points(@count, edit rng)
  for listing in Listing.all {
    points = listing.points(@count, edit rng)
    expect_as_quick("{listing} options, {self}", () => @time(points), () => @time(shuffled))
  }
}

fn check_lines(edit rng: random.Rng) {
  for hubs_close in [false, true] {
    for power in 1..=2 {
      (near_weight, far_weight) = (rng.between(1, 9), rng.between(20, 90))
      Change { count: 40_000, near_weight, far_weight, hubs_close, power }.check_listings(edit rng)
    }
  }

  largest = Change { count: 100_000, near_weight: 1, far_weight: 3, hubs_close: false, power: 1 }
  largest.check_listings(edit rng)
}

// Equal options all give way to others. Each list has the numbers from 0 in some order, and
// `distance` takes one from each.
fn time_replacing(olds: [Int], news: [Int], distance: fn(Int, Int) -> Int?) -> Duration {
  (before, after) = (equal_weights(0, olds), equal_weights(olds.size, news))
  (plan, took) =
    timed(() => Plan.nearby_with_bars(before, after, (from, to) => distance(from, to - olds.size)))
  if plan.turnover().to_float() != 1.0 { panic("everybody moves") }
  took
}

// The same with random distances, which are the ordinary kind that the README gives times for.
fn time_ordinary(olds: [Int], news: [Int]) -> Duration {
  var rng = random.new(1)
  time_replacing(olds, news, (_, _) => rng.below(10_000))
}

// Rules for which sizes of server may replace which. Each allows a server of the same size, and
// any other choice pushes a long line of servers out of their places.
type Fit = at_least | at_most | a_little_larger | same_or_next

fn Fit.allows(self, size: Int, new_size: Int, sizes: Size) -> Bool {
  match self {
    :at_least => new_size >= size
    :at_most => new_size <= size
    :a_little_larger => size <= new_size <= size + sizes / 10
    :same_or_next => size <= new_size <= size + 1
  }
}

// However the servers are listed, a rule on sizes should take no longer than ordinary distances.
fn check_fits(count: Size, listings: [Listing], edit rng: random.Rng) {
  for fit in Fit.all {
    for listing in listings {
      olds = listing.points(count, edit rng)
      news = Listing.all[rng.below(Listing.all.size)].points(count, edit rng)
      penalty = if rng.below(2) == 0 { some(1000) } else { none }
      expect_as_quick(
        "{fit} with {count} {listing} servers",
        () => time_replacing(olds, news, (i, j) => {
          if fit.allows(i, j, count) { 1 } else { penalty }
        }),
        () => time_ordinary(olds, news),
      )
    }
  }
}

// Distances with few values, between one of a few hubs and one of many options.
type Ties =
  | constant
  | zones          // The hubs have more of their weight in one zone than the options do.
  | tiers          // A move is within a rack, a zone or a region, or else across.
  | ring_of_zones  // A hub reaches its own zone and the next, and is barred from the rest.
  | window         // A hub suits the options of its own size, and of a few sizes up.
  | scattered      // No two options are alike.

fn Ties.distance(self, hub: Int, option: Int, hubs: Size, edit rng: random.Rng) -> Int? {
  match self {
    :constant => 1
    :zones => Int((hub % 5 < 3) != (option % 2 == 0))
    :tiers => [64, 16, 4].count(size => hub % size != option % size)
    :ring_of_zones => if (option - hub).floor_mod(hubs) <= 1 { 1 } else { none }
    :window => if Fit.a_little_larger.allows(hub, option % hubs, hubs) { 1 } else { 1000 }
    :scattered => rng.below(2)
  }
}

// Tied distances should take no longer than ordinary ones, whichever side has more options.
fn check_ties(edit rng: random.Rng) {
  few = Listing.ascending.points(100, edit rng)
  many = Listing.ascending.points(30_000, edit rng)
  for ties in Ties.all {
    expect_as_quick(
      "{ties} from few options",
      () => time_replacing(few, many, (hub, option) => {
        ties.distance(hub, option, few.size, edit rng)
      }),
      () => time_ordinary(few, many),
    )

    expect_as_quick(
      "{ties} to few options",
      () => time_replacing(many, few, (option, hub) => {
        ties.distance(hub, option, few.size, edit rng)
      }),
      () => time_ordinary(many, few),
    )
  }
}

fn main() {
  var rng = random.new(1)
  check_lines(edit rng)
  check_fits(1000, Listing.all, edit rng)
  check_fits(3000, [:ascending], edit rng)
  check_ties(edit rng)
}
