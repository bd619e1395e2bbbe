// Runs large nearby plans that are full of ties through the built package, within time limits.

import random
import redraw { Fraction, Plan, Weights }
import ./support/checks { Mismatch, within_limit }

type Listing = ascending | descending | shuffled

// Gives a weight of 1 to each of the options from `first` on.
fn Listing.weights(self, first: Int, count: Size, edit rng: random.Rng) -> Weights<Int> {
  var pairs = List.filled_by(count, i => (first + i, 1))
  match self {
    :ascending => {}
    :descending => pairs.reverse()
    :shuffled => rng.shuffle(edit pairs)
  }

  Weights<Int>.new(pairs)
}

// Each old server gives way to as many new ones of its own size. A move to a smaller one costs
// `penalty`, so the one shortest plan has everybody keep their size.
fn check_sizes(old_count: Size, new_count: Size, penalty: Int?, edit rng: random.Rng) {
  per_size = new_count / old_count
  for old_listing in Listing.all {
    for new_listing in Listing.all {
      before = old_listing.weights(0, old_count, edit rng)
      after = new_listing.weights(old_count, new_count, edit rng)
      what = "{old_count} {old_listing} servers to {new_count} {new_listing}"
      routes = within_limit(what, 10s, () => Plan.nearby_with_bars(before, after, (from, to) => {
        if to - old_count < per_size * from { penalty } else { 1 }
      })).routes()

      keeps_size = routes.all(route => {
        (route.to - old_count) / per_size == route.from and route.chance == Fraction(1, per_size)
      })

      if routes.size != new_count or not keeps_size { fail Mismatch { what } }
    }
  }
}

// The last 100 of many equal options are removed, or added. A move costs 1, or 0 within a zone.
fn check_zones(count: Size, limit: Duration, edit rng: random.Rng) {
  few = Listing.ascending.weights(0, count, edit rng)
  many = Listing.ascending.weights(0, count + 100, edit rng)
  for is_removal in [true, false] {
    for has_zones in [true, false] {
      what = "{count} options, removal {is_removal}, zones {has_zones}"
      distance_within = if has_zones { 0 } else { 1 }
      (before, after) = if is_removal { (many, few) } else { (few, many) }
      plan = within_limit(what, limit, () => Plan.nearby(before, after, (from, to) => {
        if from % 2 == to % 2 { distance_within } else { 1 }
      }))

      crosses = has_zones and plan.routes().any(route => route.from % 2 != route.to % 2)
      if crosses or plan.turnover() != Fraction(100, count + 100) { fail Mismatch { what } }
    }
  }
}

fn main() {
  var rng = random.new(1)
  check_sizes(3000, 3000, 1000, edit rng)
  check_sizes(3000, 3000, none, edit rng)
  check_sizes(100, 100_000, none, edit rng)
  check_zones(100_000, 10s, edit rng)
  check_zones(1_000_000, 1m, edit rng)
}
