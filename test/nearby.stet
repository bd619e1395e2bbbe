// Runs large nearby plans that are full of ties through the built package, within time limits.

import random
import redraw { Fraction, Plan }
import ./support/checks { Mismatch, within_limit }
import ./support/inputs { Listing, equal_weights, numbered }

// Each old server gives way to as many new ones of its own size. A move to a smaller one costs
// `penalty`, so the one shortest plan has everybody keep their size.
fn check_sizes(old_count: Size, new_count: Size, penalty: Int?, edit rng: random.Rng) {
  listings: List<Listing> = [:ascending, :descending, :shuffled]
  per_size = new_count / old_count
  for old_listing in listings {
    for new_listing in listings {
      before = equal_weights(0, old_listing.points(old_count, edit rng))
      after = equal_weights(old_count, new_listing.points(new_count, edit rng))
      what = "{old_count} {old_listing} servers to {new_count} {new_listing}"
      routes = within_limit(what, 10s, () => Plan.nearby_with_bars(before, after, (from, to) => {
        if to - old_count < per_size * from { penalty } else { 1 }
      })).routes()

      keeps_size = routes.all(route => {
        (route.to - old_count) / per_size == route.from and route.chance == Fraction(1, per_size)
      })

      if routes.size != new_count or not keeps_size { fail Mismatch { what } }
    }
  }
}

// The last 100 of many equal options are removed, or added. A move costs 1, or 0 within a zone.
fn check_zones(count: Size, limit: Duration) {
  (few, many) = (numbered(List.filled(count, 1)), numbered(List.filled(count + 100, 1)))
  for is_removal in [true, false] {
    for has_zones in [true, false] {
      what = "{count} options, removal {is_removal}, zones {has_zones}"
      distance_within = if has_zones { 0 } else { 1 }
      (before, after) = if is_removal { (many, few) } else { (few, many) }
      plan = within_limit(what, limit, () => Plan.nearby(before, after, (from, to) => {
        if from % 2 == to % 2 { distance_within } else { 1 }
      }))

      crosses = has_zones and plan.routes().any(route => route.from % 2 != route.to % 2)
      if crosses or plan.turnover() != Fraction(100, count + 100) { fail Mismatch { what } }
    }
  }
}

fn main() {
  var rng = random.new(1)
  check_sizes(3000, 3000, 1000, edit rng)
  check_sizes(3000, 3000, none, edit rng)
  check_sizes(100, 100_000, none, edit rng)
  check_zones(100_000, 10s)
  check_zones(1_000_000, 1m)
}
