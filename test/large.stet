// Runs large inputs through the built package, and checks the answers another way.

import random
import redraw { Plan, Weights }

data Mismatch { what: Text }

fn random_weights(first: Int, count: Size, edit rng: random.Rng) -> Weights<Int> {
  most = Int.max_value() / count
  Weights<Int>.new(List.filled_by(count, i => (first + i, rng.between(1, most))))
}

fn check_many_members(edit rng: random.Rng) {
  before = random_weights(0, 100_000, edit rng)
  after = random_weights(10_000, 100_000, edit rng)
  members = List.filled_by(1_000_000, _ => rng.below(100_000))
  result = Plan(before, after).redraw(members, () => rng.next())

  var expected = 0.0
  for option in members {
    kept = F64(after.weight(option)) / F64(after.total)
      / (F64(before.weight(option)) / F64(before.total))
    expected += max(1.0 - kept, 0.0)
  }

  // The count's standard deviation is at most 500.
  if (F64(result.moves.size) - expected).abs() > 2500.0 {
    fail Mismatch { what: "number of moves" }
  }

  if result.assignments.any(option => option < 10_000) { fail Mismatch { what: "removed options" } }
}

// On a line, with the distance squared, the one cheapest plan is to match the options in order.
fn check_nearby(old_count: Size, new_count: Size, edit rng: random.Rng) {
  before = random_weights(0, old_count, edit rng)
  after = random_weights(0, new_count, edit rng)
  nearby = Plan.nearby(before, after, (from, to) => (from - to) * (from - to))
  if nearby.routes() != Plan(before, after).routes() { fail Mismatch { what: "nearby routes" } }
}

// Each source has one target that's nearer by 1 than all the rest, so it has to send everyone
// there.
fn check_close_distances(count: Size, far: Int, edit rng: random.Rng) {
  var nearest = List.filled_by(count, i => count + i)
  rng.shuffle(edit nearest)
  before = random_weights(0, count, edit rng)
  after = Weights<Int>.new(List.filled_by(count, i => (nearest[i], Int(before.weight(i)))).sorted())
  plan = Plan.nearby(before, after, (from, to) => if to == nearest[from] { far - 1 } else { far })
  if plan.routes().any(route => route.to != nearest[route.from]) {
    fail Mismatch { what: "routes among close distances" }
  }
}

fn main() {
  var rng = random.new(1)
  check_many_members(edit rng)
  for (old_count, new_count) in [(1000, 1000), (5, 20_000), (20_000, 5)] {
    check_nearby(old_count, new_count, edit rng)
  }

  for far in [Int.min_value() + 1, 1, Int.max_value()] {
    check_close_distances(1000, far, edit rng)
  }
}
