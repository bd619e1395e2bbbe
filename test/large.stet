// Runs large inputs through the built package, and checks the answers another way.

import big
import random
import redraw { Fraction, NoWayOut, Plan, Weights }
import ./support/checks { Mismatch, within_limit }
import ./support/inputs { random_weights }

// The weights are as large as they can be without their total overflowing.
fn huge_weights(first: Int, count: Size, edit rng: random.Rng) -> Weights<Int> {
  random_weights(first, count, edit rng, most: Int.max_value() / count)
}

fn check_many_members(edit rng: random.Rng) {
  before = huge_weights(0, 100_000, edit rng)
  after = huge_weights(10_000, 100_000, edit rng)
  members = List.filled_by(1_000_000, _ => rng.below(100_000))
  result = Plan(before, after).redraw(members, () => rng.next())

  var expected = 0.0
  for option in members {
    kept = F64(after.weight(option)) / F64(after.total)
      / (F64(before.weight(option)) / F64(before.total))
    expected += max(1.0 - kept, 0.0)
  }

  // The count's standard deviation is at most 500.
  if (F64(result.moves.size) - expected).abs() > 2500.0 {
    fail Mismatch { what: "number of moves" }
  }

  if result.assignments.any(option => option < 10_000) { fail Mismatch { what: "removed options" } }
}

// On a line, with the distance squared, the one cheapest plan is to match the options in order.
fn check_nearby(old_count: Size, new_count: Size, edit rng: random.Rng) {
  before = huge_weights(0, old_count, edit rng)
  after = huge_weights(0, new_count, edit rng)
  nearby = Plan.nearby(before, after, (from, to) => (from - to) * (from - to))
  if nearby.routes() != Plan(before, after).routes() { fail Mismatch { what: "nearby routes" } }
}

// Each source has one target that's nearer by 1 than all the rest, so it has to send everyone
// there.
fn check_close_distances(count: Size, far: Int, edit rng: random.Rng) {
  var nearest = List.filled_by(count, i => count + i)
  rng.shuffle(edit nearest)
  before = huge_weights(0, count, edit rng)
  after = Weights<Int>.new(List.filled_by(count, i => (nearest[i], Int(before.weight(i)))).sorted())
  plan = Plan.nearby(before, after, (from, to) => if to == nearest[from] { far - 1 } else { far })
  if plan.routes().any(route => route.to != nearest[route.from]) {
    fail Mismatch { what: "routes among close distances" }
  }
}

// A thousand equal options give way to a thousand others. `distance` numbers each side from 0.
fn replace_a_thousand(distance: fn(Int, Int) -> Int?) -> Plan<Int> {
  before = Weights<Int>.new(List.filled_by(1000, i => (i, 1)))
  after = Weights<Int>.new(List.filled_by(1000, j => (1000 + j, 1)))
  Plan.nearby_with_bars(before, after, (from, to) => distance(from, to - 1000))
}

fn by_last_digit(i: Int, j: Int) -> Int? {
  if j % 10 == (i + 1) % 10 { (i - j).pow(2) } else { none }
}

fn check_mostly_barred() {
  plan = within_limit("a mostly barred plan", 10s, () => replace_a_thousand(by_last_digit))
  wanted = List.filled_by(1000, i => (i, if i % 10 == 9 { i - 9 } else { i + 1 }, Fraction(1, 1)))
  if plan.routes().map(route => (route.from, route.to - 1000, route.chance)) != wanted {
    fail Mismatch { what: "routes between last digits" }
  }
}

// Closing the way to new 0 leaves the hundred old options that end in 9 with 99 places to go.
fn check_refusal() {
  _ = replace_a_thousand((i, j) => if j == 0 {
    none
  } else {
    by_last_digit(i, j)
  }) catch NoWayOut(e) {
    wanted = List.filled_by(100, i => 10 * i + 9) + List.filled_by(99, j => 1010 + 10 * j)
    if e.options != wanted { fail Mismatch { what: "options that are shut in" } }
    if e.shut_out != [1000] { fail Mismatch { what: "options that are shut out" } }
    return
  }

  fail Mismatch { what: "a plan that fills a closed option" }
}

// Crossing one bar, from the last option to the first, would save the most that there is 999 times.
fn check_long_chain() {
  plan = replace_a_thousand((i, j) => {
    if j == i { Int.max_value() } else if j == i + 1 { Int.min_value() } else { none }
  })

  if plan.routes().any(route => route.to != 1000 + route.from) {
    fail Mismatch { what: "routes along a chain" }
  }
}

// The weights 1 to a million are reversed, with one member on each option.
fn check_expected_moves() {
  count = 1_000_000
  before = Weights<Int>.new(List.filled_by(count, i => (i, i + 1)))
  plan = Plan(before, Weights<Int>.new(List.filled_by(count, i => (i, count - i))))
  members = List.filled_by(count, i => i)
  expected = within_limit("expected moves", 20s, () => plan.expected_moves(members))

  // A float shows only the first digits, so the sum is also worked out modulo a large prime.
  prime: i128 = (1 << 61) - 1
  var top: i128 = 0, bottom: i128 = 1
  for weight in 500_001..=count {
    (top, bottom) =
      ((top * weight + (2 * weight - count - 1) * bottom) % prime, bottom * weight % prime)
  }

  (numerator, denominator) = (expected.numerator, expected.denominator)
  if expected.to_float() != 306852.6262931241
      or modulo(numerator, prime) * bottom % prime != top * modulo(denominator, prime) % prime
      or numerator.gcd(denominator).to_u64() != 1 {
    fail Mismatch { what: "expected moves" }
  }
}

fn modulo(number: big.Nat, modulus: i128) -> i128 {
  var rest: i128 = 0
  for _, limb in reverse number.limbs { rest = ((rest << 64) + limb) % modulus }
  rest
}

fn main() {
  var rng = random.new(1)
  check_many_members(edit rng)
  for (old_count, new_count) in [(1000, 1000), (5, 20_000), (20_000, 5)] {
    check_nearby(old_count, new_count, edit rng)
  }

  for far in [Int.min_value() + 1, 1, Int.max_value()] {
    check_close_distances(1000, far, edit rng)
  }

  check_mostly_barred()
  check_refusal()
  check_long_chain()
  check_expected_moves()
}
