import codec
import random
import redraw { Plan, Weights }
import sha256
import ../test/support/inputs { numbered }
import ./cases { Draft, expect_exact, route_lines, weights_of }

fn apart(from: Int, to: Int) -> Int { (from - to).abs() }

test "members who have to move go to a nearby option" {
  before = Weights<Int>.new([(10, 1), (20, 1)])
  after = Weights<Int>.new([(21, 1), (11, 1)])
  expect route_lines(Plan(before, after)) == ["10>21 1/2 1", "20>11 1/2 1"]
  expect route_lines(Plan.nearby(before, after, apart)) == ["10>11 1/2 1", "20>21 1/2 1"]
}

test "a level option isn't used as a stepping stone, even if that's shorter" {
  plan = Plan.nearby(numbered([1, 1, 0]), numbered([0, 1, 1]), (from, to) => (from - to).pow(2))
  expect route_lines(plan) == ["0>2 1/2 1"]
}

test "any distances keep the odds exact" (first: Draft, second: Draft, distances: [Int; 36]) {
  (before, after) = (weights_of(first), weights_of(second))
  expect_exact(Plan.nearby(before, after, (from, to) => distances[6 * from + to]), before, after)
}

type Four = Int where 0 <= it <= 3

// Tries every way to pair the members who leave with the places that open up.
fn least_distance(leavers: [Int], places: [Int], distances: [i8]) -> Int {
  leaver = leavers.first() else return 0
  var least = Int.max_value()
  for at, place in places {
    rest = least_distance(leavers[1..], places[..at] + places[at + 1..], distances)
    least = min(least, distances[4 * leaver + place] + rest)
  }

  least
}

test "no pairing is shorter" (leavers: [Four; 5], places: [Four; 5], distances: [i8; 16]) {
  // Options 0 to 3 are removed, and 4 to 7 are added.
  before = numbered(List.filled_by(4, option => leavers.count(each => each == option)))
  after = numbered(List.filled_by(8, option => places.count(each => each + 4 == option)))
  plan = Plan.nearby(before, after, (from, to) => distances[4 * from + to - 4])

  var total = 0
  for route in plan.routes() {
    members = (5.0 * route.share.to_float()).round().to_int() else panic("a share is finite")
    total += members * distances[4 * route.from + route.to - 4]
  }

  expect total
    == least_distance(leavers.map(each => Int(each)), places.map(each => Int(each)), distances)
}

test "a difference of 1 decides the plan, however large the distances are" {
  sign = each(1, -1)
  far = sign * (Int.max_value() >> each(0..62))
  (before, after) = (numbered([1, 1]), numbered([0, 0, 1, 1]))
  near = each(2, 3)
  plan =
    Plan.nearby(before, after, (from, to) => if (from, to) == (0, near) { far - 1 } else { far })
  expect route_lines(plan) == ["0>{near} 1/2 1", "1>{5 - near} 1/2 1"]
}

// On a line, with the distance squared, the one shortest plan matches the options in order.
test "a nearby plan doesn't depend on how the options are listed" (seed: Int) {
  var rng = random.new(seed)
  most = Int.max_value() >> rng.between(6, 60)
  var sources = List.filled_by(rng.between(1, 30), i => (2 * i, rng.between(1, most)))
  var targets = List.filled_by(rng.between(1, 30), i => (2 * i + 1, rng.between(1, most)))
  in_order = Plan(Weights<Int>.new(sources), Weights<Int>.new(targets))

  rng.shuffle(edit sources)
  rng.shuffle(edit targets)
  scale = 1 << rng.below(50)
  plan = Plan.nearby(
    Weights<Int>.new(sources),
    Weights<Int>.new(targets),
    (from, to) => scale * (from - to).pow(2),
  )
  expect route_lines(plan).sorted() == route_lines(in_order).sorted()
}

test "a distance is asked for once, and only from a shrinking option to a growing one" {
  var asked = List<(Int, Int)>()
  _ = Plan.nearby(numbered([2, 1, 1, 0, 0]), numbered([0, 0, 1, 1, 2]), (from, to) => {
    asked.push((from, to))
    1
  })

  expect asked.sorted() == [(0, 3), (0, 4), (1, 3), (1, 4)]
}

data NoRoad {}

test "the distance's own failure reaches the caller" {
  expect Plan.nearby(numbered([1, 0]), numbered([0, 1]), (_, _) => fail NoRoad {}) fails NoRoad {}
}

// Many plans tie here, so this notices any change in which of them the solver picks.
fn tied_plans<E>(plan_for: fn(Weights<Int>, Weights<Int>, [Int]) -> Plan<Int> fails E) -> Text {
  var rng = random.new(7), lines = List<Text>()
  for round in 0..300 {
    before = numbered(List.filled_by(rng.between(1, 30), _ => rng.between(1, 3)))
    after = numbered(List.filled_by(rng.between(1, 30), _ => rng.between(1, 3)))
    choices = if round % 2 == 0 { [0, 1, 2] } else { [Int.min_value(), 0, Int.max_value()] }
    distances = List.filled_by(900, _ => choices[rng.below(3)])
    lines.append(route_lines(plan_for(before, after, distances)))
  }

  codec.hex(sha256.sha256(lines.join("\n")))[..16]
}

fn tied_nearby_plans() -> Text {
  tied_plans((before, after, distances) => {
    Plan.nearby(before, after, (from, to) => distances[30 * from + to])
  })
}

// The digest holds every run and every machine to one answer. A change to the solver may change it.
test "ties are settled in the same way every time" {
  expect tied_nearby_plans() == "bac696b249349538"
}

test "with nothing barred, ties are settled in the same way" {
  expect tied_plans((before, after, distances) => {
    Plan.nearby_with_bars(before, after, (from, to) => distances[30 * from + to])
  }) == tied_nearby_plans()
}
