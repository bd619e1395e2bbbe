// Compares plans that have bars with a search through every possibility.

import random
import redraw { NoWayOut, Plan, StuckBits }
import ../test/support/inputs { numbered }
import ./cases { expect_exact, route_lines }

// Six options share eight members, before and after. `distances` has a row for each option.
data Change { before: List<Int>, after: List<Int>, distances: List<Int?> }

fn Change.random(edit rng: random.Rng, open_in_four: Int, lengths: [Int]) -> Change {
  var before = List.filled(6, 0), after = List.filled(6, 0), options = [0, 1, 2, 3, 4, 5]
  rng.shuffle(edit options)
  for _ in 0..8 {
    before[options[rng.below(4)]] += 1
    after[options[5 - rng.below(4)]] += 1
  }

  distances = List.filled_by(36, _ => {
    if rng.below(4) < open_in_four { some(lengths[rng.below(lengths.size)]) } else { none }
  })

  Change { before, after, distances }
}

fn Change.distance(self, from: Int, to: Int) -> Int? { @distances[6 * from + to] }
fn Change.loss(self, option: Int) -> Int { @before[option] - @after[option] }

fn Change.plan(self) -> Plan<Int> {
  Plan.nearby_with_bars(numbered(@before), numbered(@after), (from, to) => @distance(from, to))
}

// Tries every open route for each member who has to leave. Returns none if some can't.
fn Change.least_distance(self) -> i128? {
  from = [0, 1, 2, 3, 4, 5].find_where(option => @loss(option) > 0) else return 0
  var totals = List<i128>()
  for to in 0..6 {
    if @loss(to) >= 0 { continue }
    length = @distance(from, to) else continue
    var rest = copy self
    rest.before[from] -= 1
    rest.before[to] += 1
    if rest.least_distance() is some(total) { totals.push(total + length) }
  }

  totals.min()
}

// Of the groups that nobody can leave, returns the smallest of those that lose the most.
fn Change.shut_in(self) -> List<Int> {
  closed = @groups().filter(group => not @has_open_route(group, outside(group)))
  closed.min_by(group => (-@net_loss(group), group.size)) else []
}

// Of the groups that nobody can enter, returns the smallest of those that gain the most.
fn Change.shut_out(self) -> List<Int> {
  closed = @groups().filter(group => not @has_open_route(outside(group), group))
  closed.min_by(group => (@net_loss(group), group.size)) else []
}

// Returns every group. Each lists the options with an old weight first, as a refusal does.
fn Change.groups(self) -> List<List<Int>> {
  all = [0, 1, 2, 3, 4, 5].sorted_by(option => @before[option] == 0)
  List.filled_by(64, bits => all.filter(option => ((bits >> option) & 1) == 1))
}

fn outside(group: [Int]) -> List<Int> { [0, 1, 2, 3, 4, 5].filter(option => not group.has(option)) }

fn Change.net_loss(self, group: [Int]) -> Int { group.sum(option => @loss(option)) }

fn Change.has_open_route(self, starts: [Int], ends: [Int]) -> Bool {
  starts.any(from => ends.any(to => {
    @loss(from) > 0 and @loss(to) < 0 and @distance(from, to) is not none
  }))
}

test "the plan is the shortest without a barred route, and is refused only if there's none" {
  var rng = random.new(each(0..4)), refused = 0
  lengths = each([0, 1, 2, 3, 4], [Int.min_value(), -1, 0, Int.max_value() - 1, Int.max_value()])
  for round in 0..120 {
    change = Change.random(edit rng, 1 + round % 3, lengths)
    plan = change.plan() catch NoWayOut(refusal) {
      expect change.least_distance() is none
      expect refusal.options == change.shut_in()
      expect refusal.shut_out == change.shut_out()
      refused += 1
      continue
    }

    var total: i128 = 0
    for route in plan.routes() {
      members = (8.0 * route.share.to_float()).to_int() else panic("a share is finite")
      total += i128(members) * (change.distance(route.from, route.to) else panic("it's barred"))
    }

    expect total == change.least_distance()
    expect route_lines(plan) == route_lines(change.plan())
    expect_exact(plan, numbered(change.before), numbered(change.after))
  }

  expect 20 < refused < 100
}

test "whatever the bits are, nobody is moved along a barred route" (seed: Int, mask: u64) {
  var rng = random.new(seed)
  change = Change.random(edit rng, 3, [0, 1, 2, 3])
  plan = change.plan() catch NoWayOut(_) { return }

  // These needn't follow the old weights, and some are on new options already.
  members = List
    .filled_by(30, _ => rng.below(6))
    .filter(option => change.before[option] + change.after[option] > 0)
  result = (if each(false, true) {
    plan.redraw_balanced(members, () => rng.next() & mask)
  } else {
    plan.redraw(members, () => rng.next() & mask)
  }) catch StuckBits(_) {
    return
  }

  for member, to in result.assignments {
    expect to == members[member] or change.distance(members[member], to) is not none
  }
}

test "barred or not, each pair of one that shrank and one that grew is asked about once" (
  seed: Int,
) {
  var rng = random.new(seed), asked = List<(Int, Int)>(), pairs = List<(Int, Int)>()
  change = Change.random(edit rng, each(0..=4), [1])
  _ = Plan.nearby_with_bars(numbered(change.before), numbered(change.after), (from, to) => {
    asked.push((from, to))
    change.distance(from, to)
  }) catch NoWayOut(_) {}

  for from in 0..6 {
    for to in 0..6 {
      if change.loss(from) > 0 and change.loss(to) < 0 { pairs.push((from, to)) }
    }
  }

  expect asked.sorted() == pairs
}
