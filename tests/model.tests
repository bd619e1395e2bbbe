// Compares redraws with a plain version, on weights of every size. It shares no code with the
// package.

import random
import redraw { Fraction, Plan }
import ../helpers { Script }
import ../test/support/inputs { numbered }

const two_to_64: i128 = 0x1_0000_0000_0000_0000

// Returns how many tickets go from each option to each. All of the old weights have to be positive,
// which makes an option's number its place in the order.
fn plain_plan(before: [Int], after: [Int]) -> List<List<i128>> {
  var unsent = before.map(weight => i128(weight) * after.sum())
  var unmet = after.map(weight => i128(weight) * before.sum())
  var tickets = List.filled(before.size, List.filled(before.size, i128(0)))
  pairs = List.filled_by(before.size, i => (i, i))
    + List.filled_by(before.size * before.size, i => (i / before.size, i % before.size))

  for (from, to) in pairs {
    amount = min(unsent[from], unmet[to])
    tickets[from][to] += amount
    unsent[from] -= amount
    unmet[to] -= amount
  }

  tickets
}

// The tickets that stay come first, and then the others by their destination.
fn destinations(from: Int, tickets: [i128]) -> List<Int> {
  ([from] + List.filled_by(tickets.size, to => to).filter(to => to != from)).filter(
    to => tickets[to] > 0
  )
}

fn plain_destination(from: Int, tickets: [i128], edit rng: random.Rng) -> Int {
  choices = destinations(from, tickets)
  if choices.size == 1 { return choices[0] }

  count = tickets.sum()
  span = if count > two_to_64 { two_to_64 * (two_to_64 / 4) } else { two_to_64 }
  var value = span
  while value >= span - span % count {
    value = i128(rng.next())
    if count > two_to_64 { value += i128(rng.next() / 4) * two_to_64 }
  }

  var ticket = value % count
  for to in choices {
    if ticket < tickets[to] { return to }
    ticket -= tickets[to]
  }

  panic("every ticket has a destination")
}

// Returns old and new weights of up to this many bits, for six options of which one is removed.
fn random_weights(bits: Int, edit rng: random.Rng) -> (List<Int>, List<Int>) {
  before = List.filled_by(6, _ => rng.between(1, 1 << bits))
  var after = List.filled_by(6, _ => rng.between(1, 1 << bits))
  after[rng.below(6)] = 0
  (before, after)
}

test "a redraw uses the same bits as the plain version, with the same result" (seed: Int) {
  var rng = random.new(seed)
  for bits in 1..=60 {
    (before, after) = random_weights(bits, edit rng)
    tickets = plain_plan(before, after)
    members = List.filled_by(12, _ => rng.below(6))
    var twin = copy rng
    expect Plan(numbered(before), numbered(after)).redraw(members, () => rng.next()).assignments
      == members.map(from => plain_destination(from, tickets[from], edit twin))
    expect rng.next() == twin.next()
  }
}

// Redraws one member with the bits that spell a ticket, in a lottery of this many.
fn destination_of(plan: Plan<Int>, from: Int, ticket: i128, count: i128) -> Int {
  var script = Script { words: [u64(ticket % two_to_64)] }
  if count > two_to_64 { script.words.push(u64(ticket / two_to_64 * 4)) }
  plan.redraw([from], () => script.next()).assignments[0]
}

// Random bits would almost never show that a large lottery is off by one ticket.
test "each destination has exactly its tickets, from the first to the last" {
  bits = each(1..=60)
  var rng = random.new(bits)
  (before, after) = random_weights(bits, edit rng)
  plan = Plan(numbered(before), numbered(after))
  for from, tickets in plain_plan(before, after) {
    var start: i128 = 0
    for to in destinations(from, tickets) {
      expect destination_of(plan, from, start, tickets.sum()) == to
      start += tickets[to]
      expect destination_of(plan, from, start - 1, tickets.sum()) == to
    }
  }
}

test "the reported fractions are the plain version's" {
  bits = each(1..=60)
  var rng = random.new(bits)
  (before, after) = random_weights(bits, edit rng)
  plan = Plan(numbered(before), numbered(after))
  all_tickets = i128(before.sum()) * after.sum()

  var routes = List<(Int, Int, Fraction, Fraction)>(), moving: i128 = 0, moves = Fraction(0, 1)
  for from, tickets in plain_plan(before, after) {
    for to in destinations(from, tickets).filter(to => to != from) {
      chance = Fraction(tickets[to], tickets.sum())
      routes.push((from, to, Fraction(tickets[to], all_tickets), chance))
      moving += tickets[to]
      moves = moves.plus(chance).plus(chance)
    }
  }

  members = List.filled_by(12, member => member % 6)
  expect plan.routes().map(route => (route.from, route.to, route.share, route.chance)) == routes
  expect plan.redraw(members, () => rng.next()).turnover == Fraction(moving, all_tickets)
  expect plan.expected_moves(members) == moves
}
