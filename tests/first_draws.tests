import random
import redraw { StuckBits, Weights }
import ../helpers { OutOfBits, Script }
import ../test/support/inputs { numbered }
import ./cases { Draft, is_near, weights_of }

type Members = Int where 0 <= it <= 20

// The first word is the ticket that settles the counts, and the rest only shuffle.
test "over all the tickets, each head count is its share, and is never off by one" (
  draft: Draft,
  members: Members,
) {
  weights = weights_of(draft)
  var totals = List.filled(6, 0)
  for ticket in 0..weights.total {
    assignments = weights.draw_balanced(members, () => u64(ticket))
    expect assignments.size == members
    for option, edit total in totals {
      count = assignments.count(each => each == option)
      expect (count * weights.total - members * weights.weight(option)).abs() < weights.total
      total += count
    }
  }

  expect totals == List.filled_by(6, option => members * weights.weight(option))
}

test "ten members on three equal options give four to any one of them" {
  weights = Weights<Text>.new([("a", 1), ("b", 1), ("c", 1), ("d", 0)])
  var rng = random.new(1), fours = [0; 3], on_a = [0; 10]
  for _ in 0..3000 {
    assignments = weights.draw_balanced(10, () => rng.next())
    counts = ["a", "b", "c"].map(option => assignments.count(each => each == option))
    expect counts.sorted() == [3, 3, 4] and assignments.size == 10
    for at, count in counts { fours[at] += count - 3 }
    for member, option in assignments {
      if option == "a" { on_a[member] += 1 }
    }
  }

  expect fours.all(hits => is_near(hits, 3000, 3)) and on_a.all(hits => is_near(hits, 3000, 3))
}

test "every order of a first draw is equally likely" {
  var rng = random.new(1), orders = Map<List<Int>, Int>()
  for _ in 0..6000 {
    orders.increment(numbered([2, 1, 1]).draw_balanced(4, () => rng.next()))
  }

  expect orders.size == 12 and orders.all((_, hits) => is_near(hits, 6000, 12))
}

test "a first draw rounds the largest weights at exactly the right ticket" {
  // The first option's share of 1,000 members is 1,000 / total, so it takes the last 1,000 tickets.
  total = Int.max_value()
  (ticket, count) = each((0, 0), (total - 1001, 0), (total - 1000, 1), (total - 1, 1))
  assignments = numbered([1, total - 1]).draw_balanced(1000, () => u64(ticket))
  expect assignments.size == 1000 and assignments.count(option => option == 0) == count
}

test "a first draw with no members, or one option, takes no bits" {
  var empty = Script { words: [] }
  expect numbered([1, 2]).draw_balanced(0, () => empty.next()).is_empty()
  expect numbered([0, 7, 0]).draw_balanced(3, () => empty.next()) == [1, 1, 1]
}

test "bits that run out or get stuck fail a first draw" {
  var script = Script { words: List.filled(each(0..4), u64(0)) }
  expect numbered([1, 2]).draw_balanced(4, () => script.next()) fails OutOfBits {}
  expect numbered([1, 2]).draw_balanced(4, () => 0xffff_ffff_ffff_ffff) fails StuckBits {}
}
