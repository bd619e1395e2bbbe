import random
import redraw { Fraction, Move, Plan, StuckBits, UnknownOption, Weights }
import ../helpers { OutOfBits, Script }
import ../test/support/inputs { numbered }
import ./cases { is_near, lettered }

// Redraws many times, and expects just these results, each with a chance of 1 in its number.
fn expect_odds(plan: Plan<Text>, members: Str, odds: [(Str, Int)]) {
  assignments: List<Text> = members.chars.map(letter => "{letter}")
  var rng = random.new(1), seen = Map<Text, Int>()
  for _ in 0..4000 {
    seen.increment(plan.redraw_balanced(assignments, () => rng.next()).assignments.join(""))
  }

  expect seen.size == odds.size
  for (result, one_in) in odds { expect is_near(seen.get(result) else 0, 4000, one_in) }
}

test "going from twelve servers to sixteen takes 60 moves, and leaves 15 on each" (seed: Int) {
  plan = Plan(numbered(List.filled(12, 1)), numbered(List.filled(16, 1)))
  var rng = random.new(seed)
  for mask in [u64(0), 1, 0xffff_ffff_ffff_ffff] {
    result = plan.redraw_balanced(List.filled_by(240, i => i % 12), () => rng.next() & mask)
    expect result.moves.size == 60 and result.turnover == Fraction(1, 4)
    for server in 0..16 { expect result.assignments.count(to => to == server) == 15 }
  }
}

test "at most one of three members moves to a fourth option" {
  plan = Plan(lettered("abc"), lettered("abcd"))
  expect_odds(plan, "abc", [("abc", 4), ("dbc", 4), ("adc", 4), ("abd", 4)])
}

test "when one move is expected, there's exactly one" {
  expect_odds(Plan(lettered("ab"), lettered("abcd")), "ab", [("cb", 2), ("ad", 2)])
}

test "each pair of four members is equally likely to move" {
  pairs = [("aabb", 6), ("abab", 6), ("abba", 6), ("baab", 6), ("baba", 6), ("bbaa", 6)]
  expect_odds(Plan(lettered("a"), lettered("ab")), "aaaa", pairs)
}

test "an option that three routes of a nearby plan lead to gets one or two members" {
  plan = Plan.nearby(lettered("abc"), lettered("hhhxyz"), (from, to) => {
    if to == "h" { 1 } else if "{from}{to}" is "ax" | "by" | "cz" { 0 } else { 9 }
  })

  var rng = random.new(1), on_h = [0; 3]
  for _ in 0..4000 {
    assignments = plan.redraw_balanced(["a", "b", "c"], () => rng.next()).assignments
    expect 1 <= assignments.count(to => to == "h") <= 2
    for member, nearest in ["x", "y", "z"] {
      if assignments[member] == "h" {
        on_h[member] += 1
      } else {
        expect assignments[member] == nearest
      }
    }
  }

  expect on_h.all(hits => is_near(hits, 4000, 2))
}

test "lopsided assignments aren't repaired" (seed: Int) {
  members: List<Text> = List.filled_by(9, member => if member < 8 { "a" } else { "c" })
  var rng = random.new(seed)
  result = Plan(lettered("ab"), lettered("abcc")).redraw_balanced(members, () => rng.next())
  expect result.assignments.sorted().join("") == "aaaaccccc"
  expect result.moves.size == 4 and result.moves.all(move => move.from == "a" and move.to == "c")

  var empty = Script { words: [] }
  level = Plan(lettered("ab"), lettered("aaabbb"))
  expect level.redraw_balanced(members, () => empty.next()) fails UnknownOption { member: 8 }
  unmoved = level.redraw_balanced(members[..8], () => empty.next())
  expect unmoved.assignments == members[..8] and unmoved.moves.is_empty()
}

test "no bits are taken if nobody's next option is in doubt" {
  // Option 0 is in doubt, but has no members. Option 1 is removed, 2 grows and 3 is new.
  plan = Plan(numbered([4, 1, 1]), numbered([2, 0, 2, 2]))
  var empty = Script { words: [] }
  result = plan.redraw_balanced([2, 1, 3], () => empty.next())
  expect result.assignments == [2, 3, 3]
  expect result.moves == [Move<Int> { member: 1, from: 1, to: 3 }]

  nobody = plan.redraw_balanced([], () => empty.next())
  expect nobody.assignments.is_empty() and nobody.moves.is_empty()
  expect nobody.turnover == Fraction(1, 2)
}

test "the first unknown option is refused before any bits are taken" {
  var empty = Script { words: [] }
  plan = Plan(numbered([1, 0]), numbered([1, 0, 1]))
  expect plan.redraw_balanced([0, 0, each(1, 9), 7], () => empty.next()) fails UnknownOption {
    member: 2,
  }
}

test "bits that run out at any point, or get stuck, fail a balanced redraw" {
  plan = Plan(numbered([1]), numbered([1, 2]))
  members = List.filled(each(1..=4), 0)
  var plenty = Script { words: List.filled(100, u64(0)) }
  _ = plan.redraw_balanced(members, () => plenty.next())
  for count in 0..plenty.used {
    var script = Script { words: plenty.words[..count] }
    expect plan.redraw_balanced(members, () => script.next()) fails OutOfBits {}
  }

  expect plan.redraw_balanced(members, () => 0xffff_ffff_ffff_ffff) fails StuckBits {}
}

test "the same plan, assignments and bits give the same result" (seed: Int) {
  plan = Plan(numbered([5, 3, 1]), numbered([1, 1, 4, 4]))
  members = List.filled_by(31, i => i % 3)
  var one = random.new(seed), two = random.new(seed)
  expect plan.redraw_balanced(members, () => one.next())
    == plan.redraw_balanced(members, () => two.next())
}
