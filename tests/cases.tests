// Inputs that the tests share. Options are numbers, and few, so that the two sides often overlap.

import redraw { Fraction, Plan, Weights }

pub type Option = Int where 0 <= it <= 5
pub type Small = Int where 0 <= it <= 6

// Generated weights, which may be in any order, and may repeat an option or all be 0.
pub type Draft = List<(Option, Small)>

// Keeps each option's last weight, and makes sure that some weight is positive.
pub fn weights_of(draft: Draft) -> Weights<Int> {
  var by_option = Map<Int, Int>()
  for (option, weight) in draft { by_option[option] = weight }
  if by_option.all((_, weight) => weight == 0) { by_option[0] = 1 }
  Weights<Int>.new(by_option.into_list())
}

// Each letter is an option, and its weight is how often it's written.
pub fn lettered(letters: Str) -> Weights<Text> {
  var by_option = Map<Text, Int>()
  for letter in letters.chars { by_option.increment("{letter}") }
  Weights<Text>.new(by_option.into_list())
}

pub fn route_lines<T: Key + Copy + Owned + Shown>(plan: Plan<T>) -> List<Text> {
  plan.routes().map(route => "{route.from}>{route.to} {route.share} {route.chance}")
}

// Puts `weight * after.total` members on each option, and gives them consecutive words as their
// bits, so that every ticket is drawn once. The counts then have to come out exactly.
pub fn expect_exact(plan: Plan<Int>, before: Weights<Int>, after: Weights<Int>) {
  var members = List<Int>(), word: u64 = 0
  for option, weight in before.by_option { members.grow_by(weight * after.total, option) }
  result = plan.redraw(members, () => replace(edit word, word + 1))

  var fewest_moves = 0
  for option in before.by_option.keys()
      + after.by_option.keys().filter(key => not before.by_option.has(key)) {
    wanted = after.weight(option) * before.total
    expect result.assignments.count(to => to == option) == wanted
    fewest_moves += max(before.weight(option) * after.total - wanted, 0)
  }

  expect result.moves.size == fewest_moves
  expect plan.expected_moves(members) == Fraction(fewest_moves, 1)
  expect result.turnover == Fraction(fewest_moves, members.size)
  for route in plan.routes() {
    taken = result.moves.count(move => move.from == route.from and move.to == route.to)
    expect route.share == Fraction(taken, members.size)
    expect route.chance == Fraction(taken, members.count(from => from == route.from))
  }
}

// Something with a chance of 1 in `one_in` happened as often as it should have, give or take five
// standard deviations.
pub fn is_near(hits: Int, tries: Int, one_in: Int) -> Bool {
  (hits * one_in - tries).pow(2) <= 25 * tries * (one_in - 1)
}
