// Inputs that the tests share. Options are numbers, and few, so that the two sides often overlap.

import redraw { Plan, Weights }

pub type Option = Int where 0 <= it <= 5
pub type Small = Int where 0 <= it <= 6

// Generated weights, which may be in any order, and may repeat an option or all be 0.
pub type Draft = List<(Option, Small)>

// Keeps each option's last weight, and makes sure that some weight is positive.
pub fn weights_of(draft: Draft) -> Weights<Int> {
  var by_option = Map<Int, Int>()
  for (option, weight) in draft { by_option[option] = weight }
  if by_option.all((_, weight) => weight == 0) { by_option[0] = 1 }
  Weights<Int>.new(by_option.into_list())
}

// Option i gets the weight at position i.
pub fn numbered(weights: [Int]) -> Weights<Int> {
  Weights<Int>.new(List.filled_by(weights.size, i => (i, weights[i])))
}

pub fn route_lines(plan: Plan<Int>) -> List<Text> {
  plan.routes().map(route => "{route.from}>{route.to} {route.share} {route.chance}")
}
