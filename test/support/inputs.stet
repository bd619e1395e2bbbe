// Weights that the scripts, the tests and the benchmark share.

import random
import redraw { Weights }

// Option i gets the weight at position i.
pub fn numbered(weights: [Int]) -> Weights<Int> {
  Weights<Int>.new(List.filled_by(weights.size, i => (i, weights[i])))
}

// Gives a weight of 1 to `first` plus each of the numbers, in their order.
pub fn equal_weights(first: Int, numbers: [Int]) -> Weights<Int> {
  Weights<Int>.new(numbers.map(number => (first + number, 1)))
}

// Gives each of the options from `first` on a random weight, from `least` to `most`.
pub fn random_weights(
  first: Int,
  count: Size,
  edit rng: random.Rng,
  least: Int = 1,
  most: Int = 1 << 40,
) -> Weights<Int> {
  Weights<Int>.new(List.filled_by(count, i => (first + i, rng.between(least, most))))
}

// Orders in which a caller may list options that lie along a line.
pub type Listing = ascending | descending | outside_in | inside_out | two_runs | shuffled

pub fn Listing.points(self, count: Size, edit rng: random.Rng) -> List<Int> {
  var points = List.filled_by(count, i => i)
  match self {
    :ascending => {}
    :descending => points.reverse()
    :outside_in => points.sort_by(point => -(2 * point - count).abs())
    :inside_out => points.sort_by(point => (2 * point - count).abs())
    :two_runs => points.sort_by(point => point % 2)
    :shuffled => rng.shuffle(edit points)
  }

  points
}
