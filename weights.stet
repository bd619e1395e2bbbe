// A checked set of options and their weights.

// Why a list of weights was refused. A number is a position in that list, counted from 0.
pub type WeightsError = negative(Int) | repeated(Int) | no_positive_weight | total_too_large

pub WeightsError is Shown {
  fn text(self) -> Text {
    match self {
      :negative(at) => "the weight at position {at} is negative"
      :repeated(at) => "the option at position {at} was already listed"
      :no_positive_weight => "no option has a positive weight"
      :total_too_large => "the weights add up to more than {Int.max_value()}"
    }
  }
}

pub type Weight = Int where it >= 0
pub type Total = Int where it >= 1

// An option's share is its weight divided by the total.
pub type Weights<Option: Key + Copy + Owned> {
  pub readonly by_option: Map<Option, Weight>,
  pub readonly total: Total,
}
  claim @total == @by_option.values().sum()

// Takes each option with its weight. A weight of 0 is the same as leaving the option out.
pub fn Weights.new(pairs: [(Option, Int)]) -> Weights<Option> fails WeightsError {
  claim succeeds == (are_usable(pairs) and 1 <= pairs.sum(pair => pair.1) <= Int.max_value())
  claim if succeeds {
    result.total == pairs.sum(pair => pair.1)
      and (every pair in pairs { result.weight(pair.0) == pair.1 })
      and every option, _ in result.by_option {
        any pair in pairs { pair.0 == option }
      }
  }

  var by_option = Map<Option, Weight>(), total = 0
  for at, (option, weight) in pairs {
    invariant total == pairs[..at].sum(pair => pair.1) and total == by_option.values().sum()
    invariant every i in 0..at { by_option.get(pairs[i].0) == pairs[i].1 }
    invariant every listed, _ in by_option {
      any i in 0..at { pairs[i].0 == listed }
    }

    if weight < 0 { fail :negative(at) }
    if by_option.has(option) { fail :repeated(at) }
    total = total.checked_add(weight) else fail :total_too_large
    by_option[option] = weight
  }

  if total == 0 { fail :no_positive_weight }
  Weights { by_option, total }
}

// Returns an option's weight, which is 0 if it wasn't listed.
pub fn Weights.weight(self, option: Option) -> Weight { @by_option.get(option) else 0 }

// No weight is negative, and no option is listed twice.
pub spec fn are_usable<Option: Key>(pairs: [(Option, Int)]) -> Bool {
  every i, pair in pairs {
    pair.1 >= 0 and every j in 0..i { pairs[j].0 != pair.0 }
  }
}
