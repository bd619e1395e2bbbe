// A checked set of options and their weights.

part first_draw

// Why a list of weights was refused. A number is a position in that list, counted from 0.
pub type WeightsError = negative(Int) | repeated(Int) | no_positive_weight | total_too_large

pub WeightsError is Shown {
  fn text(self) -> Text {
    match self {
      :negative(at) => "the weight at position {at} is negative"
      :repeated(at) => "the option at position {at} was already listed"
      :no_positive_weight => "no option has a positive weight"
      :total_too_large => "the weights add up to more than {Int.max_value()}"
    }
  }
}

pub type Weight = Int where it >= 0
pub type Total = Int where it >= 1

// An option's share is its weight divided by the total. `by_option` has the options whose weight is
// positive, in the order that they were listed.
pub type Weights<Option: Key + Copy + Owned> {
  pub readonly by_option: Map<Option, Weight>,
  pub readonly total: Total,
}
  claim @total == @by_option.values().sum()
  claim every _, weight in @by_option { weight > 0 }

// Takes each option with its weight. A weight of 0 is the same as leaving the option out.
pub fn Weights.new(pairs: [(Option, Int)]) -> Weights<Option> fails WeightsError {
  claim succeeds == (are_usable(pairs) and 1 <= pairs.sum(pair => pair.1) <= Int.max_value())
  claim if succeeds {
    result.total == pairs.sum(pair => pair.1)
      and (every pair in pairs { result.weight(pair.0) == pair.1 })
      and every option, _ in result.by_option {
        any pair in pairs { pair.0 == option }
      }
  }

  // A refusal gives a true reason.
  claim if fails :negative(at) { 0 <= at < pairs.size and pairs[at].1 < 0 }
  claim if fails :repeated(at) {
    0 <= at < pairs.size and any i in 0..at { pairs[i].0 == pairs[at].0 }
  }

  claim if fails :no_positive_weight {
    every pair in pairs { pair.1 == 0 }
  }

  claim if fails :total_too_large {
    any end in 0..=pairs.size { pairs[..end].sum(pair => pair.1) > Int.max_value() }
  }

  // A weight of 0 leaves no trace, not even in the order.
  claim if succeeds { result.by_option.keys() == weighted_options(pairs) }

  var by_option = Map<Option, Weight>(), weightless = Set<Option>(), total = 0
  for at, (option, weight) in pairs {
    invariant total == pairs[..at].sum(pair => pair.1) and total == by_option.values().sum()
    invariant by_option.keys() == weighted_options(pairs[..at])
    invariant every _, positive in by_option { positive > 0 }
    invariant every i in 0..at {
      (by_option.get(pairs[i].0) else 0) == pairs[i].1
        and (pairs[i].1 > 0 or weightless.has(pairs[i].0))
    }

    invariant every listed in weightless {
      any i in 0..at { pairs[i].0 == listed }
    }

    invariant every listed, _ in by_option {
      any i in 0..at { pairs[i].0 == listed }
    }

    if weight < 0 { fail :negative(at) }
    if by_option.has(option) or weightless.has(option) { fail :repeated(at) }
    total = total.checked_add(weight) else fail :total_too_large
    if weight > 0 { by_option[option] = weight } else { weightless.add(option) }
  }

  if total == 0 { fail :no_positive_weight }
  Weights { by_option, total }
}

// Returns an option's weight, which is 0 if it wasn't listed.
pub fn Weights.weight(self, option: Option) -> Weight { @by_option.get(option) else 0 }

// No weight is negative, and no option is listed twice.
pub spec fn are_usable<Option: Key>(pairs: [(Option, Int)]) -> Bool {
  every i, pair in pairs {
    pair.1 >= 0 and every j in 0..i { pairs[j].0 != pair.0 }
  }
}

pub spec fn weighted_options<Option: Exact>(pairs: [(Option, Int)]) -> [Option] {
  pairs.filter(pair => pair.1 > 0).map(pair => pair.0)
}
