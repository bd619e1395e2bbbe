// Moves existing random assignments to a new set of weights, while changing as few as probability
// allows.

pub module

import ./fraction
import ./plan
import ./tickets
import ./weights

pub type Weights<Option: Key + Copy + Owned> = weights.Weights<Option>
pub type Weight = weights.Weight
pub type Total = weights.Total
pub type WeightsError = weights.WeightsError

pub type Plan<Option: Key + Copy + Owned> = plan.Plan<Option>
pub type Route<Option: Key + Copy + Owned> = plan.Route<Option>
pub type Fraction = fraction.Fraction

pub type Redrawn<Option: Key + Copy + Owned> = plan.Redrawn<Option>
pub type Move<Option: Key + Copy + Owned> = plan.Move<Option>
pub type UnknownOption = plan.UnknownOption
pub type StuckBits = tickets.StuckBits

// The bars leave no plan, for a reason that shows from two sides.
//
// `options` are shut in. Their combined share falls, so some members have to leave them, but every
// route from one of them that shrank to another option that grew is barred.
//
// `shut_out` are the opposite. Their combined share grows, but every route to one of them that grew
// from another option that shrank is barred. The default is for callers who build a refusal.
//
// It's declared here because a `catch` can't name a generic type by an alias.
pub data NoWayOut<Option: Key + Copy + Owned> { options: List<Option>, shut_out: List<Option> = [] }

pub NoWayOut<Option: Key + Copy + Owned> is Shown {
  fn text(self) -> Text {
    "members have to leave a group of {@options.size.with_noun("option", "options")}, "
      + "but every route out is barred, "
      + "and have to enter a group of {@shut_out.size.with_noun("option", "options")}, "
      + "but every route in is barred"
  }
}
