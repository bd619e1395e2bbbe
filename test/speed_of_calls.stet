// Checks that a large plan doesn't slow a small call down, in the built package.

import random
import redraw { Plan }
import ./support/checks { expect_as_quick, timed }
import ./support/inputs { random_weights }

// Returns two plans. Given one, the compiler could do its work just once for a whole loop of calls,
// which it can't for a server that's handling requests.
fn two_plans(options: Size, edit rng: random.Rng) -> List<Plan<Int>> {
  weights = List.filled_by(3, _ => random_weights(0, options, edit rng))
  [Plan(weights[0], weights[1]), Plan(weights[1], weights[2])]
}

// The calls on a plan whose answers are small. That's all of them but `routes`.
type Call = redraw | redraw_balanced | turnover | expected_moves

// Makes the call for one member at a time, as a caller might when each of them next logs in.
// Returns the moves in all.
fn Call.repeat(self, plans: [Plan<Int>]) -> F64 {
  var rng = random.new(1), moves = 0.0
  for _ in 0..5000 {
    plan = plans[rng.below(2)]
    members = [rng.below(100)]
    moves += match self {
      :redraw => F64(plan.redraw(members, () => rng.next()).moves.size)
      :redraw_balanced => F64(plan.redraw_balanced(members, () => rng.next()).moves.size)
      :turnover => plan.turnover().to_float()
      :expected_moves => plan.expected_moves(members).to_float()
    }
  }

  moves
}

fn Call.time(self, plans: [Plan<Int>]) -> Duration {
  (moves, took) = timed(() => @repeat(plans))
  if moves == 0.0 { panic("somebody moves") }
  took
}

// Once a plan is made, a call shouldn't pay for the options that it doesn't ask about.
fn main() {
  var rng = random.new(1)
  (small, large) = (two_plans(100, edit rng), two_plans(100_000, edit rng))
  for call in Call.all {
    expect_as_quick("{call} on a large plan", () => call.time(large), () => call.time(small))
  }
}
