// Turns a trap, whose options are numbered, into the refusal that a caller gets.

import ./redraw { NoWayOut }
import ./scaling { are_shares_of, loss }
import ./transport { Share, can_move }
import ./traps { Trap }
import ./weights { Weights }

// Names a trap's options. The claims carry what's known of their numbers over to their weights.
pub fn refusal_for<Option: Key + Copy + Owned>(
  trap: Trap,
  shares: Map<Option, Share>,
  before: Weights<Option>,
  after: Weights<Option>,
) -> NoWayOut<Option> {
  proved require are_shares_of(shares, before, after)
  proved require trap.shut_in.loses(shares.values()) and trap.shut_out.gains(shares.values())

  claim result.options.all_distinct(option => option)
    and result.options.sum(option => loss(before, after, option)) > 0
  claim result.shut_out.all_distinct(option => option)
    and result.shut_out.sum(option => loss(before, after, option)) < 0
  claim every from: Option {
    every to: Option {
      leaves = result.options.has(from) and not result.options.has(to)
      enters = result.shut_out.has(to) and not result.shut_out.has(from)
      if loss(before, after, from) > 0 and loss(before, after, to) < 0 and (leaves or enters) {
        shares.position(from) is some(i)
          and shares.position(to) is some(j)
          and can_move(shares.values(), i, j)
          and trap.is_crossed(i, j)
      }
    }
  }

  NoWayOut { options: trap.shut_in.options(shares), shut_out: trap.shut_out.options(shares) }
}
