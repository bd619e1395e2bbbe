// Scales the old and new weights into shares of one total.

import ./transport { Share, has_equal_totals }
import ./weights { Weights }

// Multiplying each set of weights by the other's total gives both the same total, with no rounding.
pub fn common_shares<Option: Key + Copy + Owned>(
  before: Weights<Option>,
  after: Weights<Option>,
) -> Map<Option, Share> {
  claim has_equal_totals(result.values()) and all_have_weight(result)
  claim old_tickets(result) == before.total * after.total
  claim are_shares_of(result, before, after) and result.keys() == option_order(before, after)

  var shares = Map<Option, Share>()
  spec var old_weight_done = 0
  for option, weight in before.by_option {
    invariant old_weight_done + _rest.entry_list().sum(entry => entry.value) == before.total
    invariant old_tickets(shares) == old_weight_done * after.total and new_tickets(shares) == 0
    invariant shares.keys() + _rest.keys() == before.by_option.keys()
    invariant every each: Option {
      shares.has(each) == (before.by_option.has(each) and not _rest.has(each))
    }

    invariant every each, share in shares {
      share.before == before.weight(each) * after.total and share.after == 0
    }

    shares[option] = Share { before: i128(weight) * after.total, after: 0 }
    spec old_weight_done += weight
  }

  spec var new_weight_done = 0
  for option, weight in after.by_option {
    invariant new_weight_done + _rest.entry_list().sum(entry => entry.value) == after.total
    invariant old_tickets(shares) == before.total * after.total
    invariant new_tickets(shares) == new_weight_done * before.total
    invariant shares.keys() + _rest.keys().filter(each => not before.by_option.has(each))
      == option_order(before, after)
    invariant every each: Option {
      shares.has(each)
        == (before.by_option.has(each) or (after.by_option.has(each) and not _rest.has(each)))
    }

    invariant every each: Option {
      share_of(shares, each).before == before.weight(each) * after.total
        and share_of(shares, each).after
          == if _rest.has(each) { 0 } else { after.weight(each) * before.total }
    }

    prove share_of(shares, option).after == 0
    spec so_far = new_tickets(shares)
    shares.get_or_insert(option, Share { before: 0, after: 0 }).after = i128(weight) * before.total
    prove new_tickets(shares) == so_far + weight * before.total
    spec new_weight_done += weight
  }

  shares
}

// Every option has a weight on at least one side.
pub spec fn all_have_weight<Option: Key + Copy + Owned>(shares: Map<Option, Share>) -> Bool {
  every _, share in shares { share.before > 0 or share.after > 0 }
}

pub spec fn old_tickets<Option: Key + Copy + Owned>(shares: Map<Option, Share>) -> Int {
  shares.values().sum(share => share.before)
}

spec fn new_tickets<Option: Key + Copy + Owned>(shares: Map<Option, Share>) -> Int {
  shares.values().sum(share => share.after)
}

// The options with an old weight come first, and then the rest, each in the order of its own list.
pub spec fn option_order<Option: Key + Copy + Owned>(
  before: Weights<Option>,
  after: Weights<Option>,
) -> [Option] {
  before.by_option.keys()
    + after.by_option.keys().filter(option => not before.by_option.has(option))
}

pub spec fn are_shares_of<Option: Key + Copy + Owned>(
  shares: Map<Option, Share>,
  before: Weights<Option>,
  after: Weights<Option>,
) -> Bool {
  every option: Option {
    share_of(shares, option).before == before.weight(option) * after.total
      and share_of(shares, option).after == after.weight(option) * before.total
  }
}

pub spec fn share_of<Option: Key + Copy + Owned>(
  shares: Map<Option, Share>,
  option: Option,
) -> Share {
  shares.get(option) else Share { before: 0, after: 0 }
}

// How far an option's share falls, out of `before.total * after.total`. It's negative if it grows.
pub spec fn loss<Option: Key + Copy + Owned>(
  before: Weights<Option>,
  after: Weights<Option>,
  option: Option,
) -> Int {
  before.weight(option) * after.total - after.weight(option) * before.total
}

// The share that the options lose between them, out of `before.total * after.total`.
pub spec fn lost_share<Option: Key + Copy + Owned>(
  before: Weights<Option>,
  after: Weights<Option>,
) -> Int {
  before.by_option.keys().sum(option => max(loss(before, after, option), 0))
}
