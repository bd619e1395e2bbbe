// Finds out why the bars leave no plan. A trap is a group of options that lose more tickets than
// they gain, though every route out of the group is barred.

import ./costs { Costs }
import ./transport { Share, Transfer }

// `is_inside` says of each option whether it's in the group.
pub data Trap { is_inside: List<Bool> }

// The costs and the transfers are between positions in `shrunk` and `grown`. If the transfers carry
// as much as any can, but not everything, this is the smallest trap that holds all that's left.
pub fn find(
  shares: [Share],
  shrunk: [Size],
  grown: [Size],
  costs: Costs,
  carried: [Transfer],
) -> Trap {
  var unsent = shrunk.map(option => shares[option].surplus())
  var senders = List.filled(grown.size, List<Size>())
  for transfer in carried {
    unsent[transfer.from] -= transfer.amount
    senders[transfer.to].push(transfer.from)
  }

  // Wherever a trapped option may go is full, so whoever fills it has no other way out either.
  var is_inside = List.filled(shares.size, false), waiting = List<Size>()
  for from, left in unsent {
    if left > 0 { waiting.push(from) }
  }

  while waiting.pop() is some(from) {
    if is_inside[shrunk[from]] { continue }
    is_inside[shrunk[from]] = true
    for to, option in grown {
      if is_inside[option] or costs.between(from, to) is none { continue }
      is_inside[option] = true
      waiting.extend(senders[to])
    }
  }

  Trap { is_inside }
}

// Checks that the group really is a trap.
pub fn Trap.holds(self, shares: [Share], shrunk: [Size], grown: [Size], costs: Costs) -> Bool {
  if @is_inside.size != shares.size { return false }
  for from, source in shrunk {
    if not @is_inside[source] { continue }
    for to, target in grown {
      if not @is_inside[target] and costs.between(from, to) is not none { return false }
    }
  }

  var loss: i128 = 0
  for option, share in shares {
    if @is_inside[option] { loss += share.before - share.after }
  }

  loss > 0
}

// Returns the options in the group, given all of them in order.
pub fn Trap.options<Option: Key + Copy + Owned>(self, shares: Map<Option, Share>) -> List<Option> {
  var options = List<Option>()
  for number, is_inside in @is_inside {
    if is_inside { options.push(shares.key_at(number)) }
  }

  options
}
