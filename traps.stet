// Finds out why the bars leave no plan. A trap is a group of options that lose more tickets than
// they gain, though every route out of the group is barred.

import ./costs { Costs }
import ./transport { Share, Transfer }

// `is_inside` says of each option whether it's in the group.
pub data Trap { is_inside: List<Bool> }

// The costs and the transfers are between positions in `shrunk` and `grown`. If the transfers carry
// as much as any can, but not everything, this is the smallest trap that holds all that's left.
pub fn find(
  shares: [Share],
  shrunk: [Size],
  grown: [Size],
  costs: Costs,
  carried: [Transfer],
) -> Trap {
  var unsent = shrunk.map(option => shares[option].surplus())
  var senders = List.filled(grown.size, List<Size>())
  for transfer in carried {
    unsent[transfer.from] -= transfer.amount
    senders[transfer.to].push(transfer.from)
  }

  // Wherever a trapped option may go is full, so whoever fills it has no other way out either.
  var is_inside = List.filled(shares.size, false), waiting = List<Size>()
  for from, left in unsent {
    if left > 0 { waiting.push(from) }
  }

  while waiting.pop() is some(from) {
    if is_inside[shrunk[from]] { continue }
    is_inside[shrunk[from]] = true
    for to, option in grown {
      if is_inside[option] or costs.between(from, to) is none { continue }
      is_inside[option] = true
      waiting.extend(senders[to])
    }
  }

  Trap { is_inside }
}

// Checks that the group really is a trap.
pub fn Trap.holds(self, shares: [Share], shrunk: [Size], grown: [Size], costs: Costs) -> Bool {
  claim if result { @loses(shares) }
  claim if result {
    every from, source in shrunk {
      if @has(source) { @shuts_in(from, grown, costs) }
    }
  }

  if @is_inside.size != shares.size { return false }
  for from, source in shrunk {
    invariant every done in 0..from {
      if @has(shrunk[done]) { @shuts_in(done, grown, costs) }
    }

    if not @is_inside[source] { continue }
    for to, target in grown {
      if not @is_inside[target] and costs.between(from, to) is not none { return false }
    }
  }

  @net_loss(shares) > 0
}

fn Trap.net_loss(self, shares: [Share]) -> i128 {
  require @is_inside.size == shares.size

  claim result == @loss(shares, shares.size)

  var loss: i128 = 0
  for option, share in shares {
    if @is_inside[option] { loss += share.before - share.after }
  }

  loss
}

pub spec fn Trap.has(self, option: Int) -> Bool { @is_inside.get(option) else false }

// From this position, the route to each of these options is barred unless it stays in the group.
pub spec fn Trap.shuts_in(self, from: Size, grown: [Size], costs: Costs) -> Bool {
  every to, target in grown {
    @has(target)
      or (from < costs.supply_count and to < costs.demand_count and costs.between(from, to) is none)
  }
}

pub spec fn Trap.loses(self, shares: [Share]) -> Bool {
  @is_inside.size == shares.size and @loss(shares, shares.size) > 0
}

// How many more tickets the group loses than it gains, among the first `count` options.
pub spec fn Trap.loss(self, shares: [Share], count: Int) -> Int {
  range_list(0, count).sum(i => {
    if @has(i) and shares.get(i) is some(share) { share.before - share.after } else { 0 }
  })
}

// Returns the options in the group, given all of them in order.
pub fn Trap.options<Option: Key + Copy + Owned>(self, shares: Map<Option, Share>) -> List<Option> {
  require @is_inside.size == shares.size

  claim every i in 0..shares.size { result.has(shares.key_at(i)) == @has(i) }
  claim result.sum(option => loss_of(shares, option)) == @loss(shares.values(), shares.size)
  claim result.all_distinct(option => option)

  var options = List<Option>()
  for number, is_inside in @is_inside {
    invariant every i in 0..shares.size {
      options.has(shares.key_at(i)) == (i < number and @has(i))
    }

    invariant options.sum(option => loss_of(shares, option)) == @loss(shares.values(), number)

    if is_inside { options.push(shares.key_at(number)) }
  }

  options
}

pub spec fn loss_of<Option: Key + Copy + Owned>(shares: Map<Option, Share>, option: Option) -> Int {
  if shares.get(option) is some(share) { share.before - share.after } else { 0 }
}
