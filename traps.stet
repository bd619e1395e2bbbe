// Finds out why the bars leave no plan.

import ./costs { Costs }
import ./tickets { Count }
import ./transport { Share, Transfer }

// The group that's shut in loses more tickets than it gains, though every route out of it is
// barred. The one that's shut out gains more than it loses, though every route into it is barred.
pub data Trap { shut_in: Group, shut_out: Group }

// `is_inside` says of each option whether it's in the group.
pub data Group { is_inside: List<Bool> }

// The costs and the transfers are between positions in `shrunk` and `grown`. If the transfers carry
// as much as any can, but not everything, each group is the smallest that accounts for what's left.
pub fn find(
  shares: [Share],
  shrunk: [Size],
  grown: [Size],
  costs: Costs,
  carried: [Transfer],
) -> Trap {
  shut_in = stuck_group(
    shares.size,
    shrunk,
    grown,
    shrunk.map(option => shares[option].surplus()),
    carried,
    (from, to) => costs.between(from, to) is none,
  )

  // Being shut out is being shut in, with time running backward.
  shut_out = stuck_group(
    shares.size,
    grown,
    shrunk,
    grown.map(option => shares[option].shortfall()),
    carried.map(transfer => transfer.reversed()),
    (to, from) => costs.between(from, to) is none,
  )

  Trap { shut_in, shut_out }
}

// Each of the senders has an amount to send to the receivers. Returns the group of the senders that
// have some left, and of every option that's stuck with them.
fn stuck_group(
  option_count: Size,
  senders: [Size],
  receivers: [Size],
  amounts: [Count],
  carried: [Transfer],
  is_barred: fn(Size, Size) -> Bool,
) -> Group {
  var unsent = copy amounts, filled_by = List.filled(receivers.size, List<Size>())
  for transfer in carried {
    unsent[transfer.from] -= transfer.amount
    filled_by[transfer.to].push(transfer.from)
  }

  // Wherever a stuck sender may go is full, so whoever fills it has no other way out either.
  var is_inside = List.filled(option_count, false), waiting = List<Size>()
  for from, left in unsent {
    if left > 0 { waiting.push(from) }
  }

  while waiting.pop() is some(from) {
    if is_inside[senders[from]] { continue }
    is_inside[senders[from]] = true
    for to, option in receivers {
      if is_inside[option] or is_barred(from, to) { continue }
      is_inside[option] = true
      waiting.extend(filled_by[to])
    }
  }

  Group { is_inside }
}

// Checks that the groups really are shut in and shut out.
pub fn Trap.holds(self, shares: [Share], shrunk: [Size], grown: [Size], costs: Costs) -> Bool {
  claim if result { @shut_in.loses(shares) and @shut_out.gains(shares) }

  // Every route that leaves the one group or enters the other is barred.
  claim if result {
    every i, from in shrunk {
      every j, to in grown {
        if @is_crossed(from, to) { has_bar(costs, i, j) }
      }
    }
  }

  @shut_in.is_inside.size == shares.size
    and @shut_out.is_inside.size == shares.size
    and @shut_in.net_loss(shares) > 0
    and @shut_out.net_loss(shares) < 0
    and @shut_in.is_closed(:outward, shrunk, grown, costs)
    and @shut_out.is_closed(:inward, shrunk, grown, costs)
}

// The two ways for a route to cross a group's edge.
type Direction = outward | inward

// Checks that every route that crosses the group's edge in this direction is barred.
fn Group.is_closed(
  self,
  direction: Direction,
  shrunk: [Size],
  grown: [Size],
  costs: Costs,
) -> Bool {
  claim if result {
    every i, from in shrunk {
      every j, to in grown {
        if @is_crossed(direction, from, to) { has_bar(costs, i, j) }
      }
    }
  }

  (starts_inside, ends_inside) = (direction is :outward, direction is :inward)
  for i, from in shrunk {
    // Importers prove this function again, and the invariant keeps that quick.
    invariant every done in 0..i {
      every j, to in grown {
        if @is_crossed(direction, shrunk[done], to) { has_bar(costs, done, j) }
      }
    }

    if @is_inside[from] != starts_inside { continue }
    for j, to in grown {
      if @is_inside[to] == ends_inside and costs.between(i, j) is not none { return false }
    }
  }

  true
}

fn Group.net_loss(self, shares: [Share]) -> i128 {
  require @is_inside.size == shares.size

  claim result == @loss(shares, shares.size)

  var loss: i128 = 0
  for option, share in shares {
    if @is_inside[option] { loss += share.before - share.after }
  }

  loss
}

pub spec fn Group.has(self, option: Int) -> Bool { @is_inside.get(option) else false }

spec fn Group.is_crossed(self, direction: Direction, from: Int, to: Int) -> Bool {
  match direction {
    :outward => @has(from) and not @has(to)
    :inward => @has(to) and not @has(from)
  }
}

spec fn has_bar(costs: Costs, from: Size, to: Size) -> Bool {
  from < costs.supply_count and to < costs.demand_count and costs.between(from, to) is none
}

pub spec fn Group.loses(self, shares: [Share]) -> Bool {
  @is_inside.size == shares.size and @loss(shares, shares.size) > 0
}

pub spec fn Group.gains(self, shares: [Share]) -> Bool {
  @is_inside.size == shares.size and @loss(shares, shares.size) < 0
}

// This route leaves the group that's shut in, or enters the one that's shut out.
pub spec fn Trap.is_crossed(self, from: Int, to: Int) -> Bool {
  @shut_in.is_crossed(:outward, from, to) or @shut_out.is_crossed(:inward, from, to)
}

// How many more tickets the group loses than it gains, among the first `count` options.
pub spec fn Group.loss(self, shares: [Share], count: Int) -> Int {
  range_list(0, count).sum(i => {
    if @has(i) and shares.get(i) is some(share) { share.before - share.after } else { 0 }
  })
}

// Returns the options in the group, given all of them in order.
pub fn Group.options<Option: Key + Copy + Owned>(self, shares: Map<Option, Share>) -> List<Option> {
  require @is_inside.size == shares.size

  claim every i in 0..shares.size { result.has(shares.key_at(i)) == @has(i) }
  claim result.sum(option => loss_of(shares, option)) == @loss(shares.values(), shares.size)
  claim result.all_distinct(option => option)

  var options = List<Option>()
  for number, is_inside in @is_inside {
    invariant every i in 0..shares.size {
      options.has(shares.key_at(i)) == (i < number and @has(i))
    }

    invariant options.sum(option => loss_of(shares, option)) == @loss(shares.values(), number)

    if is_inside { options.push(shares.key_at(number)) }
  }

  options
}

pub spec fn loss_of<Option: Key + Copy + Owned>(shares: Map<Option, Share>, option: Option) -> Int {
  if shares.get(option) is some(share) { share.before - share.after } else { 0 }
}
