// Finds out why the bars leave no plan.

import ./costs { Costs }
import ./transport { Share, Transfer }

// The group that's shut in loses more tickets than it gains, though every route out of it is
// barred. The one that's shut out gains more than it loses, though every route into it is barred.
pub data Trap { shut_in: Group, shut_out: Group }

// `is_inside` says of each option whether it's in the group.
pub data Group { is_inside: List<Bool> }

// The costs and the transfers are between positions in `shrunk` and `grown`. If the transfers carry
// as much as any can, but not everything, each group is the smallest that accounts for what's left.
pub fn find(
  shares: [Share],
  shrunk: [Size],
  grown: [Size],
  costs: Costs,
  carried: [Transfer],
) -> Trap {
  // Being shut out is being shut in, with time running backward.
  backward = shares.map(share => Share { before: share.after, after: share.before })
  carried_back = carried.map(transfer => transfer.reversed())
  Trap {
    shut_in: shut_in(shares, shrunk, grown, carried, (from, to) => costs.between(from, to) is none),
    shut_out: shut_in(
      backward,
      grown,
      shrunk,
      carried_back,
      (to, from) => costs.between(from, to) is none,
    ),
  }
}

fn shut_in(
  shares: [Share],
  shrunk: [Size],
  grown: [Size],
  carried: [Transfer],
  is_barred: fn(Size, Size) -> Bool,
) -> Group {
  var unsent = shrunk.map(option => shares[option].surplus())
  var senders = List.filled(grown.size, List<Size>())
  for transfer in carried {
    unsent[transfer.from] -= transfer.amount
    senders[transfer.to].push(transfer.from)
  }

  // Wherever a trapped option may go is full, so whoever fills it has no other way out either.
  var is_inside = List.filled(shares.size, false), waiting = List<Size>()
  for from, left in unsent {
    if left > 0 { waiting.push(from) }
  }

  while waiting.pop() is some(from) {
    if is_inside[shrunk[from]] { continue }
    is_inside[shrunk[from]] = true
    for to, option in grown {
      if is_inside[option] or is_barred(from, to) { continue }
      is_inside[option] = true
      waiting.extend(senders[to])
    }
  }

  Group { is_inside }
}

// Checks that the groups really are shut in and shut out.
pub fn Trap.holds(self, shares: [Share], shrunk: [Size], grown: [Size], costs: Costs) -> Bool {
  claim if result { @shut_in.loses(shares) and @shut_out.gains(shares) }
  claim if result {
    every from, source in shrunk {
      (not @shut_in.has(source) or @shut_in.keeps_on_side(true, from, grown, costs))
        and (@shut_out.has(source) or @shut_out.keeps_on_side(false, from, grown, costs))
    }
  }

  @shut_in.is_inside.size == shares.size
    and @shut_out.is_inside.size == shares.size
    and @shut_in.net_loss(shares) > 0
    and @shut_out.net_loss(shares) < 0
    and @shut_in.has_no_way_from(true, shrunk, grown, costs)
    and @shut_out.has_no_way_from(false, shrunk, grown, costs)
}

// Checks that no open route crosses the group's edge from the inside, or else from the outside.
fn Group.has_no_way_from(
  self,
  is_inside: Bool,
  shrunk: [Size],
  grown: [Size],
  costs: Costs,
) -> Bool {
  claim if result {
    every from, source in shrunk {
      if @has(source) == is_inside { @keeps_on_side(is_inside, from, grown, costs) }
    }
  }

  for from, source in shrunk {
    // Importers prove this function again, and the invariant keeps that quick.
    invariant every done in 0..from {
      if @has(shrunk[done]) == is_inside { @keeps_on_side(is_inside, done, grown, costs) }
    }

    if @is_inside[source] != is_inside { continue }
    for to, target in grown {
      if @is_inside[target] != is_inside and costs.between(from, to) is not none { return false }
    }
  }

  true
}

fn Group.net_loss(self, shares: [Share]) -> i128 {
  require @is_inside.size == shares.size

  claim result == @loss(shares, shares.size)

  var loss: i128 = 0
  for option, share in shares {
    if @is_inside[option] { loss += share.before - share.after }
  }

  loss
}

pub spec fn Group.has(self, option: Int) -> Bool { @is_inside.get(option) else false }

// From this position, the route to each of these options is barred unless it's on the same side of
// the group's edge, which is the inside or else the outside.
pub spec fn Group.keeps_on_side(
  self,
  is_inside: Bool,
  from: Size,
  grown: [Size],
  costs: Costs,
) -> Bool {
  every to, target in grown {
    @has(target) == is_inside
      or (from < costs.supply_count and to < costs.demand_count and costs.between(from, to) is none)
  }
}

pub spec fn Group.loses(self, shares: [Share]) -> Bool {
  @is_inside.size == shares.size and @loss(shares, shares.size) > 0
}

pub spec fn Group.gains(self, shares: [Share]) -> Bool {
  @is_inside.size == shares.size and @loss(shares, shares.size) < 0
}

// This route leaves the group that's shut in, or enters the one that's shut out.
pub spec fn Trap.is_crossed(self, from: Int, to: Int) -> Bool {
  (@shut_in.has(from) and not @shut_in.has(to)) or (@shut_out.has(to) and not @shut_out.has(from))
}

// How many more tickets the group loses than it gains, among the first `count` options.
pub spec fn Group.loss(self, shares: [Share], count: Int) -> Int {
  range_list(0, count).sum(i => {
    if @has(i) and shares.get(i) is some(share) { share.before - share.after } else { 0 }
  })
}

// Returns the options in the group, given all of them in order.
pub fn Group.options<Option: Key + Copy + Owned>(self, shares: Map<Option, Share>) -> List<Option> {
  require @is_inside.size == shares.size

  claim every i in 0..shares.size { result.has(shares.key_at(i)) == @has(i) }
  claim result.sum(option => loss_of(shares, option)) == @loss(shares.values(), shares.size)
  claim result.all_distinct(option => option)

  var options = List<Option>()
  for number, is_inside in @is_inside {
    invariant every i in 0..shares.size {
      options.has(shares.key_at(i)) == (i < number and @has(i))
    }

    invariant options.sum(option => loss_of(shares, option)) == @loss(shares.values(), number)

    if is_inside { options.push(shares.key_at(number)) }
  }

  options
}

pub spec fn loss_of<Option: Key + Copy + Owned>(shares: Map<Option, Share>, option: Option) -> Int {
  if shares.get(option) is some(share) { share.before - share.after } else { 0 }
}
