// A plan says, for each option, how likely a member on it is to stay, and where they go otherwise.

part balanced, decks, expected, moves, routes, tallies

import ./coupling { arrivals, is_coupling, is_maximal, only_the_surplus_moves, staying }
import ./fraction { Fraction }
import ./lottery { Lottery }
import ./nearby
import ./redraw { NoWayOut }
import ./shortest { nothing_is_shorter, rise, travel }
import ./tickets { Count }
import ./transport { Share, can_move, has_equal_totals, total_surplus }
import ./traps { Trap }
import ./weights { Weights }

// An option's position in `shares` is its number in the lotteries. Only a nearby plan has prices,
// which show that it's the shortest.
pub type Plan<Option: Key + Copy + Owned> {
  shares: Map<Option, Share>,
  lotteries: List<Lottery>,
  ticket_count: Count,
  moving_count: Count,
  prices: ProofOnly<List<i128>> = proof_only([]),
} where ticket_count >= 1
  claim @ticket_count == old_tickets(@shares) and has_equal_totals(@shares.values())
  claim is_coupling(@lotteries, @shares.values()) and is_maximal(@lotteries, @shares.values())
  claim every lottery in @lotteries { lottery.has_one_block_each() }
  claim @moving_count == @ticket_count - staying(@lotteries)

// Returns a plan that moves as few members as any can. The options that shrank fill the ones that
// grew in order: first those with an old weight, as `before` lists them, and then the rest, as
// `after` lists them.
pub fn Plan.new(before: Weights<Option>, after: Weights<Option>) -> Plan<Option> {
  claim result.is_between(before, after)
  claim never panics
  claim terminates

  ticket_count: Count = i128(before.total) * after.total
  shares = common_shares(before, after)
  numbered = shares.values()
  lotteries = coupling.build(numbered, transport.in_order(numbered))
  prove numbered.sum(share => share.before) == ticket_count
  proof only_the_surplus_moves(lotteries, numbered)
  Plan { shares, lotteries, ticket_count, moving_count: total_surplus(numbered) }
}

// Returns a plan that moves just as few members as `Plan.new` does, and has the least expected
// distance of all the plans that do.
//
// `distance(from, to)` can be any cost, even a negative or a one-way one. It's called once for each
// pair of an option that shrank and one that grew, and each answer takes 8 bytes while this runs.
pub fn Plan.nearby<Option: Key + Copy + Owned, E>(
  before: Weights<Option>,
  after: Weights<Option>,
  distance: fn(Option, Option) -> Int fails E,
) -> Plan<Option> fails E {
  claim if succeeds { result.is_between(before, after) }

  // `priced_is_shortest` goes on from here. It isn't cited here, since every program that calls
  // this function would then have to prove it again.
  claim if succeeds {
    every from in 0..result.shares.size {
      every to in 0..result.shares.size {
        if can_move(result.shares.values(), from, to) {
          distance(result.shares.key_at(from), result.shares.key_at(to)) returns length
            and result.is_priced(from, to, length)
        }
      }
    }
  }

  Plan.nearby_with_bars(before, after, (from, to) => distance(from, to)) catch NoWayOut(_) {
    panic("there's always a plan if nothing is barred")
  }
}

// Like `Plan.nearby`, but `distance(from, to)` may return none for "never", which bars that route
// in that direction. The plan is the nearest of those that move as few members and use no barred
// route. If there isn't one, this fails, and doesn't move more members to get around the bars.
pub fn Plan.nearby_with_bars<Option: Key + Copy + Owned, E>(
  before: Weights<Option>,
  after: Weights<Option>,
  distance: fn(Option, Option) -> Int? fails E,
) -> Plan<Option> fails E | NoWayOut<Option> {
  claim if succeeds { result.is_between(before, after) }

  claim if succeeds {
    every from in 0..result.shares.size {
      every to in 0..result.shares.size {
        if can_move(result.shares.values(), from, to) {
          distance(result.shares.key_at(from), result.shares.key_at(to)) returns length
            and result.is_priced(from, to, length)
        }
      }
    }
  }

  ticket_count: Count = i128(before.total) * after.total
  shares = common_shares(before, after)
  numbered = shares.values()
  nearest = nearby.transfers(numbered, (from, to) => {
    distance(shares.key_at(from), shares.key_at(to))
  }) catch Trap(trap) {
    fail refusal_for(trap, shares, before, after)
  }

  lotteries = coupling.build(numbered, nearest.transfers)
  prove numbered.sum(share => share.before) == ticket_count
  proof only_the_surplus_moves(lotteries, numbered)
  Plan {
    shares,
    lotteries,
    ticket_count,
    moving_count: total_surplus(numbered),
    prices: nearest.prices,
  }
}

// Names a trap's options. The claims carry what's known of their numbers over to their weights.
fn refusal_for<Option: Key + Copy + Owned>(
  trap: Trap,
  shares: Map<Option, Share>,
  before: Weights<Option>,
  after: Weights<Option>,
) -> NoWayOut<Option> {
  proved require are_shares_of(shares, before, after)
  proved require trap.shut_in.loses(shares.values()) and trap.shut_out.gains(shares.values())

  claim result.options.all_distinct(option => option)
    and result.options.sum(option => loss(before, after, option)) > 0
  claim result.shut_out.all_distinct(option => option)
    and result.shut_out.sum(option => loss(before, after, option)) < 0
  claim every from: Option {
    every to: Option {
      leaves = result.options.has(from) and not result.options.has(to)
      enters = result.shut_out.has(to) and not result.shut_out.has(from)
      if loss(before, after, from) > 0 and loss(before, after, to) < 0 and (leaves or enters) {
        shares.position(from) is some(i)
          and shares.position(to) is some(j)
          and can_move(shares.values(), i, j)
          and trap.is_crossed(i, j)
      }
    }
  }

  NoWayOut { options: trap.shut_in.options(shares), shut_out: trap.shut_out.options(shares) }
}

// Returns the share of members that's expected to move, if they follow the old weights. This is the
// total variation distance between the two sets of weights.
pub fn Plan.turnover(self) -> Fraction {
  claim @has_turnover(result)

  Fraction(@moving_count, @ticket_count)
}

// Multiplying each set of weights by the other's total gives both the same total, with no rounding.
fn common_shares<Option: Key + Copy + Owned>(
  before: Weights<Option>,
  after: Weights<Option>,
) -> Map<Option, Share> {
  claim has_equal_totals(result.values())
  claim old_tickets(result) == before.total * after.total
  claim are_shares_of(result, before, after) and result.keys() == option_order(before, after)

  var shares = Map<Option, Share>()
  spec var old_weight_done = 0
  for option, weight in before.by_option {
    invariant old_weight_done + _rest.entry_list().sum(entry => entry.value) == before.total
    invariant old_tickets(shares) == old_weight_done * after.total and new_tickets(shares) == 0
    invariant shares.keys() + _rest.keys() == before.by_option.keys()
    invariant every each: Option {
      shares.has(each) == (before.by_option.has(each) and not _rest.has(each))
    }

    invariant every each, share in shares {
      share.before == before.weight(each) * after.total and share.after == 0
    }

    shares[option] = Share { before: i128(weight) * after.total, after: 0 }
    spec old_weight_done += weight
  }

  spec var new_weight_done = 0
  for option, weight in after.by_option {
    invariant new_weight_done + _rest.entry_list().sum(entry => entry.value) == after.total
    invariant old_tickets(shares) == before.total * after.total
    invariant new_tickets(shares) == new_weight_done * before.total
    invariant shares.keys() + _rest.keys().filter(each => not before.by_option.has(each))
      == option_order(before, after)
    invariant every each: Option {
      shares.has(each)
        == (before.by_option.has(each) or (after.by_option.has(each) and not _rest.has(each)))
    }

    invariant every each: Option {
      share_of(shares, each).before == before.weight(each) * after.total
        and share_of(shares, each).after
          == if _rest.has(each) { 0 } else { after.weight(each) * before.total }
    }

    prove share_of(shares, option).after == 0
    spec so_far = new_tickets(shares)
    shares.get_or_insert(option, Share { before: 0, after: 0 }).after = i128(weight) * before.total
    prove new_tickets(shares) == so_far + weight * before.total
    spec new_weight_done += weight
  }

  shares
}

spec fn old_tickets<Option: Key + Copy + Owned>(shares: Map<Option, Share>) -> Int {
  shares.values().sum(share => share.before)
}

spec fn new_tickets<Option: Key + Copy + Owned>(shares: Map<Option, Share>) -> Int {
  shares.values().sum(share => share.after)
}

// The plan leads from these old weights to these new ones.
pub spec fn Plan.is_between(self, before: Weights<Option>, after: Weights<Option>) -> Bool {
  @ticket_count == before.total * after.total
    and are_shares_of(@shares, before, after)
    and @shares.keys() == option_order(before, after)
}

// The options with an old weight come first, and then the rest, each in the order of its own list.
spec fn option_order<Option: Key + Copy + Owned>(
  before: Weights<Option>,
  after: Weights<Option>,
) -> [Option] {
  before.by_option.keys()
    + after.by_option.keys().filter(option => not before.by_option.has(option))
}

// No other way to deal out the tickets avoids the bars, and moves as few members over a shorter
// distance.
pub spec fn Plan.is_shortest(
  self,
  table: Map<(Option, Option), Int>,
  bars: Set<(Option, Option)>,
) -> Bool {
  every other: List<Lottery> {
    if @is_rival(other, bars) {
      travel(@lotteries, (from, to) => looked_up(table, @shares, from, to))
        <= travel(other, (from, to) => looked_up(table, @shares, from, to))
    }
  }
}

spec fn Plan.is_rival(self, other: [Lottery], bars: Set<(Option, Option)>) -> Bool {
  is_coupling(other, @shares.values())
    and staying(other) >= staying(@lotteries)
    and every from in 0..@shares.size {
      every to in 0..@shares.size {
        if from != to and @is_barred(bars, from, to) { other[from].tickets_for(to) == 0 }
      }
    }
}

spec fn Plan.is_barred(self, bars: Set<(Option, Option)>, from: Int, to: Int) -> Bool {
  0 <= from < @shares.size
    and 0 <= to < @shares.size
    and bars.has((@shares.key_at(from), @shares.key_at(to)))
}

// No ticket leads along a barred route. Staying put isn't a route.
pub spec fn Plan.avoids(self, bars: Set<(Option, Option)>) -> Bool {
  every from: Option {
    every to: Option {
      if from != to and bars.has((from, to)) { @tickets_between(from, to) == 0 }
    }
  }
}

// Between these two options, the price rises by no more than the distance, and by exactly that if
// any ticket leads there. None does if the route is barred.
spec fn Plan.is_priced(self, from: Int, to: Int, distance: Int?) -> Bool {
  0 <= from < @lotteries.size
    and if distance is some(length) {
      rise(@prices, from, to) <= length
        and (@lotteries[from].tickets_for(to) == 0 or rise(@prices, from, to) == length)
    } else {
      @lotteries[from].tickets_for(to) == 0
    }
}

pub spec fn Plan.has_prices(
  self,
  table: Map<(Option, Option), Int>,
  bars: Set<(Option, Option)>,
) -> Bool {
  every from in 0..@shares.size {
    every to in 0..@shares.size {
      if can_move(@shares.values(), from, to) {
        if @is_barred(bars, from, to) {
          @is_priced(from, to, none)
        } else {
          @is_priced(from, to, looked_up(table, @shares, from, to))
        }
      }
    }
  }
}

pub proof fn priced_is_shortest<Option: Key + Copy + Owned>(
  plan: Plan<Option>,
  table: Map<(Option, Option), Int>,
  bars: Set<(Option, Option)>,
) {
  require plan.has_prices(table, bars)

  claim plan.is_shortest(table, bars) and plan.avoids(bars)

  prove every other: List<Lottery> {
    if plan.is_rival(other, bars) {
      travel(plan.lotteries, (from, to) => looked_up(table, plan.shares, from, to))
        <= travel(other, (from, to) => looked_up(table, plan.shares, from, to))
    }
  } by {
    nothing_is_shorter(
      plan.lotteries,
      other,
      plan.shares.values(),
      plan.prices,
      (from, to) => looked_up(table, plan.shares, from, to),
    )
  }
}

// The distance between two options, by their numbers.
spec fn looked_up<Option: Key + Copy + Owned>(
  table: Map<(Option, Option), Int>,
  shares: Map<Option, Share>,
  from: Int,
  to: Int,
) -> Int {
  if not (0 <= from < shares.size and 0 <= to < shares.size) { return 0 }
  table.get((shares.key_at(from), shares.key_at(to))) else 0
}

// The fraction is the share of the plan's tickets that don't leave a member where they are.
pub spec fn Plan.has_turnover(self, turnover: Fraction) -> Bool {
  turnover.equals(@ticket_count - staying(@lotteries), @ticket_count)
}

// How far an option's share falls, out of `before.total * after.total`. It's negative if it grows.
pub spec fn loss<Option: Key + Copy + Owned>(
  before: Weights<Option>,
  after: Weights<Option>,
  option: Option,
) -> Int {
  before.weight(option) * after.total - after.weight(option) * before.total
}

// The share that the options lose between them, out of `before.total * after.total`.
pub spec fn lost_share<Option: Key + Copy + Owned>(
  before: Weights<Option>,
  after: Weights<Option>,
) -> Int {
  before.by_option.keys().sum(
    option => max(before.weight(option) * after.total - after.weight(option) * before.total, 0)
  )
}

pub proof fn turnover_is_the_lost_share<Option: Key + Copy + Owned>(
  plan: Plan<Option>,
  before: Weights<Option>,
  after: Weights<Option>,
) {
  require plan.is_between(before, after)

  claim plan.ticket_count - staying(plan.lotteries) == lost_share(before, after)

  spec keys = plan.shares.keys()
  spec count = before.by_option.size
  prove plan.ticket_count - staying(plan.lotteries)
    == plan.shares.values().sum(share => share.surplus())
  prove plan.shares.values().sum(share => share.surplus())
    == keys.sum(option => share_of(plan.shares, option).surplus())
  prove keys[count..].sum(option => share_of(plan.shares, option).surplus()) == 0
  prove keys[..count].sum(option => share_of(plan.shares, option).surplus())
    == lost_share(before, after)
}

// How many of the plan's tickets start on an option, and how many end on it.
pub spec fn Plan.tickets_from(self, option: Option) -> Int {
  if @shares.position(option) is some(number) { @lotteries[number].ticket_count } else { 0 }
}

pub spec fn Plan.tickets_to(self, option: Option) -> Int {
  if @shares.position(option) is some(number) { arrivals(@lotteries, number) } else { 0 }
}

// How many start and end on it.
pub spec fn Plan.tickets_staying(self, option: Option) -> Int {
  if @shares.position(option) is some(number) { @lotteries[number].tickets_for(number) } else { 0 }
}

spec fn are_shares_of<Option: Key + Copy + Owned>(
  shares: Map<Option, Share>,
  before: Weights<Option>,
  after: Weights<Option>,
) -> Bool {
  every option: Option {
    share_of(shares, option).before == before.weight(option) * after.total
      and share_of(shares, option).after == after.weight(option) * before.total
  }
}

spec fn share_of<Option: Key + Copy + Owned>(shares: Map<Option, Share>, option: Option) -> Share {
  shares.get(option) else Share { before: 0, after: 0 }
}
