// A plan says, for each option, how likely a member on it is to stay, and where they go otherwise.

// The parts share this file's imports, and have none of their own.
part balanced, decks, expected, independent, members, moves, odds, priced, routes, tallies

import ./coupling {
  arrivals, is_coupling, is_maximal, only_follows, only_the_surplus_moves, staying,
}
import ./fraction { Fraction }
import ./lottery { Lottery }
import ./matrix { Cell, Matrix, column_terms }
import ./means { Term, rounds, rounds_over }
import ./nearby
import ./redraw { NoWayOut }
import ./refusal { refusal_for }
import ./scaling {
  all_have_weight, are_shares_of, common_shares, lost_share, old_tickets, option_order, share_of,
}
import ./shortest { nothing_is_shorter, rise, travel }
import ./tickets { Count, StuckBits }
import ./transport {
  Share, Transfer, are_ordered, can_move, has_equal_totals, settles, total_surplus,
}
import ./traps { Trap }
import ./weights { Weights }

// An option's position in `shares` is its number in the lotteries. Only a nearby plan has prices,
// which show that it's the shortest.
pub type Plan<Option: Key + Copy + Owned> {
  shares: Map<Option, Share>,
  lotteries: List<Lottery>,
  ticket_count: Count,
  moving_count: Count,
  prices: ProofOnly<List<i128>>,
} where ticket_count >= 1
  claim @ticket_count == old_tickets(@shares) and has_equal_totals(@shares.values())
  claim all_have_weight(@shares)
  claim is_coupling(@lotteries, @shares.values()) and is_maximal(@lotteries, @shares.values())
  claim every lottery in @lotteries { lottery.has_one_block_each() }
  claim @moving_count == @ticket_count - staying(@lotteries)

// Returns a plan that moves as few members as any can. The options that shrank fill the ones that
// grew in order: first those with an old weight, as `before` lists them, and then the rest, as
// `after` lists them.
pub fn Plan.new(before: Weights<Option>, after: Weights<Option>) -> Plan<Option> {
  claim result.is_between(before, after)
  claim never panics
  claim terminates

  shares = common_shares(before, after)
  numbered = shares.values()
  Plan.from_transfers(before, after, shares, numbered, transport.in_order(numbered), proof_only([]))
}

// Returns a plan that moves just as few members as `Plan.new` does, and has the least expected
// distance of all the plans that do.
//
// `distance(from, to)` can be any cost, even a negative or a one-way one. It's called once for each
// pair of an option that shrank and one that grew, and each answer takes 8 bytes while this runs.
pub fn Plan.nearby<Option: Key + Copy + Owned, E>(
  before: Weights<Option>,
  after: Weights<Option>,
  distance: fn(Option, Option) -> Int fails E,
) -> Plan<Option> fails E {
  claim if succeeds { result.is_between(before, after) }

  // `priced_is_shortest` goes on from here. It isn't cited here, since every program that calls
  // this function would then have to prove it again.
  claim if succeeds {
    every from in 0..result.shares.size {
      every to in 0..result.shares.size {
        if can_move(result.shares.values(), from, to) {
          distance(result.shares.key_at(from), result.shares.key_at(to)) returns length
            and result.is_priced(from, to, length)
        }
      }
    }
  }

  Plan.nearby_with_bars(before, after, (from, to) => distance(from, to)) catch NoWayOut(_) {
    panic("there's always a plan if nothing is barred")
  }
}

// Like `Plan.nearby`, but `distance(from, to)` may return none for "never", which bars that route
// in that direction. The plan is the nearest of those that move as few members and use no barred
// route. If there isn't one, this fails, and doesn't move more members to get around the bars.
pub fn Plan.nearby_with_bars<Option: Key + Copy + Owned, E>(
  before: Weights<Option>,
  after: Weights<Option>,
  distance: fn(Option, Option) -> Int? fails E,
) -> Plan<Option> fails E | NoWayOut<Option> {
  claim if succeeds { result.is_between(before, after) }

  claim if succeeds {
    every from in 0..result.shares.size {
      every to in 0..result.shares.size {
        if can_move(result.shares.values(), from, to) {
          distance(result.shares.key_at(from), result.shares.key_at(to)) returns length
            and result.is_priced(from, to, length)
        }
      }
    }
  }

  shares = common_shares(before, after)
  numbered = shares.values()
  nearest = nearby.transfers(numbered, (from, to) => {
    distance(shares.key_at(from), shares.key_at(to))
  }) catch Trap(trap) {
    fail refusal_for(trap, shares, before, after)
  }

  Plan.from_transfers(before, after, shares, numbered, nearest.transfers, nearest.prices)
}

// Each option keeps all that it can, and the transfers say where the rest goes. The caller already
// has the shares as a list, and passes that as `numbered` to save a copy.
fn Plan.from_transfers(
  before: Weights<Option>,
  after: Weights<Option>,
  take shares: Map<Option, Share>,
  numbered: [Share],
  transfers: [Transfer],
  take prices: ProofOnly<List<i128>>,
) -> Plan<Option> {
  proved require numbered == shares.values() and has_equal_totals(numbered)
  proved require old_tickets(shares) == before.total * after.total and all_have_weight(shares)
  proved require settles(transfers, numbered) and are_ordered(transfers)

  claim identical(result.shares, old shares) and result.prices == old prices
  claim only_follows(result.lotteries, transfers)

  ticket_count: Count = i128(before.total) * after.total
  lotteries = coupling.build(numbered, transfers)
  prove numbered.sum(share => share.before) == ticket_count
  proof only_the_surplus_moves(lotteries, numbered)
  Plan { shares, lotteries, ticket_count, moving_count: total_surplus(numbered), prices }
}

// Returns the share of members that's expected to move, if they follow the old weights. This is the
// total variation distance between the two sets of weights.
pub fn Plan.turnover(self) -> Fraction {
  claim @has_turnover(result)

  Fraction(@moving_count, @ticket_count)
}

// The plan leads from these old weights to these new ones.
pub spec fn Plan.is_between(self, before: Weights<Option>, after: Weights<Option>) -> Bool {
  @ticket_count == before.total * after.total
    and are_shares_of(@shares, before, after)
    and @shares.keys() == option_order(before, after)
}
