// Says what it means for a plan to be the shortest, and why its prices show that it is. This file
// is only for proofs.

part of plan

// No other way to deal out the tickets avoids the bars, and moves as few members over a shorter
// distance.
pub spec fn Plan.is_shortest(
  self,
  table: Map<(Option, Option), Int>,
  bars: Set<(Option, Option)>,
) -> Bool {
  every other: List<Lottery> {
    if @is_rival(other, bars) {
      travel(@lotteries, (from, to) => looked_up(table, @shares, from, to))
        <= travel(other, (from, to) => looked_up(table, @shares, from, to))
    }
  }
}

spec fn Plan.is_rival(self, other: [Lottery], bars: Set<(Option, Option)>) -> Bool {
  is_coupling(other, @shares.values())
    and staying(other) >= staying(@lotteries)
    and every from in 0..@shares.size {
      every to in 0..@shares.size {
        if from != to and @is_barred(bars, from, to) { other[from].tickets_for(to) == 0 }
      }
    }
}

spec fn Plan.is_barred(self, bars: Set<(Option, Option)>, from: Int, to: Int) -> Bool {
  0 <= from < @shares.size
    and 0 <= to < @shares.size
    and bars.has((@shares.key_at(from), @shares.key_at(to)))
}

// No ticket leads along a barred route. Staying put isn't a route.
pub spec fn Plan.avoids(self, bars: Set<(Option, Option)>) -> Bool {
  every from: Option {
    every to: Option {
      if from != to and bars.has((from, to)) { @tickets_between(from, to) == 0 }
    }
  }
}

// Between these two options, the price rises by no more than the distance, and by exactly that if
// any ticket leads there. None does if the route is barred.
spec fn Plan.is_priced(self, from: Int, to: Int, distance: Int?) -> Bool {
  0 <= from < @lotteries.size
    and if distance is some(length) {
      rise(@prices, from, to) <= length
        and (@lotteries[from].tickets_for(to) == 0 or rise(@prices, from, to) == length)
    } else {
      @lotteries[from].tickets_for(to) == 0
    }
}

pub spec fn Plan.has_prices(
  self,
  table: Map<(Option, Option), Int>,
  bars: Set<(Option, Option)>,
) -> Bool {
  every from in 0..@shares.size {
    every to in 0..@shares.size {
      if can_move(@shares.values(), from, to) {
        if @is_barred(bars, from, to) {
          @is_priced(from, to, none)
        } else {
          @is_priced(from, to, looked_up(table, @shares, from, to))
        }
      }
    }
  }
}

pub proof fn priced_is_shortest<Option: Key + Copy + Owned>(
  plan: Plan<Option>,
  table: Map<(Option, Option), Int>,
  bars: Set<(Option, Option)>,
) {
  require plan.has_prices(table, bars)

  claim plan.is_shortest(table, bars) and plan.avoids(bars)

  prove every other: List<Lottery> {
    if plan.is_rival(other, bars) {
      travel(plan.lotteries, (from, to) => looked_up(table, plan.shares, from, to))
        <= travel(other, (from, to) => looked_up(table, plan.shares, from, to))
    }
  } by {
    nothing_is_shorter(
      plan.lotteries,
      other,
      plan.shares.values(),
      plan.prices,
      (from, to) => looked_up(table, plan.shares, from, to),
    )
  }
}

// The distance between two options, by their numbers.
spec fn looked_up<Option: Key + Copy + Owned>(
  table: Map<(Option, Option), Int>,
  shares: Map<Option, Share>,
  from: Int,
  to: Int,
) -> Int {
  if not (0 <= from < shares.size and 0 <= to < shares.size) { return 0 }
  table.get((shares.key_at(from), shares.key_at(to))) else 0
}
