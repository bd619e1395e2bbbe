// Why prices can show that a coupling is the shortest. This file has only proofs.
//
// Give each option a price. Every coupling of the same shares raises its tickets' prices by the
// same total. So if no move raises the price by more than its distance, that total is a lower
// bound, and a coupling whose moves each raise it by exactly their distance meets the bound.

import ./coupling { arrivals, is_coupling, is_maximal, staying }
import ./lottery { Lottery, outcomes_share_the_tickets }
import ./transport { Share, can_move, has_equal_totals }

// The distance that all the tickets travel between them. Staying costs nothing.
pub spec fn travel(lotteries: [Lottery], distance: fn(Int, Int) -> Int) -> Int {
  options = range_list(0, lotteries.size)
  options.sum(from => options.sum(to => leaving(lotteries, from, to) * distance(from, to)))
}

// No coupling that keeps as many tickets in place travels less than one that has such prices. They
// needn't hold on a route that neither coupling takes, such as a barred one.
pub proof fn nothing_is_shorter(
  best: [Lottery],
  other: [Lottery],
  shares: [Share],
  prices: [i128],
  distance: fn(Int, Int) -> Int,
) {
  require has_equal_totals(shares), is_coupling(best, shares), is_maximal(best, shares)
  require is_coupling(other, shares), staying(other) >= staying(best)
  require every from in 0..shares.size {
    every to in 0..shares.size {
      if can_move(shares, from, to) {
        (flow(other, from, to) == 0 or rise(prices, from, to) <= distance(from, to))
          and (flow(best, from, to) == 0 or rise(prices, from, to) == distance(from, to))
      }
    }
  }

  claim travel(best, distance) <= travel(other, distance)

  spec options = range_list(0, shares.size)
  keeps_all_it_can(best, other, shares)
  rise_is_fixed(best, shares, prices)
  rise_is_fixed(other, shares, prices)
  prove every from in 0..shares.size {
    options.sum(to => leaving(best, from, to) * distance(from, to)) == rise_from(best, prices, from)
  } by {
    sum_same(
      options,
      to => leaving(best, from, to) * distance(from, to),
      to => flow(best, from, to) * rise(prices, from, to),
    )
  }

  prove every from in 0..shares.size {
    rise_from(other, prices, from)
      <= options.sum(to => leaving(other, from, to) * distance(from, to))
  } by {
    prove every to in 0..shares.size {
      flow(other, from, to) * rise(prices, from, to)
        <= leaving(other, from, to) * distance(from, to)
    } by {
      if leaving(other, from, to) > 0 { only_moves_downhill(other, shares, from, to) }
    }
  }

  prove travel(best, distance) == options.sum(from => rise_from(best, prices, from))
  prove options.sum(from => rise_from(other, prices, from)) <= travel(other, distance)
}

// How many tickets start on one option and end on another, or on the same one.
spec fn flow(lotteries: [Lottery], from: Int, to: Int) -> Int {
  claim result >= 0

  if lotteries.get(from) is some(lottery) { lottery.tickets_for(to) } else { 0 }
}

spec fn leaving(lotteries: [Lottery], from: Int, to: Int) -> Int {
  if from == to { 0 } else { flow(lotteries, from, to) }
}

spec fn price(prices: [i128], option: Int) -> Int { prices.get(option) else 0 }

pub spec fn rise(prices: [i128], from: Int, to: Int) -> Int {
  price(prices, to) - price(prices, from)
}

// How much the price rises in all, for the tickets that start on one option.
spec fn rise_from(lotteries: [Lottery], prices: [i128], from: Int) -> Int {
  range_list(0, lotteries.size).sum(to => flow(lotteries, from, to) * rise(prices, from, to))
}

spec fn share_at(shares: [Share], option: Int) -> Share {
  shares.get(option) else Share { before: 0, after: 0 }
}

spec fn keeps_all(lotteries: [Lottery], shares: [Share]) -> Bool {
  every i, share in shares { flow(lotteries, i, i) == min(share.before, share.after) }
}

// Keeping as many in all means keeping as many on each option.
proof fn keeps_all_it_can(best: [Lottery], other: [Lottery], shares: [Share]) {
  require is_maximal(best, shares), is_coupling(other, shares), staying(other) >= staying(best)

  claim keeps_all(other, shares)

  equal_terms(shares.size, i => flow(other, i, i), i => flow(best, i, i))
}

proof fn only_moves_downhill(lotteries: [Lottery], shares: [Share], from: Int, to: Int) {
  require is_coupling(lotteries, shares), keeps_all(lotteries, shares)
  require 0 <= from < shares.size, 0 <= to < shares.size, leaving(lotteries, from, to) > 0

  claim can_move(shares, from, to)

  outcomes_share_the_tickets(lotteries[from], shares.size)
  two_terms(shares.size, from, to, j => flow(lotteries, from, j))
  two_terms(shares.size, from, to, i => flow(lotteries, i, to))
}

// No ticket leads outside the options, since it takes them all to fill the new shares.
proof fn flows_add_up(lotteries: [Lottery], shares: [Share]) {
  require is_coupling(lotteries, shares), has_equal_totals(shares)

  spec options = range_list(0, shares.size)

  claim every from, share in shares { options.sum(to => flow(lotteries, from, to)) == share.before }
  claim every to, share in shares {
    options.sum(from => flow(lotteries, from, to)) == share.after
  }

  prove every from, share in shares {
    options.sum(to => flow(lotteries, from, to)) <= share.before
  } by {
    outcomes_share_the_tickets(lotteries[from], shares.size)
  }

  prove every to in 0..shares.size {
    options.sum(from => flow(lotteries, from, to)) == arrivals(lotteries, to)
  }

  sum_by_rows_or_columns(
    options,
    options,
    (from, to) => flow(lotteries, from, to),
    from => range_list(0, shares.size).sum(to => flow(lotteries, from, to)),
    to => share_at(shares, to).after,
  )
  equal_terms(
    shares.size,
    from => range_list(0, shares.size).sum(to => flow(lotteries, from, to)),
    from => share_at(shares, from).before,
  )
}

// The total rise depends on the shares alone, and not on the coupling.
proof fn rise_is_fixed(lotteries: [Lottery], shares: [Share], prices: [i128]) {
  require is_coupling(lotteries, shares), has_equal_totals(shares)

  spec options = range_list(0, shares.size)

  claim options.sum(from => rise_from(lotteries, prices, from))
      + options.sum(i => price(prices, i) * share_at(shares, i).before)
    == options.sum(i => price(prices, i) * share_at(shares, i).after)

  flows_add_up(lotteries, shares)
  prove every to, share in shares {
    options.sum(from => flow(lotteries, from, to) * price(prices, to))
      == price(prices, to) * share.after
  } by {
    sum_scaled(
      options,
      price(prices, to),
      from => flow(lotteries, from, to),
      from => flow(lotteries, from, to) * price(prices, to),
    )
  }

  prove every from, share in shares {
    rise_from(lotteries, prices, from) + price(prices, from) * share.before
      == options.sum(to => flow(lotteries, from, to) * price(prices, to))
  } by {
    sum_scaled(
      options,
      price(prices, from),
      to => flow(lotteries, from, to),
      to => flow(lotteries, from, to) * price(prices, from),
    )
  }

  sum_by_rows_or_columns(
    options,
    options,
    (from, to) => flow(lotteries, from, to) * price(prices, to),
    from => rise_from(lotteries, prices, from)
      + price(prices, from) * share_at(shares, from).before,
    to => price(prices, to) * share_at(shares, to).after,
  )
  sums_add(
    shares.size,
    from => rise_from(lotteries, prices, from),
    i => price(prices, i) * share_at(shares, i).before,
  )
}

proof fn sums_add(count: Int, first: fn(Int) -> Int, second: fn(Int) -> Int) {
  spec numbers = range_list(0, count)

  claim numbers.sum(i => first(i) + second(i)) == numbers.sum(first) + numbers.sum(second)
}

proof fn equal_terms(count: Int, low: fn(Int) -> Int, high: fn(Int) -> Int) {
  require every i in 0..count { low(i) <= high(i) }
  require range_list(0, count).sum(low) >= range_list(0, count).sum(high)

  claim every i in 0..count { low(i) == high(i) }
}

proof fn two_terms(count: Int, first: Int, second: Int, term: fn(Int) -> Int) {
  require 0 <= first < count, 0 <= second < count, first != second
  require every i in 0..count { term(i) >= 0 }

  claim term(first) + term(second) <= range_list(0, count).sum(term)

  sum_differs_at(range_list(0, count), first, term, i => if i == first { 0 } else { term(i) })
  sum_differs_at(
    range_list(0, count),
    second,
    i => if i == first { 0 } else { term(i) },
    i => if i == first or i == second { 0 } else { term(i) },
  )
}
