// Carries probability over the shortest total distance.

import ./costs { Costs }
import ./shortest { rise }
import ./shuffled
import ./simplex { Solution }
import ./transport { Share, Transfer, are_ordered, can_move, is_downhill, received, sent, settles }
import ./traps { Trap }

// `prices` has one for each option, and shows that no other transfers are shorter.
pub data Nearest { transfers: List<Transfer>, prices: ProofOnly<List<i128>> }

// Asks for the distance once for each pair of an option that shrank and one that grew. None
// bars the route, and this fails with a Trap if the bars leave no way.
pub fn transfers<E>(shares: [Share], distance: fn(Size, Size) -> Int? fails E) -> Nearest {
  claim if succeeds {
    settles(result.transfers, shares) and are_ordered(result.transfers)
  }

  claim if succeeds {
    every from in 0..shares.size {
      every to in 0..shares.size {
        if can_move(shares, from, to) {
          distance(from, to) returns length and result.is_priced(from, to, length)
        }
      }
    }
  }

  claim if fails Trap(trap) {
    trap.shut_in.loses(shares) and trap.shut_out.gains(shares) and every from in 0..shares.size {
      every to in 0..shares.size {
        if can_move(shares, from, to) and trap.is_crossed(from, to) {
          distance(from, to) returns length and length is none
        }
      }
    }
  }

  (shrunk, grown) = sides(shares)
  costs = Costs.new(shrunk.size, grown.size, (from, to) => distance(shrunk[from], grown[to]))
  solve(shares, shrunk, grown, costs)
}

// This is kept apart from the distance, since a program proves `transfers` again for each one.
fn solve(shares: [Share], shrunk: [Size], grown: [Size], costs: Costs) -> Nearest {
  require costs.supply_count == shrunk.size, costs.demand_count == grown.size
  proved require lists_once(shrunk, shares, share => share.after < share.before)
  proved require lists_once(grown, shares, share => share.after > share.before)

  claim if succeeds {
    settles(result.transfers, shares) and are_ordered(result.transfers)
  }

  claim if succeeds {
    every i, from in shrunk {
      every j, to in grown { result.is_priced(from, to, costs.between(i, j)) }
    }
  }

  claim if fails Trap(trap) {
    trap.shut_in.loses(shares) and trap.shut_out.gains(shares) and every i, from in shrunk {
      every j, to in grown {
        if trap.is_crossed(from, to) { costs.between(i, j) is none }
      }
    }
  }

  // An option's place is its position in whichever of the two lists it's in.
  spec places = range_list(0, shares.size).map(i => shrunk.find(i) else (grown.find(i) else 0))
  supplies = shrunk.map(option => shares[option].surplus())
  demands = grown.map(option => shares[option].shortfall())
  solution = simplex.cheapest(supplies, demands, costs)
  var found = solution.transfers.map(cell => Transfer {
    from: shrunk[cell.from],
    to: grown[cell.to],
    amount: cell.amount,
  })

  found.sort_by(transfer => (transfer.from, transfer.to))

  // The solver isn't proved, so these keep a bug in it from ever skewing the odds, refusing a
  // plan that exists, crossing a bar, or sending people farther than they need go.
  if not is_settlement(found, shares) {
    trap = traps.find(shares, shrunk, grown, costs, solution.transfers)
    if not trap.holds(shares, shrunk, grown, costs) { panic("the nearest transfers don't add up") }
    fail trap
  }

  if not is_cheapest(solution, costs) { panic("the transfers aren't the nearest") }
  spec prices = range_list(0, shares.size).map(i => {
    side = if shares[i].after < shares[i].before {
      solution.supply_prices
    } else {
      solution.demand_prices
    }

    side.get(places[i]) else 0
  })

  prove every i, from in shrunk {
    every j, to in grown {
      rise(prices, from, to) == solution.demand_prices[j] - solution.supply_prices[i]
    }
  }

  Nearest { transfers: found, prices: proof_only(prices) }
}

// Returns the options that shrank and the ones that grew, in an order that suits the solver.
fn sides(shares: [Share]) -> (List<Size>, List<Size>) {
  claim lists_once(result.0, shares, share => share.after < share.before)
  claim lists_once(result.1, shares, share => share.after > share.before)

  var shrunk = List<Size>(), grown = List<Size>()
  for option, share in shares {
    if share.after < share.before { shrunk.push(option) }
    if share.after > share.before { grown.push(option) }
  }

  shuffled.rows(edit shrunk, edit grown)
  (shrunk, grown)
}

spec fn lists_once(options: [Size], shares: [Share], is_wanted: fn(Share) -> Bool) -> Bool {
  options.all_distinct(option => option)
    and (every option in options { option < shares.size and is_wanted(shares[option]) })
    and every i, share in shares {
      if is_wanted(share) {
        any option in options { option == i }
      }
    }
}

// Between these two options, the price rises by no more than the distance, and by exactly that if a
// transfer leads there. None does if the route is barred.
pub spec fn Nearest.is_priced(self, from: Int, to: Int, distance: Int?) -> Bool {
  (if distance is some(length) { rise(@prices, from, to) <= length })
    and every transfer in @transfers {
      if transfer.from == from and transfer.to == to {
        distance is some(length) and rise(@prices, from, to) == length
      }
    }
}

fn is_settlement(proposed: [Transfer], shares: [Share]) -> Bool {
  claim if result { settles(proposed, shares) and are_ordered(proposed) }

  var unsent = shares.map(share => share.surplus()), unmet = shares.map(share => share.shortfall())
  for at, transfer in proposed {
    invariant are_ordered(proposed[..at])
    invariant every earlier in proposed[..at] { is_downhill(earlier, shares) }
    invariant every i, share in shares {
      0 <= unsent[i] <= share.surplus() and unsent[i] == share.surplus() - sent(proposed[..at], i)
    }

    invariant every i, share in shares {
      0 <= unmet[i] <= share.shortfall()
        and unmet[i] == share.shortfall() - received(proposed[..at], i)
    }

    if at > 0 and (proposed[at - 1].from, proposed[at - 1].to) >= (transfer.from, transfer.to) {
      return false
    }

    if transfer.from >= shares.size or transfer.to >= shares.size { return false }
    if not (0 < transfer.amount <= min(unsent[transfer.from], unmet[transfer.to])) { return false }
    unsent[transfer.from] -= transfer.amount
    unmet[transfer.to] -= transfer.amount
  }

  unsent.all(left => left == 0) and unmet.all(left => left == 0)
}

// The price never rises by more than the cost, and rises by exactly that along each transfer. So no
// transfer takes a barred route, which has no cost.
fn is_cheapest(solution: Solution, costs: Costs) -> Bool {
  claim if result { has_fair_prices(solution, costs) }

  (lows, highs) = (solution.supply_prices[..], solution.demand_prices[..])
  if lows.size != costs.supply_count or highs.size != costs.demand_count { return false }
  for from, low in lows {
    for to, high in highs {
      if costs.between(from, to) is some(cost) and high - low > cost { return false }
    }
  }

  solution.transfers.all(cell => {
    costs.between(cell.from, cell.to) is some(cost) and highs[cell.to] - lows[cell.from] == cost
  })
}

spec fn has_fair_prices(solution: Solution, costs: Costs) -> Bool {
  (lows, highs) = (solution.supply_prices, solution.demand_prices)
  lows.size == costs.supply_count
    and highs.size == costs.demand_count
    and (every from, low in lows {
      every to, high in highs {
        if costs.between(from, to) is some(cost) { high - low <= cost }
      }
    })
    and every cell in solution.transfers {
      cell.from < lows.size
        and cell.to < highs.size
        and costs.between(cell.from, cell.to) is some(cost)
        and highs[cell.to] - lows[cell.from] == cost
    }
}
