// A coupling gives each option a lottery, which says where a member on that option goes next.

import ./lottery { Lottery }
import ./transport { Share, Transfer, are_ordered, received, sent, settles }

// Each option keeps all the tickets that it can, and the transfers say where the rest go.
pub fn build(shares: [Share], transfers: [Transfer]) -> List<Lottery> {
  proved require settles(transfers, shares) and are_ordered(transfers)

  claim is_coupling(result, shares) and is_maximal(result, shares)
  claim every lottery in result { lottery.has_one_block_each() }
  claim only_follows(result, transfers)

  var lotteries = List<Lottery>()
  for option, share in shares {
    invariant every i, lottery in lotteries {
      lottery.ticket_count == kept(shares[i]) and every j: Int {
        lottery.tickets_for(j) == if j == i { kept(shares[i]) } else { 0 }
      }
    }

    var lottery = Lottery.new()
    lottery.add(option, min(share.before, share.after))
    lotteries.push(lottery)
  }

  for at, transfer in transfers {
    invariant every i, share in shares {
      lotteries[i].ticket_count == kept(share) + sent(transfers[..at], i)
    }

    invariant every i, share in shares {
      arrivals(lotteries, i) == kept(share) + received(transfers[..at], i)
    }

    invariant only_follows(lotteries, transfers[..at])

    prove lotteries[transfer.from].tickets_for(transfer.to) == 0
    lotteries[transfer.from].add(transfer.to, transfer.amount)
  }

  lotteries
}

// Members who were spread by the old shares end up spread by the new ones.
pub spec fn is_coupling(lotteries: [Lottery], shares: [Share]) -> Bool {
  lotteries.size == shares.size and every i, share in shares {
    lotteries[i].ticket_count == share.before and arrivals(lotteries, i) == share.after
  }
}

// Every option keeps all that it can, and members only go from one that shrank to one that grew.
pub spec fn is_maximal(lotteries: [Lottery], shares: [Share]) -> Bool {
  lotteries.size == shares.size and every i, share in shares {
    lotteries[i].tickets_for(i) == kept(share) and every j: Int {
      if j != i and lotteries[i].tickets_for(j) > 0 {
        share.after < share.before and 0 <= j < shares.size and shares[j].after > shares[j].before
      }
    }
  }
}

// Members only move where one of the transfers leads.
pub spec fn only_follows(lotteries: [Lottery], transfers: [Transfer]) -> Bool {
  every from, lottery in lotteries {
    every to: Int {
      if to != from and lottery.tickets_for(to) > 0 {
        any transfer in transfers { transfer.from == from and transfer.to == to }
      }
    }
  }
}

// No other coupling keeps more members on any option than a maximal one does.
pub proof fn nothing_keeps_more(best: [Lottery], other: [Lottery], shares: [Share], option: Int) {
  require is_maximal(best, shares), is_coupling(other, shares), 0 <= option < shares.size

  claim other[option].tickets_for(option) <= best[option].tickets_for(option)
}

// The tickets that a maximal coupling moves are the ones that the options have to spare.
pub proof fn only_the_surplus_moves(lotteries: [Lottery], shares: [Share]) {
  require is_maximal(lotteries, shares)

  claim shares.sum(share => share.before) - staying(lotteries)
    == shares.sum(share => share.surplus())

  prove staying(lotteries) == shares.sum(share => kept(share))
}

spec fn kept(share: Share) -> Int { min(share.before, share.after) }

// How many tickets lead to an option, in all the lotteries together.
pub spec fn arrivals(lotteries: [Lottery], option: Int) -> Int {
  lotteries.sum(lottery => lottery.tickets_for(option))
}

// How many tickets leave a member where they are, in all the lotteries together.
pub spec fn staying(lotteries: [Lottery]) -> Int {
  range_list(0, lotteries.size).sum(option => lotteries[option].tickets_for(option))
}
