// Carries probability from the options that shrank to the ones that grew. Options are numbered, and
// probability is counted in tickets.

import ./tickets { Count, max_count }

// How many tickets an option holds under the old weights and under the new, out of the same total.
pub data Share { before: Count, after: Count }

pub fn Share.surplus(self) -> Count { max(@before - @after, 0) }
pub fn Share.shortfall(self) -> Count { max(@after - @before, 0) }

pub fn total_surplus(shares: [Share]) -> Count {
  proved require shares.sum(share => share.before) <= max_count

  claim result == shares.sum(share => share.surplus())

  var total: Count = 0
  for at, share in shares {
    invariant total <= shares[..at].sum(done => done.before)

    total += share.surplus()
  }

  total
}

pub data Transfer { from: Size, to: Size, amount: Count }

pub fn Transfer.reversed(self) -> Transfer { Transfer { from: @to, to: @from, amount: @amount } }

// Gives the first surplus to the first shortfall, and so on, which is the northwest corner rule.
pub fn in_order(shares: [Share]) -> List<Transfer> {
  proved require has_equal_totals(shares)

  claim settles(result, shares) and are_ordered(result)

  // What's left of each option's surplus, or minus what's left of its shortfall.
  var gaps = shares.map(share => share.before - share.after)
  var transfers = List<Transfer>(), from = 0, to = 0
  while from < gaps.size and to < gaps.size {
    invariant gaps.size == shares.size and gaps.sum() == 0 and 0 <= from and 0 <= to
    invariant every i in 0..from { gaps[i] <= 0 }
    invariant every i in 0..to { gaps[i] >= 0 }
    invariant are_ordered(transfers) and every done in transfers {
      done.from <= from
        and done.to <= to
        and (done.from < from or done.to < to or gaps[from] == 0 or gaps[to] == 0)
    }

    invariant every i, share in shares {
      sent(transfers, i) + max(gaps[i], 0) == share.surplus()
        and received(transfers, i) + max(-gaps[i], 0) == share.shortfall()
        and sent(transfers, i) >= 0
        and received(transfers, i) >= 0
    }

    decreases 2 * gaps.size - from - to + gaps.count(gap => gap != 0)

    if gaps[from] <= 0 {
      from += 1
    } else if gaps[to] >= 0 {
      to += 1
    } else {
      amount = min(gaps[from], -gaps[to])
      transfers.push(Transfer { from, to, amount })
      gaps[from] -= amount
      gaps[to] += amount
    }
  }

  prove every gap in gaps { gap == 0 }
  transfers
}

pub spec fn has_equal_totals(shares: [Share]) -> Bool {
  shares.sum(share => share.before - share.after) == 0
}

// The transfers take exactly each surplus, and fill exactly each shortfall.
pub spec fn settles(transfers: [Transfer], shares: [Share]) -> Bool {
  (every transfer in transfers { is_downhill(transfer, shares) }) and every i, share in shares {
    sent(transfers, i) == share.surplus() and received(transfers, i) == share.shortfall()
  }
}

// The transfers are sorted by `from` and then by `to`, and no two have the same of both.
pub spec fn are_ordered(transfers: [Transfer]) -> Bool {
  every i, later in transfers {
    every j in 0..i {
      transfers[j].from < later.from
        or (transfers[j].from == later.from and transfers[j].to < later.to)
    }
  }
}

pub spec fn is_downhill(transfer: Transfer, shares: [Share]) -> Bool {
  can_move(shares, transfer.from, transfer.to)
}

// The first option shrank, and the second grew.
pub spec fn can_move(shares: [Share], from: Int, to: Int) -> Bool {
  0 <= from < shares.size
    and shares[from].after < shares[from].before
    and 0 <= to < shares.size
    and shares[to].after > shares[to].before
}

pub spec fn sent(transfers: [Transfer], from: Int) -> Int {
  transfers.sum(transfer => if transfer.from == from { transfer.amount } else { 0 })
}

pub spec fn received(transfers: [Transfer], to: Int) -> Int {
  transfers.sum(transfer => if transfer.to == to { transfer.amount } else { 0 })
}
