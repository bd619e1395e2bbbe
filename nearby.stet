// Carries probability over the shortest total distance.

import ./simplex
import ./transport { Share, Transfer, are_ordered, is_downhill, received, sent, settles }

// Asks for the distance once for each pair of an option that shrank and one that grew.
pub fn transfers<E>(shares: [Share], distance: fn(Size, Size) -> Int fails E) -> List<Transfer> {
  claim if succeeds { settles(result, shares) and are_ordered(result) }

  var shrunk = List<Size>(), grown = List<Size>()
  for option, share in shares {
    if share.after < share.before { shrunk.push(option) }
    if share.after > share.before { grown.push(option) }
  }

  supplies = shrunk.map(option => shares[option].surplus())
  demands = grown.map(option => shares[option].shortfall())
  found = simplex
    .cheapest(supplies, demands, (from, to) => distance(shrunk[from], grown[to]))
    .map(cell => Transfer { from: shrunk[cell.from], to: grown[cell.to], amount: cell.amount })

  // The solver isn't proved, so this keeps a bug in it from ever skewing the odds.
  if not is_settlement(found, shares) { panic("the nearest transfers don't add up") }
  found
}

fn is_settlement(proposed: [Transfer], shares: [Share]) -> Bool {
  claim if result { settles(proposed, shares) and are_ordered(proposed) }

  var unsent = shares.map(share => share.surplus()), unmet = shares.map(share => share.shortfall())
  for at, transfer in proposed {
    invariant are_ordered(proposed[..at])
    invariant every earlier in proposed[..at] { is_downhill(earlier, shares) }
    invariant every i, share in shares {
      0 <= unsent[i] <= share.surplus() and unsent[i] == share.surplus() - sent(proposed[..at], i)
    }

    invariant every i, share in shares {
      0 <= unmet[i] <= share.shortfall()
        and unmet[i] == share.shortfall() - received(proposed[..at], i)
    }

    if at > 0 and (proposed[at - 1].from, proposed[at - 1].to) >= (transfer.from, transfer.to) {
      return false
    }

    if transfer.from >= shares.size or transfer.to >= shares.size { return false }
    if not (0 < transfer.amount <= min(unsent[transfer.from], unmet[transfer.to])) { return false }
    unsent[transfer.from] -= transfer.amount
    unmet[transfer.to] -= transfer.amount
  }

  unsent.all(left => left == 0) and unmet.all(left => left == 0)
}
