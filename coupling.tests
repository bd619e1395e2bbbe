import ./transport

type Few = Int where 0 <= it <= 5

test "drawing each ticket once turns the old counts into the new" (counts: List<(Few, Few)>) {
  // The mirror images make the two totals equal.
  shares = counts.map(((before, after)) => Share { before, after })
    + counts.map(((after, before)) => Share { before, after })

  var arrived = List.filled(shares.size, 0), stayed = List.filled(shares.size, 0)
  for from, lottery in build(shares, transport.in_order(shares)) {
    expect lottery.ticket_count == shares[from].before
    for ticket in 0..Int(lottery.ticket_count) {
      to = lottery.outcome(ticket)
      arrived[to] += 1
      if to == from { stayed[to] += 1 }
    }
  }

  expect arrived == shares.map(share => Int(share.after))
  expect stayed == shares.map(share => Int(min(share.before, share.after)))
}
