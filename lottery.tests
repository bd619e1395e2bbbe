type Few = Int where 0 <= it <= 4

test "tickets go to outcomes in the order that they were added" (shares: List<(Few, Few)>) {
  var lottery = Lottery.new(), holders = List<Int>()
  for (outcome, amount) in shares {
    lottery.add(outcome, amount)
    holders.grow_by(amount, outcome)
  }

  expect lottery.ticket_count == holders.size
  expect List.filled_by(holders.size, ticket => lottery.outcome(ticket)) == holders
}

test "an outcome is sure if nothing else has a ticket" {
  var lottery = Lottery.new()
  expect lottery.sure_outcome() is none
  lottery.add(1, 0)
  lottery.add(2, 5)
  expect lottery.sure_outcome() == 2
  lottery.add(3, 1)
  expect lottery.sure_outcome() is none
}

test "one ticket in 2^126 is told apart from the rest" {
  var lottery = Lottery.new()
  lottery.add(0, max_count - 1)
  lottery.add(1, 1)
  expect lottery.outcome(max_count - 2) == 0 and lottery.outcome(max_count - 1) == 1
}
