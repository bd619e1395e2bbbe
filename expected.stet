// Works out how many moves to expect from a list of assignments.

part of plan

// Returns how many moves to expect from redrawing these very assignments, whether or not they
// follow the old weights. The fraction can grow by a few bytes for each shrinking option that has
// members, and putting it in lowest terms takes time that's quadratic in its length.
pub fn Plan.expected_moves(self, assignments: [Option]) -> Fraction fails UnknownOption {
  claim succeeds == every option in assignments { @knows(option) }
  claim if fails UnknownOption(refusal) { @is_first_unknown(assignments, refusal.member) }
  claim if succeeds {
    result.equals(assignments.sum(option => @chance_of_leaving(option)), @whole())
  }

  // How many members each option has, by its number.
  var counts = Map<Size, Int>()
  for member, option in assignments {
    invariant every done in assignments[..member] { @knows(done) }
    invariant every number, count in counts { number < @shares.size and 0 <= count <= member }
    invariant assignments[..member].sum(done => @chance_of_leaving(done))
      == @leaving_from(counts.entry_list())

    number = @number_of(option) else fail UnknownOption { member }
    counts.increment(number)
  }

  var terms = List<Term>()
  for number, count in counts {
    invariant means.all_divide(terms, @whole())
    invariant means.total(terms, @whole()) + @leaving_from(_rest.entry_list())
      == @leaving_from(counts.entry_list())

    if @shares.value_at(number).surplus() > 0 { terms.push(@moves_from(number, count)) }
  }

  expected = means.sum_of(terms)
  proof means.adds_up_over(expected, terms, @whole())
  expected
}

// Returns how many moves to expect from this many members on an option that shrank.
fn Plan.moves_from(self, number: Size, count: Size) -> Term {
  require number < @shares.size, @shares.value_at(number).surplus() > 0

  claim result.divides(@whole()) and result.part_of(@whole()) == count * @leaving(number)

  share = @shares.value_at(number)
  proof size_divides_product(@lotteries, number)
  Term { members: count, tickets: share.surplus(), out_of: share.before }
}

// Chances are counted out of this, since every lottery's size divides it.
pub spec fn Plan.whole(self) -> Int { product_of_sizes(@lotteries) }

// The chance that a member leaves an option, out of `whole`.
pub spec fn Plan.chance_of_leaving(self, option: Option) -> Int { @leaving(@number(option)) }

spec fn Plan.leaving(self, number: Int) -> Int {
  lottery = @lotteries.get(number) else return 0
  if lottery.ticket_count == 0 { return 0 }
  (lottery.ticket_count - lottery.tickets_for(number)) * (@whole() / lottery.ticket_count)
}

spec fn Plan.leaving_from(self, counts: [MapEntry<Size, Int>]) -> Int {
  counts.sum(entry => entry.value * @leaving(entry.key))
}

spec fn product_of_sizes(lotteries: [Lottery]) -> Int {
  claim result >= 1

  last = lotteries.last() else return 1
  product_of_sizes(lotteries[..lotteries.size - 1]) * max(last.ticket_count, 1)
}

proof fn size_divides_product(lotteries: [Lottery], at: Int) {
  require 0 <= at < lotteries.size, lotteries[at].ticket_count > 0

  spec size = lotteries[at].ticket_count

  claim product_of_sizes(lotteries) / size * size == product_of_sizes(lotteries)

  spec earlier = lotteries[..lotteries.size - 1]
  if at < earlier.size { size_divides_product(earlier, at) }
}
