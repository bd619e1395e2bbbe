// Works out how many moves to expect from a list of assignments.

part of plan

// Returns how many moves to expect from redrawing these very assignments, whether or not they
// follow the old weights. The fraction can grow by a few bytes for each shrinking option that has
// members, and putting it in lowest terms takes time that's quadratic in its length.
pub fn Plan.expected_moves(self, assignments: [Option]) -> Fraction fails UnknownOption {
  claim succeeds == every option in assignments { @knows(option) }
  claim if fails UnknownOption(refusal) { @is_first_unknown(assignments, refusal.member) }
  claim if succeeds {
    result.equals(assignments.sum(option => @chance_of_leaving(option)), @whole())
  }

  // How many members each option has, by its number.
  var counts = Map<Size, Int>()
  for member, option in assignments {
    invariant every done in assignments[..member] { @knows(done) }
    invariant every number, count in counts { number < @shares.size and 0 <= count <= member }
    invariant assignments[..member].sum(done => @chance_of_leaving(done))
      == @leaving_from(counts.entry_list())

    number = @number_of(option) else fail UnknownOption { member }
    counts.increment(number)
  }

  var terms = List<Term>()
  for number, count in counts {
    invariant means.all_divide(terms, @whole())
    invariant means.total(terms, @whole()) + @leaving_from(_rest.entry_list())
      == @leaving_from(counts.entry_list())

    if @shares.value_at(number).surplus() > 0 { terms.push(@moves_from(number, count)) }
  }

  expected = means.sum_of(terms)
  proof means.adds_up_over(expected, terms, @whole())
  expected
}

// Returns how many moves to expect from this many members on an option that shrank.
fn Plan.moves_from(self, number: Size, count: Size) -> Term {
  require number < @shares.size, @shares.value_at(number).surplus() > 0

  claim result.divides(@whole()) and result.part_of(@whole()) == count * @leaving(number)

  share = @shares.value_at(number)
  proof size_divides_product(@lotteries, number)
  Term { members: count, tickets: share.surplus(), out_of: share.before }
}

spec fn Plan.leaving_from(self, counts: [MapEntry<Size, Int>]) -> Int {
  counts.sum(entry => entry.value * @leaving(entry.key))
}
