// Applies a plan to each member by themselves.

part of plan

// Draws each member's next option, independently of the others.
//
// next_bits has to return 64 fresh random bits on each call. Bits that made these assignments
// aren't fresh, so don't use a seed twice. It's only called for members whose next option is in
// doubt, and in their order, so a long list can be redrawn in batches with the same result.
pub fn Plan.redraw<Option: Key + Copy + Owned, E>(
  self,
  assignments: [Option],
  next_bits: fn() -> u64 fails E,
) -> Redrawn<Option> fails E | UnknownOption | StuckBits {
  claim if succeeds {
    result.assignments.size == assignments.size
      and (every member, from in assignments { @allows(from, result.assignments[member]) })
      and are_differences(result.moves, assignments, result.assignments)
  }

  claim if succeeds { @has_turnover(result.turnover) }

  // Each member gets a draw of their own, from their own option, and ends where it says.
  claim before Plan<Option>.draw_destination(drawn_by, from, _) {
    member = Plan.draw_destination.calls.size
    identical(drawn_by, self) and member < assignments.size and from == @number(assignments[member])
  }

  claim if succeeds { @are_drawn(result.assignments) }

  claim if fails UnknownOption(refusal) { @is_first_unknown(assignments, refusal.member) }
  claim if fails StuckBits(_) and tickets.next_word never failed { tickets.draw failed _ }

  var next = List<Option>(), moves = List<Move<Option>>()
  for member, current in assignments {
    // The moves so far account for every change among the members that are done.
    invariant next.size == member and are_differences(moves, assignments[..member], next)
    invariant every i, to in next { @allows(assignments[i], to) }
    invariant @are_drawn(next)
    invariant every done in assignments[..member] { @knows(done) }

    from = @number_of(current) else fail UnknownOption { member }
    to = @draw_destination(from, () => next_bits())
    next.push(@shares.key_at(to))
    if to != from {
      moves.push(Move { member, from: current, to: @shares.key_at(to) })
    }
  }

  Redrawn { assignments: next, moves, turnover: @turnover() }
}

fn Plan.draw_destination<Option: Key + Copy + Owned, E>(
  self,
  from: Size,
  next_bits: fn() -> u64 fails E,
) -> Size {
  require from < @shares.size

  claim if succeeds { @leads(from, result) }

  // The member goes where one ticket says, which is drawn from their option's whole lottery. None
  // is drawn if the tickets all say the same.
  claim tickets.draw.calls.size <= 1
  claim before tickets.draw(count, _) { count == @lotteries[from].ticket_count }
  claim if succeeds {
    if tickets.draw called {
      any tickets.draw(_, _) returned ticket { @lotteries[from].gives(ticket, result) }
    } else {
      @lotteries[from].tickets_for(result) == @lotteries[from].ticket_count
    }
  }

  if @sure_destination(from) is some(to) { return to }
  lottery = @lotteries[from]
  lottery.outcome(tickets.draw(lottery.ticket_count, () => next_bits()))
}

// The options are the destinations that have been drawn, in order.
spec fn Plan.are_drawn(self, options: [Option]) -> Bool {
  draws = Plan.draw_destination.calls
  draws.size == options.size
    and every i, option in options { draws[i].result is some(to) and to == @number(option) }
}
