// Applies a plan to the members' assignments.

part of plan

// A member is known by their position in the list of assignments.
pub data Move<Option: Key + Copy + Owned> { member: Size, from: Option, to: Option }

// `moves` lists the members whose assignment changed, in order. `turnover` is the plan's: the share
// of members that was expected to move, and not the share that did.
pub data Redrawn<Option: Key + Copy + Owned> {
  assignments: List<Option>,
  moves: List<Move<Option>>,
  turnover: Fraction,
}

// Draws each member's next option, independently of the others.
//
// next_bits has to return 64 fresh random bits on each call. Bits that made these assignments
// aren't fresh, so don't use a seed twice. It's only called for members whose next option is in
// doubt, and in their order, so a long list can be redrawn in batches with the same result.
pub fn Plan.redraw<Option: Key + Copy + Owned, E>(
  self,
  assignments: [Option],
  next_bits: fn() -> u64 fails E,
) -> Redrawn<Option> fails E | UnknownOption | StuckBits {
  claim if succeeds {
    result.assignments.size == assignments.size
      and (every member, from in assignments { @allows(from, result.assignments[member]) })
      and are_differences(result.moves, assignments, result.assignments)
  }

  claim if succeeds { @has_turnover(result.turnover) }

  // Each member gets a draw of their own, from their own option, and ends where it says.
  claim before Plan<Option>.draw_destination(drawn_by, from, _) {
    member = Plan.draw_destination.calls.size
    identical(drawn_by, self) and member < assignments.size and from == @number(assignments[member])
  }

  claim if succeeds { @are_drawn(result.assignments) }

  claim if fails UnknownOption(refusal) { @is_first_unknown(assignments, refusal.member) }
  claim if fails StuckBits(_) and tickets.next_word never failed { tickets.draw failed _ }

  var next = List<Option>(), moves = List<Move<Option>>()
  for member, current in assignments {
    // The moves so far account for every change among the members that are done.
    invariant next.size == member and are_differences(moves, assignments[..member], next)
    invariant every i, to in next { @allows(assignments[i], to) }
    invariant @are_drawn(next)
    invariant every done in assignments[..member] { @knows(done) }

    from = @number_of(current) else fail UnknownOption { member }
    to = @draw_destination(from, () => next_bits())
    next.push(@shares.key_at(to))
    if to != from {
      moves.push(Move { member, from: current, to: @shares.key_at(to) })
    }
  }

  Redrawn { assignments: next, moves, turnover: @turnover() }
}

fn Plan.draw_destination<Option: Key + Copy + Owned, E>(
  self,
  from: Size,
  next_bits: fn() -> u64 fails E,
) -> Size {
  require from < @shares.size

  claim if succeeds {
    result < @shares.size
      and if @lotteries[from].ticket_count == 0 {
        result == from
      } else {
        @lotteries[from].tickets_for(result) > 0
      }
  }

  // The member goes where one ticket says, which is drawn from their option's whole lottery. None
  // is drawn if the tickets all say the same.
  claim tickets.draw.calls.size <= 1
  claim before tickets.draw(count, _) { count == @lotteries[from].ticket_count }
  claim if succeeds {
    if tickets.draw called {
      any tickets.draw(_, _) returned ticket { @lotteries[from].gives(ticket, result) }
    } else {
      @lotteries[from].tickets_for(result) == @lotteries[from].ticket_count
    }
  }

  lottery = @lotteries[from]

  // The old weights put nobody on a new option, but anyone who's there already can stay.
  if lottery.ticket_count == 0 { return from }
  lottery.sure_outcome() else lottery.outcome(tickets.draw(lottery.ticket_count, () => next_bits()))
}

// The options are the destinations that have been drawn, in order.
spec fn Plan.are_drawn(self, options: [Option]) -> Bool {
  draws = Plan.draw_destination.calls
  draws.size == options.size
    and every i, option in options { draws[i].result is some(to) and to == @number(option) }
}

// A member ends on an option that has a new weight, and only moves from one that shrank to one that
// grew, and that some ticket leads to.
pub spec fn Plan.allows(self, from: Option, to: Option) -> Bool {
  source = share_of(@shares, from)
  target = share_of(@shares, to)
  target.after > 0
    and (from == to or (source.after < source.before and target.after > target.before))
    and (from == to or @tickets_between(from, to) > 0)
}

// The moves list each member whose option differs between the two lists, once and in order.
pub spec fn are_differences<Option: Key + Copy + Owned>(
  moves: [Move<Option>],
  before: [Option],
  after: [Option],
) -> Bool {
  before.size == after.size
    and (every move in moves {
      move.member < before.size
        and move.from == before[move.member]
        and move.to == after[move.member]
        and move.from != move.to
    })
    and (every i in 1..moves.size { moves[i - 1].member < moves[i].member })
    and every member in 0..before.size {
      before[member] == after[member] or any move in moves { move.member == member }
    }
}
