// What the two redraws share: what they return, and where a member may go.

part of plan

// A member is known by their position in the list of assignments.
pub data Move<Option: Key + Copy + Owned> { member: Size, from: Option, to: Option }

// `moves` lists the members whose assignment changed, in order. `turnover` is the plan's: the share
// of members that was expected to move, and not the share that did.
pub data Redrawn<Option: Key + Copy + Owned> {
  assignments: List<Option>,
  moves: List<Move<Option>>,
  turnover: Fraction,
}

// Returns where a member on this option goes, or none if that's in doubt.
fn Plan.sure_destination(self, from: Size) -> Size? {
  require from < @shares.size

  claim (result is none) == @is_in_doubt(from)
  claim if result is some(to) { to == @sure(from) and @leads(from, to) }

  // The old weights put nobody on a new option, but anyone who's there already can stay.
  if @lotteries[from].ticket_count == 0 { from } else { @lotteries[from].sure_outcome() }
}

// The option's lottery has more than one outcome.
fn Plan.is_in_doubt(self, from: Int) -> Bool {
  0 <= from < @lotteries.size and @lotteries[from].blocks.size > 1
}

// Where a member goes if that isn't in doubt.
spec fn Plan.sure(self, from: Int) -> Int {
  lottery = @lotteries.get(from) else return from
  if lottery.blocks.size == 0 { from } else { lottery.blocks[0].outcome }
}

// A member on one option may end on the other.
spec fn Plan.leads(self, from: Int, to: Int) -> Bool {
  0 <= from < @lotteries.size
    and 0 <= to < @lotteries.size
    and if @lotteries[from].ticket_count == 0 {
      to == from
    } else {
      @lotteries[from].tickets_for(to) > 0
    }
}

// A member ends on an option that has a new weight, and only moves from one that shrank to one that
// grew, and that some ticket leads to.
pub spec fn Plan.allows(self, from: Option, to: Option) -> Bool {
  source = share_of(@shares, from)
  target = share_of(@shares, to)
  target.after > 0
    and (from == to or (source.after < source.before and target.after > target.before))
    and (from == to or @tickets_between(from, to) > 0)
}

// The moves list each member whose option differs between the two lists, once and in order.
pub spec fn are_differences<Option: Key + Copy + Owned>(
  moves: [Move<Option>],
  before: [Option],
  after: [Option],
) -> Bool {
  before.size == after.size
    and (every move in moves {
      move.member < before.size
        and move.from == before[move.member]
        and move.to == after[move.member]
        and move.from != move.to
    })
    and (every i in 1..moves.size { moves[i - 1].member < moves[i].member })
    and every member in 0..before.size {
      before[member] == after[member] or any move in moves { move.member == member }
    }
}
