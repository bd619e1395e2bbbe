// Applies a plan to all the members together, so that the head counts can't drift.

part of plan

import ./matrix { Cell, Matrix }
import ./means { Term }

// Draws each member's next option with the same odds as `redraw` does, but not independently. The
// members who take each route, the members who end on each option and the moves in all each come
// out as their mean for these assignments, rounded down or up. Given the counts, every choice of
// which of an option's members take which route is equally likely.
//
// next_bits has to return 64 fresh random bits on each call. It isn't called if a member is
// refused, or if nobody's next option is in doubt. The balance is within one call, so batches
// needn't give the same result.
pub fn Plan.redraw_balanced<Option: Key + Copy + Owned, E>(
  self,
  assignments: [Option],
  next_bits: fn() -> u64 fails E,
) -> Redrawn<Option> fails E | UnknownOption | StuckBits {
  claim if succeeds {
    result.assignments.size == assignments.size
      and (every member, from in assignments { @allows(from, result.assignments[member]) })
      and are_differences(result.moves, assignments, result.assignments)
  }

  claim if succeeds { @has_turnover(result.turnover) }
  claim if fails UnknownOption(refusal) { @is_first_unknown(assignments, refusal.member) }

  // No bits are taken until every member is known to have an option.
  claim before tickets.next_word(_) {
    every option in assignments { @knows(option) }
  }

  sources = @numbers_of(assignments)
  targets = @deal(sources, () => next_bits())

  var next = List<Option>(), moves = List<Move<Option>>()
  for member, to in targets {
    invariant next.size == member and are_differences(moves, assignments[..member], next)
    invariant every i, option in next { option == @shares.key_at(targets[i]) }

    next.push(@shares.key_at(to))
    if to != sources[member] {
      moves.push(Move { member, from: assignments[member], to: @shares.key_at(to) })
    }
  }

  Redrawn { assignments: next, moves, turnover: @turnover() }
}

fn Plan.numbers_of(self, assignments: [Option]) -> List<Size> fails UnknownOption {
  claim if fails UnknownOption(refusal) { @is_first_unknown(assignments, refusal.member) }
  claim if succeeds { @are_numbers_of(result, assignments) }

  var numbers = List<Size>()
  for member, option in assignments {
    invariant @are_numbers_of(numbers, assignments[..member])

    numbers.push(@number_of(option) else fail UnknownOption { member })
  }

  numbers
}

spec fn Plan.are_numbers_of(self, numbers: [Size], options: [Option]) -> Bool {
  numbers.size == options.size and every i, option in options {
    @knows(option) and numbers[i] < @shares.size and @shares.key_at(numbers[i]) == option
  }
}

// Returns each member's destination. An option whose members are in doubt gets a shuffled deck with
// one destination for each of them. The others add a whole number to every count and to its mean,
// so they can be left out of the rounding.
fn Plan.deal<Option: Key + Copy + Owned, E>(
  self,
  sources: [Size],
  next_bits: fn() -> u64 fails E,
) -> List<Size> {
  proved require every from in sources { from < @shares.size }

  claim if succeeds {
    result.size == sources.size and every member, to in result { @leads(sources[member], to) }
  }

  var head_counts = Map<Size, Int>()
  for from in sources {
    if @sure_destination(from) is none { head_counts.increment(from) }
  }

  var decks = @decks(head_counts, () => next_bits())
  for _, edit deck in decks { tickets.shuffle(edit deck, () => next_bits()) }

  var targets = List<Size>()
  for member, from in sources {
    invariant targets.size == member and every i, to in targets { @leads(sources[i], to) }
    invariant @can_deal(decks)

    to = @sure_destination(from)
      else (decks[from].pop() else panic("a deck has one for each member"))
    targets.push(to)
  }

  targets
}

// The old weights put nobody on a new option, but anyone who's there already can stay.
fn Plan.sure_destination(self, from: Size) -> Size? {
  if @lotteries[from].ticket_count == 0 { from } else { @lotteries[from].sure_outcome() }
}

// Returns a deck for each of these options, in no random order yet.
fn Plan.decks<Option: Key + Copy + Owned, E>(
  self,
  head_counts: Map<Size, Int>,
  next_bits: fn() -> u64 fails E,
) -> Map<Size, List<Size>> {
  proved require every from, _ in head_counts { from < @shares.size }

  claim if succeeds { @can_deal(result) }

  expected = Matrix { cells: @cells(head_counts), row_totals: head_counts }
  counts = expected.rounded((part, whole) => tickets.draw(whole, () => next_bits()) < part)

  var decks = Map<Size, List<Size>>()
  for at, cell in expected.cells {
    invariant @can_deal(decks)

    decks.get_or_insert(cell.row, []).grow_by(counts[at], destination(cell))
  }

  decks
}

// Returns how many members to expect on each block of these options' lotteries. A row is the option
// that they start on, and a column is the one that they move to.
fn Plan.cells(self, head_counts: Map<Size, Int>) -> List<Cell> {
  claim every cell in result { @leads(cell.row, destination(cell)) }

  var cells = List<Cell>()
  for from, members in head_counts {
    lottery = @lotteries[from]
    for block in lottery.blocks {
      mean = Term { members, tickets: block.end - block.start, out_of: lottery.ticket_count }
      column = if block.outcome == from { staying_column } else { block.outcome }
      cells.push(Cell { row: from, column, mean })
    }
  }

  cells
}

// Everyone who stays shares a column. Balancing its total balances the moves in all.
const staying_column = -1

fn destination(cell: Cell) -> Size {
  if cell.column == staying_column { cell.row } else { cell.column }
}

// A member on one option may end on the other.
spec fn Plan.leads(self, from: Int, to: Int) -> Bool {
  0 <= from < @lotteries.size
    and 0 <= to < @lotteries.size
    and if @lotteries[from].ticket_count == 0 {
      to == from
    } else {
      @lotteries[from].tickets_for(to) > 0
    }
}

spec fn Plan.can_deal(self, decks: Map<Size, List<Size>>) -> Bool {
  every from, deck in decks {
    every to in deck { @leads(from, to) }
  }
}
