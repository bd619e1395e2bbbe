// Applies a plan to all the members together, so that the head counts can't drift.

part of plan

// Draws each member's next option with the same odds as `redraw` does, but not independently. The
// members who take each route, the members who end on each option and the moves in all each come
// out as their mean for these assignments, rounded down or up. Given the counts, every choice of
// which of an option's members take which route is equally likely.
//
// next_bits has to return 64 fresh random bits on each call. It isn't called if a member is
// refused, or if nobody's next option is in doubt. The balance is within one call, so batches
// needn't give the same result.
pub fn Plan.redraw_balanced<Option: Key + Copy + Owned, E>(
  self,
  assignments: [Option],
  next_bits: fn() -> u64 fails E,
) -> Redrawn<Option> fails E | UnknownOption | StuckBits {
  claim if succeeds {
    result.assignments.size == assignments.size
      and (every member, from in assignments { @allows(from, result.assignments[member]) })
      and are_differences(result.moves, assignments, result.assignments)
  }

  claim if succeeds {
    @is_balanced(assignments, result.assignments, result.moves.size)
  }

  claim if succeeds { @has_turnover(result.turnover) }
  claim if fails UnknownOption(refusal) { @is_first_unknown(assignments, refusal.member) }

  // No bits are taken until every member is known to have an option.
  claim before tickets.next_word(_) {
    every option in assignments { @knows(option) }
  }

  sources = @numbers_of(assignments)
  targets = @deal(sources, () => next_bits())

  var next = List<Option>(), moves = List<Move<Option>>()
  for member, to in targets {
    invariant next.size == member and are_differences(moves, assignments[..member], next)
    invariant every i, option in next { option == @shares.key_at(targets[i]) }
    invariant moves.size + Tally.staying.count(sources, targets[..member]) == member

    next.push(@shares.key_at(to))
    if to != sources[member] {
      moves.push(Move { member, from: assignments[member], to: @shares.key_at(to) })
    }
  }

  proof tallies_balance(self, assignments, next, sources, targets, moves.size)
  Redrawn { assignments: next, moves, turnover: @turnover() }
}

fn Plan.numbers_of(self, assignments: [Option]) -> List<Size> fails UnknownOption {
  claim if fails UnknownOption(refusal) { @is_first_unknown(assignments, refusal.member) }
  claim if succeeds { @are_numbers_of(result, assignments) }

  var numbers = List<Size>()
  for member, option in assignments {
    numbers.push(@number_of(option) else fail UnknownOption { member })
  }

  numbers
}

spec fn Plan.are_numbers_of(self, numbers: [Size], options: [Option]) -> Bool {
  numbers.size == options.size and every i, option in options {
    @knows(option) and numbers[i] < @shares.size and @shares.key_at(numbers[i]) == option
  }
}

// Returns each member's destination. An option whose members are in doubt gets a shuffled deck with
// one destination for each of them. The others add a whole number to every count and to its mean,
// so they can be left out of the rounding.
fn Plan.deal<Option: Key + Copy + Owned, E>(
  self,
  sources: [Size],
  next_bits: fn() -> u64 fails E,
) -> List<Size> {
  require every from in sources { from < @shares.size }

  claim if succeeds {
    result.size == sources.size and every member, to in result { @leads(sources[member], to) }
  }

  claim if succeeds {
    every tally: Tally {
      rounds(tally.count(sources, result), @mean(tally, sources), @whole())
    }
  }

  var decks = @decks(@heads_in_doubt(sources), () => next_bits())
  shuffle_each(edit decks, () => next_bits())
  @hand_out(sources, decks)
}

// Returns how many members each option has, if their next option is in doubt.
fn Plan.heads_in_doubt(self, sources: [Size]) -> Map<Size, Int> {
  require every from in sources { from < @shares.size }

  claim every from, _ in result { @is_in_doubt(from) }
  claim every from: Size { (result.get(from) else 0) == @doubters(from, sources) }
  claim every tally: Tally {
    @mean(tally, sources)
      == @mean_of_heads(tally, result.entry_list()) + @sure_count(tally, sources) * @whole()
  }

  var head_counts = Map<Size, Int>()
  for at, from in sources {
    invariant every done, _ in head_counts { @is_in_doubt(done) }
    invariant every done: Size {
      (head_counts.get(done) else 0) == @doubters(done, sources[..at])
    }

    invariant every tally: Tally {
      @mean(tally, sources[..at])
        == @mean_of_heads(tally, head_counts.entry_list())
          + @sure_count(tally, sources[..at]) * @whole()
    }

    proof sure_chance(self, from)
    if @sure_destination(from) is none { head_counts.increment(from) }
  }

  head_counts
}

// Gives each member their sure destination, or else the next one from their option's deck.
fn Plan.hand_out(self, sources: [Size], take decks: Decks) -> List<Size> {
  require every from in sources { from < @shares.size }

  claim result.size == sources.size
  claim if @can_deal(old decks) {
    every member, to in result { @leads(sources[member], to) }
  }

  claim if @fit(old decks, sources) {
    every tally: Tally {
      tally.count(sources, result) == tally.count_in(old decks) + @sure_count(tally, sources)
    }
  }

  var targets = List<Size>()
  for member, from in sources {
    invariant targets.size == member
    invariant if @can_deal(old decks) {
      @can_deal(decks) and every i, to in targets { @leads(sources[i], to) }
    }

    invariant if @fit(old decks, sources) { @fit(decks, sources[member..]) }
    invariant every tally: Tally {
      tally.count(sources, targets) + tally.count_in(decks)
        == tally.count_in(old decks) + @sure_count(tally, sources[..member])
    }

    to = @sure_destination(from) else pop_from(edit decks, from)
    spec earlier = targets
    targets.push(to)
    prove every tally: Tally {
      tally.count(sources, targets)
        == tally.count(sources, earlier) + if to == tally.target(from) { 1 } else { 0 }
    }
  }

  // The decks have all been used up.
  prove if @fit(old decks, sources) {
    every _, deck in decks { deck.size == 0 }
  }

  prove if @fit(old decks, sources) {
    every tally: Tally { tally.count_in(decks) == 0 }
  }

  targets
}

// Returns a deck for each of these options, in no random order yet.
fn Plan.decks<Option: Key + Copy + Owned, E>(
  self,
  head_counts: Map<Size, Int>,
  next_bits: fn() -> u64 fails E,
) -> Decks {
  require every from, _ in head_counts { @is_in_doubt(from) }

  claim if succeeds { @can_deal(result) }
  claim if succeeds {
    every from: Size { deck_size(result, from) == (head_counts.get(from) else 0) }
  }

  claim if succeeds {
    every tally: Tally {
      rounds(tally.count_in(result), @mean_of_heads(tally, head_counts.entry_list()), @whole())
    }
  }

  expected = Matrix { cells: @cells(head_counts), row_totals: head_counts }
  counts = expected.rounded((part, whole) => tickets.draw(whole, () => next_bits()) < part)

  decks = decks_of(expected, counts)
  prove every tally: Tally {
    rounds(tally.count_in(decks), @mean_of_cells(tally, expected.cells), @whole())
  } by {
    tally_is_rounded(self, expected, counts, tally)
  }

  decks
}

// Returns how many members to expect on each block of these options' lotteries. A row is the option
// that they start on, and a column is the one that they move to.
fn Plan.cells(self, head_counts: Map<Size, Int>) -> List<Cell> {
  require every from, _ in head_counts { @is_in_doubt(from) }

  claim @are_cells(result) and every cell in result { @leads(cell.row, destination(cell)) }
  claim every tally: Tally {
    @mean_of_cells(tally, result) == @mean_of_heads(tally, head_counts.entry_list())
  }

  var cells = List<Cell>()
  for from, members in head_counts {
    invariant @are_cells(cells)
    invariant every cell in cells {
      @leads(cell.row, destination(cell)) and not _rest.has(cell.row)
    }

    invariant every tally: Tally {
      @mean_of_cells(tally, cells) + @mean_of_heads(tally, _rest.entry_list())
        == @mean_of_heads(tally, head_counts.entry_list())
    }

    cells.append(@row(from, members))
  }

  cells
}

fn Plan.row(self, from: Size, members: Size) -> List<Cell> {
  require @is_in_doubt(from)

  claim @are_cells(result)
  claim every cell in result { cell.row == from and @leads(from, destination(cell)) }
  claim every tally: Tally {
    @mean_of_cells(tally, result) == members * @chance(from, tally.target(from))
  }

  lottery = @lotteries[from]
  proof size_divides_product(@lotteries, from)
  proof doubt_is_a_loss(self, from)
  cells = lottery.blocks.map(block => Cell {
    row: from,
    column: if block.outcome == from { staying_column } else { block.outcome },
    mean: Term { members, tickets: block.end - block.start, out_of: lottery.ticket_count },
  })

  prove every tally: Tally {
    @mean_of_cells(tally, cells) == members * @chance(from, tally.target(from))
  } by {
    spec factor = members * (@whole() / lottery.ticket_count)
    spec to = tally.target(from)
    sum_scaled(
      lottery.blocks,
      factor,
      block => if block.outcome == to { block.end - block.start } else { 0 },
      block => if block.outcome == to { factor * (block.end - block.start) } else { 0 },
    )
    prove @mean_of_cells(tally, cells) == lottery.blocks.sum(block => if block.outcome == to {
      factor * (block.end - block.start)
    } else {
      0
    })
  }

  cells
}

// Everyone who stays shares a column. Balancing its total balances the moves in all.
const staying_column = -1

fn destination(cell: Cell) -> Size {
  if cell.column == staying_column { cell.row } else { cell.column }
}
