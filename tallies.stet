// Says what it means for a redraw's counts to be balanced. This file is only for proofs.

part of plan

import ./matrix { column_terms }
import ./means { all_divide, rounds, rounds_over, rounds_sum }

// The counts that are balanced: the members who go from one option to another, those who end on an
// option, and those who stay.
spec type Tally = route(Int, Int) | ending(Int) | staying

// Where a member on this option has to end in order to be counted, or -1 if they never are.
spec fn Tally.target(self, from: Int) -> Int {
  match self {
    :route(source, to) => if from == source { to } else { -1 }
    :ending(to) => to
    :staying => from
  }
}

spec fn Tally.count(self, sources: [Size], targets: [Size]) -> Int {
  range_list(0, targets.size).count(i => i < sources.size and targets[i] == @target(sources[i]))
}

// What the count will be once these decks have been dealt.
spec fn Tally.count_in(self, decks: Decks) -> Int {
  decks.entry_list().sum(deck => deck.value.count(to => to == @target(deck.key)))
}

spec fn Tally.has(self, cell: Cell) -> Bool {
  cell.column == if @target(cell.row) == cell.row { staying_column } else { @target(cell.row) }
    and @target(cell.row) >= 0
}

// The chance that a member on one option ends on another, out of `whole`.
spec fn Plan.chance(self, from: Int, to: Int) -> Int {
  lottery = @lotteries.get(from) else return 0
  if lottery.ticket_count == 0 {
    return if to == from { @whole() } else { 0 }
  }

  lottery.tickets_for(to) * (@whole() / lottery.ticket_count)
}

// A tally's mean, out of `whole`, for these members, these head counts or these cells.
spec fn Plan.mean(self, tally: Tally, sources: [Size]) -> Int {
  sources.sum(from => @chance(from, tally.target(from)))
}

spec fn Plan.mean_of_heads(self, tally: Tally, heads: [MapEntry<Size, Int>]) -> Int {
  heads.sum(entry => entry.value * @chance(entry.key, tally.target(entry.key)))
}

spec fn Plan.mean_of_cells(self, tally: Tally, cells: [Cell]) -> Int {
  cells.sum(cell => if tally.has(cell) { cell.mean.part_of(@whole()) } else { 0 })
}

// No two cells are in the same place, and no option is both a row and a column.
spec fn Plan.are_cells(self, cells: [Cell]) -> Bool {
  every i, cell in cells {
    cell.mean.divides(@whole())
      and (cell.column == staying_column or can_move(@shares.values(), cell.row, cell.column))
      and cell.row < @shares.size
      and @shares.values()[cell.row].after < @shares.values()[cell.row].before
      and every j in 0..i { cells[j].row != cell.row or cells[j].column != cell.column }
  }
}

// Every tally is one cell, one column or nothing, so balancing the matrix balances them all.
proof fn tally_is_rounded<Option: Key + Copy + Owned>(
  plan: Plan<Option>,
  expected: Matrix,
  counts: [Int],
  tally: Tally,
) {
  require plan.are_cells(expected.cells), expected.is_rounded_to(counts)

  spec cells = expected.cells
  spec count = expected.counted(counts, cell => tally.has(cell))

  claim rounds(count, plan.mean_of_cells(tally, cells), plan.whole())

  if cells.find_where(cell => tally.has(cell)) is some(first) {
    spec column = cells[first].column
    if tally is :staying or (tally is :ending(_) and column != staying_column) {
      prove every cell in cells { tally.has(cell) == (cell.column == column) }
      prove count == expected.counted(counts, cell => cell.column == column)
      prove plan.mean_of_cells(tally, cells)
        == means.total(column_terms(cells, column), plan.whole())
      rounds_over(count, column_terms(cells, column), plan.whole())
    } else {
      prove every i, cell in cells { tally.has(cell) == (i == first) }
      prove count == counts[first]
      prove plan.mean_of_cells(tally, cells) == cells[first].mean.part_of(plan.whole())
      rounds_over(count, [cells[first].mean], plan.whole())
    }
  } else {
    prove count == 0 and plan.mean_of_cells(tally, cells) == 0
  }
}

spec fn Plan.is_in_doubt(self, from: Int) -> Bool {
  0 <= from < @lotteries.size and @lotteries[from].blocks.size > 1
}

// Where a member goes if that isn't in doubt.
spec fn Plan.sure(self, from: Int) -> Int {
  lottery = @lotteries.get(from) else return from
  if lottery.blocks.size == 0 { from } else { lottery.blocks[0].outcome }
}

spec fn Plan.sure_count(self, tally: Tally, sources: [Size]) -> Int {
  sources.count(from => not @is_in_doubt(from) and @sure(from) == tally.target(from))
}

// How many members are in doubt on an option.
spec fn Plan.doubters(self, option: Int, sources: [Size]) -> Int {
  if @is_in_doubt(option) { sources.count(from => from == option) } else { 0 }
}

spec fn deck_size(decks: Decks, from: Size) -> Int {
  if decks.get(from) is some(deck) { deck.size } else { 0 }
}

proof fn sure_chance<Option: Key + Copy + Owned>(plan: Plan<Option>, from: Int) {
  require 0 <= from < plan.lotteries.size

  claim plan.is_in_doubt(from) or every to: Int {
    plan.chance(from, to) == if to == plan.sure(from) { plan.whole() } else { 0 }
  }

  if plan.lotteries[from].ticket_count > 0 { size_divides_product(plan.lotteries, from) }
}

// Only an option that shrank has more than one outcome.
proof fn doubt_is_a_loss<Option: Key + Copy + Owned>(plan: Plan<Option>, from: Int) {
  require plan.is_in_doubt(from)

  claim plan.shares.values()[from].after < plan.shares.values()[from].before

  spec blocks = plan.lotteries[from].blocks
  prove blocks[0].outcome != blocks[1].outcome
  prove plan.lotteries[from].tickets_for(blocks[0].outcome) > 0
  prove plan.lotteries[from].tickets_for(blocks[1].outcome) > 0
}

// A member on one option may end on the other.
spec fn Plan.leads(self, from: Int, to: Int) -> Bool {
  0 <= from < @lotteries.size
    and 0 <= to < @lotteries.size
    and if @lotteries[from].ticket_count == 0 {
      to == from
    } else {
      @lotteries[from].tickets_for(to) > 0
    }
}

spec fn Plan.can_deal(self, decks: Decks) -> Bool {
  every from, deck in decks {
    every to in deck { @leads(from, to) }
  }
}
