// Says what it means for a redraw's counts to be balanced. This file is only for proofs.

part of plan

// The members who take each route, the members who end on each option and the moves in all are each
// their mean, rounded down or up. A mean adds up each member's own chance of being counted.
pub spec fn Plan.is_balanced(self, before: [Option], after: [Option], moves: Int) -> Bool {
  (every from: Option {
    every to: Option {
      rounds(
        going(before, after, from, to),
        before.count_of(from) * @chance_between(from, to),
        @whole(),
      )
    }
  })
    and (every to: Option {
      rounds(after.count_of(to), before.sum(from => @chance_between(from, to)), @whole())
    })
    and rounds(moves, before.sum(from => @chance_of_leaving(from)), @whole())
}

spec fn going<Option: Key + Copy + Owned>(
  before: [Option],
  after: [Option],
  from: Option,
  to: Option,
) -> Int {
  range_list(0, after.size).count(i => i < before.size and before[i] == from and after[i] == to)
}

pub spec fn Plan.chance_between(self, from: Option, to: Option) -> Int {
  @chance(@number(from), @number(to))
}

// The counts that are balanced: the members who go from one option to another, those who end on an
// option, and those who stay.
spec type Tally = route(Int, Int) | ending(Int) | staying

// Where a member on this option has to end in order to be counted, or -1 if they never are.
spec fn Tally.target(self, from: Int) -> Int {
  match self {
    :route(source, to) => if from == source { to } else { -1 }
    :ending(to) => to
    :staying => from
  }
}

spec fn Tally.count(self, sources: [Size], targets: [Size]) -> Int {
  range_list(0, targets.size).count(i => i < sources.size and targets[i] == @target(sources[i]))
}

// What the count will be once these decks have been dealt.
spec fn Tally.count_in(self, decks: Decks) -> Int {
  decks.entry_list().sum(deck => deck.value.count(to => to == @target(deck.key)))
}

spec fn Tally.has(self, cell: Cell) -> Bool {
  cell.column == if @target(cell.row) == cell.row { staying_column } else { @target(cell.row) }
    and @target(cell.row) >= 0
}

// The chance that a member on one option ends on another, out of `whole`.
spec fn Plan.chance(self, from: Int, to: Int) -> Int {
  lottery = @lotteries.get(from) else return 0
  if lottery.ticket_count == 0 {
    return if to == from { @whole() } else { 0 }
  }

  lottery.tickets_for(to) * (@whole() / lottery.ticket_count)
}

// A tally's mean, out of `whole`, for these members, these head counts or these cells.
spec fn Plan.mean(self, tally: Tally, sources: [Size]) -> Int {
  sources.sum(from => @chance(from, tally.target(from)))
}

spec fn Plan.mean_of_heads(self, tally: Tally, heads: [MapEntry<Size, Int>]) -> Int {
  heads.sum(entry => entry.value * @chance(entry.key, tally.target(entry.key)))
}

spec fn Plan.mean_of_cells(self, tally: Tally, cells: [Cell]) -> Int {
  cells.sum(cell => if tally.has(cell) { cell.mean.part_of(@whole()) } else { 0 })
}

// No two cells are in the same place, and no option is both a row and a column.
spec fn Plan.are_cells(self, cells: [Cell]) -> Bool {
  every i, cell in cells {
    cell.mean.divides(@whole())
      and (cell.column == staying_column or can_move(@shares.values(), cell.row, cell.column))
      and cell.row < @shares.size
      and @shares.values()[cell.row].after < @shares.values()[cell.row].before
      and every j in 0..i { cells[j].row != cell.row or cells[j].column != cell.column }
  }
}

// Every tally is one cell, one column or nothing, so balancing the matrix balances them all.
proof fn tally_is_rounded<Option: Key + Copy + Owned>(
  plan: Plan<Option>,
  expected: Matrix,
  counts: [Int],
  tally: Tally,
) {
  require plan.are_cells(expected.cells), expected.is_rounded_to(counts)

  spec cells = expected.cells
  spec count = expected.counted(counts, cell => tally.has(cell))

  claim rounds(count, plan.mean_of_cells(tally, cells), plan.whole())

  if cells.find_where(cell => tally.has(cell)) is some(first) {
    spec column = cells[first].column
    if tally is :staying or (tally is :ending(_) and column != staying_column) {
      prove every cell in cells { tally.has(cell) == (cell.column == column) }
      prove count == expected.counted(counts, cell => cell.column == column)
      prove plan.mean_of_cells(tally, cells)
        == means.total(column_terms(cells, column), plan.whole())
      rounds_over(count, column_terms(cells, column), plan.whole())
    } else {
      prove every i, cell in cells { tally.has(cell) == (i == first) }
      prove count == counts[first]
      rounds_over(count, [cells[first].mean], plan.whole())
    }
  } else {
    prove count == 0 and plan.mean_of_cells(tally, cells) == 0
  }
}

spec fn Plan.sure_count(self, tally: Tally, sources: [Size]) -> Int {
  sources.count(from => not @is_in_doubt(from) and @sure(from) == tally.target(from))
}

// How many members are in doubt on an option.
spec fn Plan.doubters(self, option: Int, sources: [Size]) -> Int {
  if @is_in_doubt(option) { sources.count(from => from == option) } else { 0 }
}

// Each deck has just one destination for each member who needs one.
spec fn Plan.fit(self, decks: Decks, sources: [Size]) -> Bool {
  every from: Size { deck_size(decks, from) == @doubters(from, sources) }
}

spec fn deck_size(decks: Decks, from: Size) -> Int {
  if decks.get(from) is some(deck) { deck.size } else { 0 }
}

proof fn sure_chance<Option: Key + Copy + Owned>(plan: Plan<Option>, from: Int) {
  require 0 <= from < plan.lotteries.size

  claim plan.is_in_doubt(from) or every to: Int {
    plan.chance(from, to) == if to == plan.sure(from) { plan.whole() } else { 0 }
  }

  if plan.lotteries[from].ticket_count > 0 { size_divides_product(plan.lotteries, from) }
}

// Only an option that shrank has more than one outcome.
proof fn doubt_is_a_loss<Option: Key + Copy + Owned>(plan: Plan<Option>, from: Int) {
  require plan.is_in_doubt(from)

  claim plan.shares.values()[from].after < plan.shares.values()[from].before
}

spec fn Plan.can_deal(self, decks: Decks) -> Bool {
  every from, deck in decks {
    every to in deck { @leads(from, to) }
  }
}

// Carries the balance over from the options' numbers to the options themselves.
proof fn tallies_balance<Option: Key + Copy + Owned>(
  plan: Plan<Option>,
  before: [Option],
  after: [Option],
  sources: [Size],
  targets: [Size],
  moves: Int,
) {
  require plan.are_numbers_of(sources, before),
    sources.size == targets.size,
    after.size == targets.size
  require every i, option in after {
    targets[i] < plan.shares.size and option == plan.shares.key_at(targets[i])
  }

  require moves + Tally.staying.count(sources, targets) == targets.size
  require every tally: Tally {
    rounds(tally.count(sources, targets), plan.mean(tally, sources), plan.whole())
  }

  claim plan.is_balanced(before, after, moves)

  prove every i, option in before { plan.number(option) == sources[i] }
  prove every i, option in after { plan.number(option) == targets[i] }
  prove every from: Option {
    every to: Option {
      rounds(
        going(before, after, from, to),
        before.count_of(from) * plan.chance_between(from, to),
        plan.whole(),
      )
    }
  } by {
    spec route = Tally.route(plan.number(from), plan.number(to))
    prove going(before, after, from, to) == route.count(sources, targets)
    route_mean(plan, before, sources, from, plan.number(to))
  }

  prove every to: Option {
    rounds(after.count_of(to), before.sum(from => plan.chance_between(from, to)), plan.whole())
  } by {
    spec ending = Tally.ending(plan.number(to))
    prove after.count_of(to) == ending.count(sources, targets)
    prove before.sum(from => plan.chance_between(from, to)) == plan.mean(ending, sources)
  }

  leaving_mean(plan, before, sources)
}

proof fn route_mean<Option: Key + Copy + Owned>(
  plan: Plan<Option>,
  before: [Option],
  sources: [Size],
  from: Option,
  to: Int,
) {
  require sources.size == before.size,
    every i, option in before { plan.number(option) == sources[i] }

  claim plan.mean(Tally.route(plan.number(from), to), sources)
    == before.count_of(from) * plan.chance(plan.number(from), to)

  if before.size > 0 {
    route_mean(plan, before[..before.size - 1], sources[..before.size - 1], from, to)
  }
}

proof fn leaving_mean<Option: Key + Copy + Owned>(
  plan: Plan<Option>,
  before: [Option],
  sources: [Size],
) {
  require sources.size == before.size,
    every i, option in before { plan.number(option) == sources[i] }

  claim before.sum(from => plan.chance_of_leaving(from)) + plan.mean(Tally.staying, sources)
    == before.size * plan.whole()

  if sources.last() is some(last) {
    leaving_mean(plan, before[..before.size - 1], sources[..before.size - 1])
    if plan.lotteries[last].ticket_count > 0 { size_divides_product(plan.lotteries, last) }
  }
}
