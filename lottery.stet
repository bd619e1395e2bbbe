// A random choice with exact odds. Its tickets are numbered from 0, and are handed out to the
// outcomes in blocks.

import ./tickets { Count, max_count }

// The tickets from start up to, but not including, end.
pub data Block { outcome: Size, start: Count, end: Count } where start < end

pub type Lottery { pub readonly blocks: List<Block>, pub readonly ticket_count: Count }
  claim are_contiguous(@blocks) and @ticket_count == end_of(@blocks)

pub fn Lottery.new() -> Lottery { Lottery { blocks: [], ticket_count: 0 } }

// Gives the next tickets to an outcome.
pub fn Lottery.add(edit self, outcome: Size, amount: Count) {
  require amount <= max_count - @ticket_count

  claim @ticket_count == old @ticket_count + amount

  claim every other: Int {
    @tickets_for(other) == (old self).tickets_for(other) + if other == outcome { amount } else { 0 }
  }

  claim if (old self).has_one_block_each() and (old self).tickets_for(outcome) == 0 {
    @has_one_block_each()
  }

  if amount == 0 { return }
  @blocks.push(Block { outcome, start: @ticket_count, end: @ticket_count + amount })
  @ticket_count += amount
}

// Returns the outcome that holds a ticket.
pub fn Lottery.outcome(self, ticket: Count) -> Size {
  require ticket < @ticket_count

  claim @gives(ticket, result)
  claim @tickets_for(result) > 0

  at = @blocks.partition_point(block => block.end <= ticket)
  proof holder_is_its_block(@blocks, at, ticket)
  @blocks[at].outcome
}

// Returns the outcome if there's only one block, so that no ticket has to be drawn.
pub fn Lottery.sure_outcome(self) -> Size? {
  claim if result is some(sure) { @tickets_for(sure) == @ticket_count and @ticket_count > 0 }

  if @blocks.size == 1 { @blocks[0].outcome } else { none }
}

pub spec fn Lottery.tickets_for(self, outcome: Int) -> Int {
  claim 0 <= result <= @ticket_count

  proof held_is_bounded(@blocks, outcome)

  held(@blocks, outcome)
}

pub spec fn Lottery.gives(self, ticket: Int, outcome: Int) -> Bool {
  holder(@blocks, ticket) == outcome
}

// Each outcome has all of its tickets in a single block.
pub spec fn Lottery.has_one_block_each(self) -> Bool {
  every i, block in @blocks {
    @tickets_for(block.outcome) == block.end - block.start
      and every j in 0..i { @blocks[j].outcome != block.outcome }
  }
}

// If each ticket were drawn once, an outcome would come up exactly `tickets_for` times.
pub proof fn odds_are_exact(lottery: Lottery, outcome: Int) {
  claim wins(lottery.blocks, outcome, lottery.ticket_count) == lottery.tickets_for(outcome)

  wins_are_held(lottery.blocks, outcome, lottery.ticket_count)
}

// No ticket is counted for two outcomes.
pub proof fn outcomes_share_the_tickets(lottery: Lottery, count: Int) {
  claim range_list(0, count).sum(outcome => lottery.tickets_for(outcome)) <= lottery.ticket_count

  held_in_all(lottery.blocks, count)
}

spec fn held(blocks: [Block], outcome: Int) -> Int {
  blocks.sum(block => if block.outcome == outcome { block.end - block.start } else { 0 })
}

spec fn end_of(blocks: [Block]) -> Int {
  if blocks.size == 0 { 0 } else { blocks[blocks.size - 1].end }
}

spec fn are_contiguous(blocks: [Block]) -> Bool {
  every i, block in blocks {
    block.start == if i == 0 { 0 } else { blocks[i - 1].end }
  }
}

spec fn holder(blocks: [Block], ticket: Int) -> Int {
  last = blocks.last() else return -1
  if ticket >= last.start { last.outcome } else { holder(blocks[..blocks.size - 1], ticket) }
}

// How many of the tickets below `end` an outcome holds, counted one by one.
spec fn wins(blocks: [Block], outcome: Int, end: Int) -> Int {
  if end <= 0 { return 0 }
  wins(blocks, outcome, end - 1) + if holder(blocks, end - 1) == outcome { 1 } else { 0 }
}

proof fn held_is_bounded(blocks: [Block], outcome: Int) {
  require are_contiguous(blocks)

  claim 0 <= held(blocks, outcome) <= end_of(blocks)

  if blocks.size > 0 { held_is_bounded(blocks[..blocks.size - 1], outcome) }
}

proof fn held_in_all(blocks: [Block], count: Int) {
  require are_contiguous(blocks)

  spec outcomes = range_list(0, count)

  claim outcomes.sum(outcome => held(blocks, outcome)) <= end_of(blocks)

  if blocks.last() is some(last) {
    spec earlier = blocks[..blocks.size - 1]
    held_in_all(earlier, count)
    if last.outcome < count {
      sum_differs_at(
        outcomes,
        last.outcome,
        outcome => held(earlier, outcome),
        outcome => held(blocks, outcome),
      )
    }
  }
}

proof fn holder_is_its_block(blocks: [Block], at: Int, ticket: Int) {
  require are_contiguous(blocks), 0 <= at < blocks.size, blocks[at].start <= ticket < blocks[at].end

  claim holder(blocks, ticket) == blocks[at].outcome and ticket < end_of(blocks)
  claim held(blocks, blocks[at].outcome) > 0

  if at < blocks.size - 1 { holder_is_its_block(blocks[..blocks.size - 1], at, ticket) }
}

proof fn wins_are_held(blocks: [Block], outcome: Int, end: Int) {
  require are_contiguous(blocks), end == end_of(blocks)

  claim wins(blocks, outcome, end) == held(blocks, outcome)

  if blocks.last() is some(last) {
    wins_are_held(blocks[..blocks.size - 1], outcome, last.start)
    wins_with_last_block(blocks, outcome, end)
  }
}

proof fn wins_with_last_block(blocks: [Block], outcome: Int, end: Int) {
  require blocks.size > 0, end >= 0

  spec last = blocks[blocks.size - 1]

  claim wins(blocks, outcome, end)
    == wins(blocks[..blocks.size - 1], outcome, min(end, last.start))
      + if last.outcome == outcome { max(end - last.start, 0) } else { 0 }

  if end > 0 { wins_with_last_block(blocks, outcome, end - 1) }
}
