// The terms in which the other parts' claims count a plan's tickets and chances. This file is only
// for proofs.

part of plan

// How many of the plan's tickets start on an option, and how many end on it.
pub spec fn Plan.tickets_from(self, option: Option) -> Int {
  if @shares.position(option) is some(number) { @lotteries[number].ticket_count } else { 0 }
}

pub spec fn Plan.tickets_to(self, option: Option) -> Int {
  if @shares.position(option) is some(number) { arrivals(@lotteries, number) } else { 0 }
}

// How many start and end on it.
pub spec fn Plan.tickets_staying(self, option: Option) -> Int {
  if @shares.position(option) is some(number) { @lotteries[number].tickets_for(number) } else { 0 }
}

// How many of the plan's tickets start on one option and end on another.
pub spec fn Plan.tickets_between(self, from: Option, to: Option) -> Int {
  if @shares.position(from) is some(source) and @shares.position(to) is some(target) {
    @lotteries[source].tickets_for(target)
  } else {
    0
  }
}

// The fraction is the share of the plan's tickets that don't leave a member where they are.
pub spec fn Plan.has_turnover(self, turnover: Fraction) -> Bool {
  turnover.equals(@ticket_count - staying(@lotteries), @ticket_count)
}

pub proof fn turnover_is_the_lost_share<Option: Key + Copy + Owned>(
  plan: Plan<Option>,
  before: Weights<Option>,
  after: Weights<Option>,
) {
  require plan.is_between(before, after)

  claim plan.ticket_count - staying(plan.lotteries) == lost_share(before, after)

  spec keys = plan.shares.keys()
  spec count = before.by_option.size
  prove plan.ticket_count - staying(plan.lotteries)
    == plan.shares.values().sum(share => share.surplus())
  prove plan.shares.values().sum(share => share.surplus())
    == keys.sum(option => share_of(plan.shares, option).surplus())
  prove keys[count..].sum(option => share_of(plan.shares, option).surplus()) == 0
  prove keys[..count].sum(option => share_of(plan.shares, option).surplus())
    == lost_share(before, after)
}

// Chances are counted out of this, since every lottery's size divides it.
pub spec fn Plan.whole(self) -> Int { product_of_sizes(@lotteries) }

// The chance that a member leaves an option, out of `whole`.
pub spec fn Plan.chance_of_leaving(self, option: Option) -> Int { @leaving(@number(option)) }

spec fn Plan.leaving(self, number: Int) -> Int {
  lottery = @lotteries.get(number) else return 0
  if lottery.ticket_count == 0 { return 0 }
  (lottery.ticket_count - lottery.tickets_for(number)) * (@whole() / lottery.ticket_count)
}

spec fn product_of_sizes(lotteries: [Lottery]) -> Int {
  claim result >= 1

  last = lotteries.last() else return 1
  product_of_sizes(lotteries[..lotteries.size - 1]) * max(last.ticket_count, 1)
}

proof fn size_divides_product(lotteries: [Lottery], at: Int) {
  require 0 <= at < lotteries.size, lotteries[at].ticket_count > 0

  spec size = lotteries[at].ticket_count

  claim product_of_sizes(lotteries) / size * size == product_of_sizes(lotteries)

  spec earlier = lotteries[..lotteries.size - 1]
  if at < earlier.size { size_divides_product(earlier, at) }
}
