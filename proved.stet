// The package's promises, in terms of the weights that its user passes in. This file is only here
// for its proofs, and users can't import it.

import random
import ./plan {
  Plan, Redrawn, Route, are_differences, priced_is_shortest, turnover_is_the_lost_share,
}
import ./redraw { NoWayOut }
import ./scaling { loss, lost_share }
import ./tickets
import ./weights { Weights }

// Out of `before.total * after.total` equally likely tickets, each option starts with exactly its
// old share, ends with exactly its new share, and keeps the smaller of the two.
pub proof fn odds_follow_the_weights(
  plan: Plan<Int>,
  before: Weights<Int>,
  after: Weights<Int>,
  option: Int,
) {
  require plan.is_between(before, after)

  spec old_share = before.weight(option) * after.total
  spec new_share = after.weight(option) * before.total

  claim plan.tickets_from(option) == old_share and plan.tickets_to(option) == new_share
  claim plan.tickets_staying(option) == min(old_share, new_share)
}

pub type Method = independent | balanced

// Plans and redraws as a user would: by distance or not, with bars or without, and by either
// method. Every claim here holds for both redraws.
pub fn plan_and_redraw(
  before: Weights<Int>,
  after: Weights<Int>,
  distances: Map<(Int, Int), Int>?,
  bars: Set<(Int, Int)>,
  assignments: [Int],
  method: Method,
  edit rng: random.Rng,
) -> Redrawn<Int> {
  // Whatever the bits are, nobody is moved along a barred route.
  claim if succeeds {
    every member, option in assignments {
      result.assignments[member] == option or not bars.has((option, result.assignments[member]))
    }
  }

  // Nobody leaves an option whose share stayed level or grew.
  claim if succeeds {
    every member, option in assignments {
      if after.weight(option) * before.total >= before.weight(option) * after.total {
        result.assignments[member] == option
      }
    }
  }

  // Everybody leaves an option that was removed, and nobody is sent to one.
  claim if succeeds {
    every option in result.assignments { after.weight(option) > 0 }
  }

  // Scaling all the weights by one factor, here `after.total / before.total`, moves nobody.
  claim if succeeds
      and (every option: Int {
        after.weight(option) * before.total == before.weight(option) * after.total
      }) {
    result.moves.size == 0
  }

  claim if succeeds {
    are_differences(result.moves, assignments, result.assignments)
  }

  // The turnover is the share that the options lose between them, which no plan could keep in
  // place.
  claim if succeeds {
    result.turnover.equals(lost_share(before, after), before.total * after.total)
  }

  // A member is only refused for being on an option that neither side has.
  claim if fails plan.UnknownOption(_) {
    any option in assignments { before.weight(option) == 0 and after.weight(option) == 0 }
  }

  chosen = any_plan(before, after, distances, bars)
  proof turnover_is_the_lost_share(chosen, before, after)
  match method {
    :independent => chosen.redraw(assignments, () => rng.next())
    :balanced => chosen.redraw_balanced(assignments, () => rng.next())
  }
}

fn any_plan(
  before: Weights<Int>,
  after: Weights<Int>,
  distances: Map<(Int, Int), Int>?,
  bars: Set<(Int, Int)>,
) -> Plan<Int> {
  claim if succeeds { result.is_between(before, after) and result.avoids(bars) }

  if not bars.is_empty() {
    return plan_with_bars(before, after, distances else Map(), bars)
  }

  if distances is some(table) { plan_nearby(before, after, table) } else { Plan.new(before, after) }
}

// These claims on how the bits are used are only made for the independent redraw.
pub fn redraw_from_words(
  plan: Plan<Int>,
  assignments: [Int],
  edit rng: random.Rng,
) -> Redrawn<Int> {
  // Each value that's dealt to a ticket is made from the caller's latest word, or their latest two.
  claim before tickets.ticket_for(value, span, _) {
    words = fresh_word.calls
    if span == 1 << 64 {
      words.size >= 1 and words[words.size - 1].result is some(word) and value == word
    } else {
      words.size >= 2
        and words[words.size - 2].result is some(low)
        and words[words.size - 1].result is some(high)
        and value == low + high / 4 * (1 << 64)
    }
  }

  // No word is used twice, and none is skipped.
  claim before tickets.ticket_for(_, _, _) { fresh_word.calls.size == tickets.next_word.calls.size }

  plan.redraw(assignments, () => fresh_word(edit rng))
}

fn fresh_word(edit rng: random.Rng) -> u64 { rng.next() }

// No plan that moves as few members has a shorter expected distance.
pub fn plan_nearby(
  before: Weights<Int>,
  after: Weights<Int>,
  distances: Map<(Int, Int), Int>,
) -> Plan<Int> {
  claim result.is_between(before, after) and result.is_shortest(distances, Set())

  chosen = Plan.nearby(before, after, (from, to) => distances.get((from, to)) else 0)
  proof priced_is_shortest(chosen, distances, Set())
  chosen
}

// The plan uses no barred route, and is the shortest of those that move as few members and use
// none.
pub fn plan_with_bars(
  before: Weights<Int>,
  after: Weights<Int>,
  distances: Map<(Int, Int), Int>,
  bars: Set<(Int, Int)>,
) -> Plan<Int> {
  claim if succeeds {
    result.is_between(before, after) and result.avoids(bars) and result.is_shortest(distances, bars)
  }

  // It's only refused if some members have to leave a group of options, and every way out is
  // barred.
  claim if fails NoWayOut(refusal) {
    refusal.options.all_distinct(option => option)
      and refusal.options.sum(option => loss(before, after, option)) > 0
      and every from in refusal.options {
        every to: Int {
          if loss(before, after, from) > 0 and loss(before, after, to) < 0 {
            refusal.options.has(to) or bars.has((from, to))
          }
        }
      }
  }

  // A refusal also names a group that some members have to enter, though every way in is barred.
  claim if fails NoWayOut(refusal) {
    refusal.shut_out.all_distinct(option => option)
      and refusal.shut_out.sum(option => loss(before, after, option)) < 0
      and every to in refusal.shut_out {
        every from: Int {
          if loss(before, after, from) > 0 and loss(before, after, to) < 0 {
            refusal.shut_out.has(from) or bars.has((from, to))
          }
        }
      }
  }

  chosen = Plan.nearby_with_bars(before, after, (from, to) => {
    if bars.has((from, to)) { none } else { some(distances.get((from, to)) else 0) }
  })

  proof priced_is_shortest(chosen, distances, bars)
  chosen
}

pub fn list_routes(plan: Plan<Int>, bars: Set<(Int, Int)>) -> List<Route<Int>> {
  // A barred route isn't listed.
  claim if plan.avoids(bars) {
    every route in result { not bars.has((route.from, route.to)) }
  }

  plan.routes()
}

// A generic function's claims are only proved if something calls it.
pub fn weigh(pairs: [(Int, Int)]) -> Weights<Int> { Weights<Int>.new(pairs) }

pub fn draw_first(weights: Weights<Int>, members: Size, edit rng: random.Rng) -> List<Int> {
  // Each head count differs from its share of the members by less than one member.
  claim if succeeds {
    result.size == members and every option: Int {
      (result.count_of(option) * weights.total - weights.weight(option) * members).abs()
        < weights.total
    }
  }

  // Nobody is put on an option that has no weight.
  claim if succeeds {
    every option in result { weights.weight(option) > 0 }
  }

  weights.draw_balanced(members, () => rng.next())
}
