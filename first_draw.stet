// Draws assignments from nothing, with balanced head counts.

part of weights

import ./means { rounds }
import ./tickets { StuckBits }

// Returns an option for each member. Each member's chance of an option is exactly its share, and
// each option's head count is its share of the members, rounded down or up. Given those counts,
// every order is equally likely.
//
// next_bits has to return 64 fresh random bits on each call. It isn't called if there are no
// members, or only one option has weight.
pub fn Weights.draw_balanced<Option: Key + Copy + Owned, E>(
  self,
  members: Size,
  next_bits: fn() -> u64 fails E,
) -> List<Option> fails E | StuckBits {
  claim if succeeds { result.size == members and @are_balanced(result) }
  claim if members == 0 or @by_option.size == 1 { succeeds and tickets.next_word never called }

  if members == 0 or @by_option.size == 1 { return @spread(members, 0) }

  var assignments = @spread(members, Int(tickets.draw(@total, () => next_bits())))
  tickets.shuffle(edit assignments, () => next_bits())
  assignments
}

// Lists each option as many times as it gets a member. What's left of one option's share is carried
// to the next, and the ticket is the carry to start with. Over all the tickets, every option meets
// each carry once, so its mean is exactly its share.
fn Weights.spread(self, members: Size, ticket: Int) -> List<Option> {
  require 0 <= ticket < @total

  claim result.size == members and @are_balanced(result)

  var assignments = List<Option>(), carry = i128(ticket)
  spec var done = 0
  for option, weight in @by_option {
    invariant done + _rest.entry_list().sum(entry => entry.value) == @total
    invariant 0 <= carry < @total and assignments.size * @total + carry == done * members + ticket
    invariant every each: Option {
      if _rest.has(each) or not @by_option.has(each) {
        assignments.count_of(each) == 0
      } else {
        rounds(assignments.count_of(each), @weight(each) * members, @total)
      }
    }

    due = i128(weight) * members + carry
    assignments.grow_by(Int(due / @total), option)
    carry = due % @total
    spec done += weight
  }

  assignments
}

// Each option's head count is its share of the members, rounded down or up.
pub spec fn Weights.are_balanced(self, assignments: [Option]) -> Bool {
  every option: Option {
    rounds(assignments.count_of(option), @weight(option) * assignments.size, @total)
  }
}
