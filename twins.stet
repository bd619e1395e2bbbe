// Finds the sinks that cost the same from every source, such as the options of one zone. Those are
// interchangeable, so the solver can serve a group of them as one large sink.

import random
import ./costs { Table }
import ./tickets { Count }
import ./transport { Transfer }

// Sinks are numbered by their rows in the table of costs. `row` is any one of the group's.
pub data Group { row: Size, sinks: List<Size> }

// One huge sink among many small ones would slow the solver down, as uneven weights do. So a group
// is at most this many times as large as the average kind of sink.
const most_unevenness = 8

// Puts each sink in one group, with nothing but its twins.
pub fn group(table: Table) -> List<Group> {
  kinds = kinds_of(table)
  var groups = List<Group>(), rng = random.new(0)
  for kind in kinds {
    for sinks in kind.chunks(most_unevenness * table.row_count / kinds.size) {
      groups.push(Group { row: sinks[rng.below(sinks.size)], sinks })
    }
  }

  // The sinks were shuffled for the search's sake, and a random row keeps the groups so. If each
  // went by its first row, the largest would gather at the front.
  groups.sort_by_int(each => each.row)
  groups
}

// Lists together the sinks that have the same costs and bars. If a row differs from an earlier one
// in its bars alone, which takes a real cost of the largest Int, it's left by itself.
fn kinds_of(table: Table) -> List<List<Size>> {
  var kinds = List<List<Size>>(), kind_with = Map<[Int], Size>()
  for sink in 0..table.row_count {
    row = table.row(sink)
    at = kind_with.get_or_insert(table.cells_in(row), kinds.size)
    if at < kinds.size and table.has_same_bars(row, table.row(kinds[at][0])) {
      kinds[at].push(sink)
    } else {
      kinds.push([sink])
    }
  }

  kinds
}

// Turns transfers to groups into transfers to their sinks, by filling one sink after another.
pub fn share_out(
  to_groups: [Transfer],
  take groups: List<Group>,
  demands: [Count],
) -> List<Transfer> {
  var unmet = copy demands, transfers = List<Transfer>()
  for transfer in to_groups {
    edit waiting = groups[transfer.to].sinks
    var left = transfer.amount
    while left > 0 {
      sink = waiting.last() else panic("a group is never sent more than its demand")
      amount = min(left, unmet[sink])
      transfers.push(Transfer { from: transfer.from, to: sink, amount })
      left -= amount
      unmet[sink] -= amount
      if unmet[sink] == 0 { _ = waiting.pop() }
    }
  }

  transfers
}
