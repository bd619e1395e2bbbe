// Finds the demands that cost the same from every source, such as the options of one zone. Those
// are interchangeable, so the solver can serve many of them as one large sink.

import ./costs { Table }
import ./tickets { Count }
import ./transport { Transfer }

// A demand is known by the number of its row in the table. A sink's demands all have the same costs
// and bars, so one `representative` stands for them all.
pub data Sink { representative: Size, demands: List<Size> }

// One huge sink among many small ones would slow the solver down, as uneven weights do. So a sink
// has at most this many times as many demands as the average kind.
const most_unevenness = 8

// Puts each demand in one sink, with nothing but its twins.
pub fn sinks_of(table: Table, pick_representative: fn([Size]) -> Size) -> List<Sink> {
  kinds = kinds_of(table)
  var sinks = List<Sink>()
  for kind in kinds {
    for demands in kind.chunks(most_unevenness * table.row_count / kinds.size) {
      sinks.push(Sink { representative: pick_representative(demands), demands })
    }
  }

  sinks
}

// Lists together the demands that have the same costs and bars. If a row differs from an earlier
// one in its bars alone, which takes a real cost of the largest Int, it's left by itself.
fn kinds_of(table: Table) -> List<List<Size>> {
  var kinds = List<List<Size>>(), kind_with = Map<[Int], Size>()
  for demand in 0..table.row_count {
    row = table.row(demand)
    at = kind_with.get_or_insert(table.cells_in(row), kinds.size)
    if at < kinds.size and table.has_same_bars(row, table.row(kinds[at][0])) {
      kinds[at].push(demand)
    } else {
      kinds.push([demand])
    }
  }

  kinds
}

// Turns transfers to sinks into transfers to their demands, by filling one demand after another.
// `amounts` says how large each demand is.
pub fn share_out(to_sinks: [Transfer], take sinks: List<Sink>, amounts: [Count]) -> List<Transfer> {
  var unmet = copy amounts, transfers = List<Transfer>()
  for transfer in to_sinks {
    edit waiting = sinks[transfer.to].demands
    var left = transfer.amount
    while left > 0 {
      demand = waiting.last() else panic("a sink is never sent more than its demands")
      amount = min(left, unmet[demand])
      transfers.push(Transfer { from: transfer.from, to: demand, amount })
      left -= amount
      unmet[demand] -= amount
      if unmet[demand] == 0 { _ = waiting.pop() }
    }
  }

  transfers
}
