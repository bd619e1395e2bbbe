// Puts the solver's sinks in a shuffled order.
//
// The search goes through the sinks over and over, for ones that it could serve more cheaply.
// Callers often list options by position, which would put those side by side, and each search would
// read nearly all the rest to reach them.
//
// It takes two steps. The options are shuffled before their costs are asked for, so that the search
// can read the table from start to end, and the sinks then keep to the order of the table's rows.

import random
import ./costs { Table }
import ./twins { Sink }

// The order decides which plan wins a tie, so it has to be the same every time.
const seed = 0

// Shuffles the side that the table will have a row for.
pub fn rows(edit supplies: [Size], edit demands: [Size]) {
  claim is_permutation(supplies, old supplies) and is_permutation(demands, old demands)

  var rng = random.new(seed)
  if costs.supplies_are_rows(supplies.size, demands.size) {
    rng.shuffle(edit supplies)
  } else {
    rng.shuffle(edit demands)
  }
}

// Each sink takes the place of one of its rows, which is picked at random. If each went by its
// first row, the largest would gather at the front.
pub fn sinks(table: Table) -> List<Sink> {
  var rng = random.new(seed)
  var found = twins.sinks_of(table, demands => demands[rng.below(demands.size)])
  found.sort_by_int(sink => sink.representative)
  found
}
