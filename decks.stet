// An option's deck lists a destination for each of its members who are still to be dealt one.

part of plan

type Decks = Map<Size, List<Size>>

// Gives each row a deck, with as many of each cell's destination as its count says.
fn decks_of(expected: Matrix, counts: [Int]) -> Decks {
  require counts.size == expected.cells.size
  require every cell in expected.cells { cell.column != cell.row }

  claim are_from(result, expected.cells)
  claim every from: Size {
    deck_size(result, from) == expected.counted(counts, cell => cell.row == from)
  }

  claim every tally: Tally {
    tally.count_in(result) == expected.counted(counts, cell => tally.has(cell))
  }

  var decks = Decks()
  for at, cell in expected.cells {
    invariant are_from(decks, expected.cells)
    invariant every from: Size {
      deck_size(decks, from) == expected.counted(counts[..at], done => done.row == from)
    }

    invariant every tally: Tally {
      tally.count_in(decks) == expected.counted(counts[..at], done => tally.has(done))
    }

    add_to(edit decks, cell.row, destination(cell), counts[at])
    prove every tally: Tally {
      expected.counted(counts[..at + 1], done => tally.has(done))
        == expected.counted(counts[..at], done => tally.has(done))
          + if tally.has(cell) { counts[at] } else { 0 }
    }
  }

  decks
}

spec fn are_from(decks: Decks, cells: [Cell]) -> Bool {
  every from, deck in decks {
    every to in deck {
      any cell in cells {
        cell.row == from
          and (if cell.column == staying_column { cell.row } else { cell.column }) == to
      }
    }
  }
}

fn add_to(edit decks: Decks, from: Size, to: Size, count: Size) {
  claim every other: Size {
    deck_size(decks, other) == deck_size(old decks, other) + if other == from { count } else { 0 }
  }

  claim every tally: Tally {
    tally.count_in(decks)
      == tally.count_in(old decks) + if to == tally.target(from) { count } else { 0 }
  }

  decks.get_or_insert(from, []).grow_by(count, to)
}

fn shuffle_each<E>(edit decks: Decks, next_bits: fn() -> u64 fails E) {
  claim decks.keys() == (old decks).keys()
  claim every from, deck in decks { is_permutation(deck, (old decks)[from]) }
  claim every tally: Tally { tally.count_in(decks) == tally.count_in(old decks) }

  for _, edit deck in decks { tickets.shuffle(edit deck, () => next_bits()) }
}

fn pop_from(edit decks: Decks, from: Size) -> Size {
  claim every tally: Tally {
    tally.count_in(decks)
      == tally.count_in(old decks) - if result == tally.target(from) { 1 } else { 0 }
  }

  decks[from].pop() else panic("a deck has a destination for each member")
}
