// Rounds a flow at random to whole amounts, without changing any arc's mean. In a flow, as much
// enters each node as leaves it.

import big { Integer }
import ./tickets { Count }

// The amount is counted in steps of some power of 1/2.
pub data Arc { from: Size, to: Size, amount: Integer }

// Rounds each amount, which is in steps of 2^-bits, down or up to a whole number. The result is
// still a flow. `happens(a, b)` has to return true with a chance of a in b.
//
// This clears one bit of every amount at a time, from the lowest (Doerr and others, "Unbiased
// Matrix Rounding"). An even number of the arcs at each node are odd, so those form cycles. A fair
// coin sends one step around each cycle, forward or back, which makes all of its arcs even.
pub fn rounded<E>(
  arcs: [Arc],
  node_count: Size,
  bits: Size,
  happens: fn(Count, Count) -> Bool fails E,
) -> List<Int> fails E {
  require every arc in arcs { not arc.amount.negative }

  // Whether the bits that were cleared have been rounded up.
  var carries = List.filled(arcs.size, false)
  var cycles = Cycles.new(arcs.size, node_count)
  for bit in 0..bits {
    for at, arc in arcs {
      if arc.amount.magnitude.has_bit(bit) != carries[at] { cycles.add(at, arc) }
    }

    for first in 0..arcs.size {
      if not cycles.has(first) { continue }
      is_forward = happens(1, 2)
      cycles.remove(first, (at, is_along) => { carries[at] = is_along == is_forward })
    }
  }

  List.filled_by(arcs.size, at => {
    floor = arcs[at].amount.shr(bits).to_int() else panic("an amount is a number of members")
    if carries[at] { floor + 1 } else { floor }
  })
}

// Joins arcs end to end. Arc i starts at end 2i and stops at end 2i + 1. `partners` has the end
// that each is joined to, and `unjoined` has the end that's waiting for a partner at each node.
type Cycles { is_present: List<Bool>, partners: List<Size>, unjoined: List<Size?> }

fn Cycles.new(arc_count: Size, node_count: Size) -> Cycles {
  Cycles {
    is_present: List.filled(arc_count, false),
    partners: List.filled(2 * arc_count, 0),
    unjoined: List.filled(node_count, none),
  }
}

fn Cycles.has(self, at: Size) -> Bool { @is_present[at] }

fn Cycles.add(edit self, at: Size, arc: Arc) {
  @is_present[at] = true
  @join(2 * at, arc.from)
  @join(2 * at + 1, arc.to)
}

fn Cycles.join(edit self, end: Size, node: Size) {
  if @unjoined[node].take() is some(other) {
    @partners[end] = other
    @partners[other] = end
  } else {
    @unjoined[node] = end
  }
}

// Removes an arc's whole cycle, and says of each arc in it whether it points along the way taken.
fn Cycles.remove(edit self, first: Size, visit: fn(Size, Bool)) {
  var end = 2 * first
  while @is_present[end / 2] {
    @is_present[end / 2] = false
    visit(end / 2, end % 2 == 0)
    end = @partners[end ^ 1]
  }

  if end != 2 * first { panic("as much enters each node as leaves it") }
}
