// Rounds a flow at random to whole amounts, without changing any arc's mean. In a flow, as much
// enters each node as leaves it.

import big { Integer }
import ./tickets { Count }

// The amount is counted in steps of some power of 1/2.
pub data Arc { from: Size, to: Size, amount: Integer }

fn Arc.opposite(self, node: Size) -> Size {
  if node == @from { @to } else { @from }
}

// Makes the amounts a flow, by changing only a spanning forest of the adjustable arcs. The forest
// has every adjustable arc that's the only one between node 0 and its other end.
//
// Some flow has to agree with the arcs that aren't adjustable. Each arc of the forest then differs
// from that flow by a fixed sum of the other arcs' errors, each added or subtracted at most once.
// So errors that are small and have a mean of 0 stay that way.
pub fn mend(edit arcs: [Arc], node_count: Size, is_adjustable: [Bool]) {
  var gains = List.filled(node_count, Integer.from_int(0))
  for arc in arcs {
    gains[arc.from] = gains[arc.from].sub(arc.amount)
    gains[arc.to] = gains[arc.to].add(arc.amount)
  }

  // Leaves come first, and each node passes what it gains on to its parent.
  for _, branch in reverse spanning_forest(arcs, node_count, is_adjustable) {
    edit arc = arcs[branch.arc]
    gain = gains[branch.node]
    arc.amount = if arc.from == branch.node { arc.amount.add(gain) } else { arc.amount.sub(gain) }
    parent = arc.opposite(branch.node)
    gains[parent] = gains[parent].add(gain)
  }
}

// A node, and the arc between it and its parent.
data Branch { node: Size, arc: Size }

// Searches breadth first, starting at node 0, and lists each node after its parent.
fn spanning_forest(arcs: [Arc], node_count: Size, is_usable: [Bool]) -> List<Branch> {
  var arcs_at = List.filled(node_count, List<Size>())
  for at, arc in arcs {
    if not is_usable[at] { continue }
    arcs_at[arc.from].push(at)
    arcs_at[arc.to].push(at)
  }

  var branches = List<Branch>(), is_reached = List.filled(node_count, false), queue = Deque<Size>()
  for root in 0..node_count {
    if not replace(edit is_reached[root], true) { queue.push_back(root) }
    while queue.pop_front() is some(parent) {
      for at in arcs_at[parent] {
        node = arcs[at].opposite(parent)
        if replace(edit is_reached[node], true) { continue }
        branches.push(Branch { node, arc: at })
        queue.push_back(node)
      }
    }
  }

  branches
}

// Rounds each amount, which is in steps of 2^-bits, down or up to a whole number. The result is
// still a flow. `happens(a, b)` has to return true with a chance of a in b.
//
// This clears one bit of every amount at a time, from the lowest (Doerr and others, "Unbiased
// Matrix Rounding"). An even number of the arcs at each node are odd, so those form cycles. A fair
// coin sends one step around each cycle, forward or back, which makes all of its arcs even.
pub fn rounded<E>(
  arcs: [Arc],
  node_count: Size,
  bits: Size,
  happens: fn(Count, Count) -> Bool fails E,
) -> List<Int> fails E {
  require every arc in arcs { not arc.amount.negative }

  // Whether the bits that were cleared have been rounded up.
  var carries = List.filled(arcs.size, false)
  var cycles = Cycles.new(arcs.size, node_count)
  for bit in 0..bits {
    for at, arc in arcs {
      if arc.amount.magnitude.has_bit(bit) != carries[at] { cycles.add(at, arc) }
    }

    for first in 0..arcs.size {
      if not cycles.has(first) { continue }
      is_forward = happens(1, 2)
      cycles.remove(first, (at, is_along) => { carries[at] = is_along == is_forward })
    }
  }

  List.filled_by(arcs.size, at => {
    floor = arcs[at].amount.shr(bits).to_int() else panic("an amount is a number of members")
    if carries[at] { floor + 1 } else { floor }
  })
}

// Joins arcs end to end. Arc i starts at end 2i and stops at end 2i + 1. `partners` has the end
// that each is joined to, and `unjoined` has the end that's waiting for a partner at each node.
type Cycles { is_present: List<Bool>, partners: List<Size>, unjoined: List<Size?> }

fn Cycles.new(arc_count: Size, node_count: Size) -> Cycles {
  Cycles {
    is_present: List.filled(arc_count, false),
    partners: List.filled(2 * arc_count, 0),
    unjoined: List.filled(node_count, none),
  }
}

fn Cycles.has(self, at: Size) -> Bool { @is_present[at] }

fn Cycles.add(edit self, at: Size, arc: Arc) {
  @is_present[at] = true
  @join(2 * at, arc.from)
  @join(2 * at + 1, arc.to)
}

fn Cycles.join(edit self, end: Size, node: Size) {
  if @unjoined[node].take() is some(other) {
    @partners[end] = other
    @partners[other] = end
  } else {
    @unjoined[node] = end
  }
}

// Removes an arc's whole cycle, and says of each arc in it whether it points along the way taken.
fn Cycles.remove(edit self, first: Size, visit: fn(Size, Bool)) {
  var end = 2 * first
  while @is_present[end / 2] {
    @is_present[end / 2] = false
    visit(end / 2, end % 2 == 0)
    end = @partners[end ^ 1]
  }

  if end != 2 * first { panic("as much enters each node as leaves it") }
}
