// Solves a transportation problem exactly, by the network simplex method. graph.Network's
// min_cost_flow won't do here, since its capacities have 32 bits and ours have 126.
//
// The solver keeps a spanning tree of arcs, and only those carry anything. It starts with all the
// supply going through an extra root node, at a ruinous cost. Then it swaps arcs into the tree for
// as long as one of them lowers the total cost.

import ./tickets { Count }
import ./transport { Transfer }

// This is more than any real cost, so the cheapest solution sends nothing through the root.
const root_cost: i128 = 0x8000_0000_0000_0000

// A node holds the arc that joins it to its parent. A source's arc leads up to its parent, and a
// sink's leads down from it. `slot` is the node's position among its parent's children.
type Node { parent: Size, flow: Count, depth: Size, slot: Size, children: List<Size> }

// The sources are numbered first, then the sinks, and then the root. Along each arc of the tree,
// the price rises by that arc's cost.
type Tree { source_count: Size, nodes: List<Node>, prices: List<i128> }

// An arc outside the tree, and how much the total cost falls for each unit that's sent along it.
type Shortcut { source: Size, sink: Size, saving: i128 }

// Returns the cheapest way to carry the supplies to the demands. All of those have to be positive,
// and their totals equal. `costs` has a row for each supply, with a column for each demand, and a
// transfer's `from` and `to` are such a row and column.
pub fn cheapest(supplies: [Count], demands: [Count], costs: [Int]) -> List<Transfer> {
  require costs.size == supplies.size * demands.size

  var tree = Tree.new(supplies, demands), cursor: Size = 0
  while tree.find_shortcut(costs, edit cursor) is some(shortcut) { tree.pivot(shortcut) }
  tree.transfers()
}

fn Tree.new(supplies: [Count], demands: [Count]) -> Tree {
  root = supplies.size + demands.size
  var nodes = List<Node>()
  for slot, flow in supplies + demands {
    nodes.push(Node { parent: root, flow, depth: 1, slot, children: [] })
  }

  nodes.push(Node {
    parent: root,
    flow: 0,
    depth: 0,
    slot: 0,
    children: List.filled_by(root, i => i),
  })

  var prices = List.filled(root + 1, i128(0))
  prices[supplies.size..root].fill(root_cost)
  Tree { source_count: supplies.size, nodes, prices }
}

fn Tree.root(self) -> Size { @nodes.size - 1 }
fn Tree.is_source(self, node: Size) -> Bool { node < @source_count }

// Searches the costs a block at a time, going on from the cursor, and returns the best shortcut in
// the first block that has any. If there's none at all, the prices show that the tree is optimal.
fn Tree.find_shortcut(self, costs: [Int], edit cursor: Size) -> Shortcut? {
  sink_count = @root() - @source_count
  block_size = costs.size.isqrt()
  var best = Shortcut { source: 0, sink: 0, saving: 0 }, searched = 0
  while searched < costs.size and (best.saving == 0 or searched < block_size) {
    source = cursor / sink_count
    column = cursor % sink_count
    length = min(block_size, sink_count - column)
    for i, cost in costs[cursor..cursor + length] {
      sink = @source_count + column + i
      saving = @prices[sink] - @prices[source] - cost
      if saving > best.saving { best = Shortcut { source, sink, saving } }
    }

    searched += length
    cursor = (cursor + length) % costs.size
  }

  if best.saving > 0 { best } else { none }
}

// The shortcut closes a cycle with the tree. This sends all that it can around the cycle, and puts
// the shortcut in place of an arc that has run dry.
fn Tree.pivot(edit self, shortcut: Shortcut) {
  apex = @common_ancestor(shortcut.source, shortcut.sink)
  (dry, is_on_source_side) = @bottleneck(shortcut, apex)
  amount = @nodes[dry].flow
  @send_up(shortcut.source, apex, -amount)
  @send_up(shortcut.sink, apex, amount)

  if is_on_source_side {
    @rehang(shortcut.source, shortcut.sink, amount, dry)
    @update_subtree(shortcut.source, shortcut.saving)
  } else {
    @rehang(shortcut.sink, shortcut.source, amount, dry)
    @update_subtree(shortcut.sink, -shortcut.saving)
  }
}

fn Tree.common_ancestor(self, first: Size, second: Size) -> Size {
  var a = first, b = second
  while a != b {
    if @nodes[a].depth >= @nodes[b].depth { a = @nodes[a].parent } else { b = @nodes[b].parent }
  }

  a
}

// Returns the node whose arc runs dry first, and whether it's on the source's side of the apex.
//
// The cycle runs from the apex down to the source, over the shortcut, and from the sink back up. A
// tie has to go to the last arc in that order, which is why one test is < and the other <=. Then no
// empty arc ever points down, and by Cunningham's theorem the solver can't go around in circles.
fn Tree.bottleneck(self, shortcut: Shortcut, apex: Size) -> (Size, Bool) {
  var found = (apex, false), least = i128.max_value(), node = shortcut.source
  while node != apex {
    if @is_source(node) and @nodes[node].flow < least {
      found = (node, true)
      least = @nodes[node].flow
    }

    node = @nodes[node].parent
  }

  node = shortcut.sink
  while node != apex {
    if not @is_source(node) and @nodes[node].flow <= least {
      found = (node, false)
      least = @nodes[node].flow
    }

    node = @nodes[node].parent
  }

  found
}

// Sends an amount from a node up to one of its ancestors, or down from there if it's negative.
fn Tree.send_up(edit self, start: Size, ancestor: Size, amount: i128) {
  var node = start
  while node != ancestor {
    @nodes[node].flow += if @is_source(node) { amount } else { -amount }
    node = @nodes[node].parent
  }
}

// Cuts the arc above `cut`, and hangs the piece that comes loose from `anchor`, by its node `top`.
// The path from `top` to `cut` turns upside down, so each arc on it passes to its other end.
fn Tree.rehang(edit self, top: Size, anchor: Size, amount: Count, cut: Size) {
  var node = top, parent = anchor, flow = amount
  loop {
    former_parent = @nodes[node].parent
    @set_parent(node, parent)
    flow = replace(edit @nodes[node].flow, flow)
    if node == cut { return }
    (node, parent) = (former_parent, node)
  }
}

fn Tree.set_parent(edit self, node: Size, parent: Size) {
  (former, slot) = (@nodes[node].parent, @nodes[node].slot)
  _ = @nodes[former].children.swap_remove(slot)
  if slot < @nodes[former].children.size {
    sibling = @nodes[former].children[slot]
    @nodes[sibling].slot = slot
  }

  @nodes[node].parent = parent
  @nodes[node].slot = @nodes[parent].children.size
  @nodes[parent].children.push(node)
}

// Brings the depths and prices of a piece that was just rehung up to date.
fn Tree.update_subtree(edit self, top: Size, price_change: i128) {
  var pending: List<Size> = [top]
  while pending.pop() is some(node) {
    @nodes[node].depth = @nodes[@nodes[node].parent].depth + 1
    @prices[node] += price_change
    pending.extend(@nodes[node].children)
  }
}

fn Tree.transfers(self) -> List<Transfer> {
  var transfers = List<Transfer>()
  for number, node in @nodes {
    if node.flow == 0 { continue }
    (source, sink) = (min(number, node.parent), max(number, node.parent))
    transfers.push(Transfer { from: source, to: sink - @source_count, amount: node.flow })
  }

  transfers.sort_by(transfer => (transfer.from, transfer.to))
  transfers
}
