// Solves a transportation problem exactly, by the network simplex method. graph.Network's
// min_cost_flow won't do here, since its capacities have 32 bits and ours have 126.
//
// The solver keeps a spanning tree of arcs, and only those carry anything. It starts with all the
// supply going through an extra root node, at a ruinous cost. Then it swaps arcs into the tree for
// as long as one of them lowers the total cost. A barred route has no arc, so it's never swapped
// in.

part search

import ./costs { Costs, Row, Table }
import ./shuffled
import ./tickets { Count }
import ./transport { Transfer }
import ./twins

// No real cost is larger than this, or smaller than its negative.
const cost_limit: i128 = 0x8000_0000_0000_0000

// A node holds the arc that joins it to its parent. A source's arc leads up to its parent, and a
// sink's leads down from it.
type Node { parent: Size, cost: i128, flow: Count }

// The sources are numbered first, then the root, and then the sinks. Along each arc of the tree,
// the price rises by that arc's cost.
//
// Prices and depths are stored only for the sources and the root, and a sink's follow from its
// parent's. So a pivot takes time in proportion to the sources, however many sinks there are.
// `top_down` lists each source after those above it.
type Tree {
  root: Size,
  nodes: List<Node>,
  prices: List<i128>,
  depths: List<Size>,
  top_down: List<Size>,
}

// The prices show that the transfers are the cheapest. From a supply to a demand, the price never
// rises by more than the cost, and along a transfer it rises by exactly that.
pub data Solution {
  transfers: List<Transfer>,
  supply_prices: List<i128>,
  demand_prices: List<i128>,
}

// Returns the cheapest way to carry the supplies to the demands. All of those have to be positive,
// and their totals equal. A transfer's `from` and `to` are positions in those two lists.
//
// If the bars leave no way to carry it all, the transfers carry as much as any can.
pub fn cheapest(supplies: [Count], demands: [Count], costs: Costs) -> Solution {
  // The problem is the same in reverse, and is quicker with the smaller side as the sources.
  if costs.has_supply_rows() {
    solve(demands, supplies, costs.table).reversed()
  } else {
    solve(supplies, demands, costs.table)
  }
}

// The table has a column for each supply and a row for each demand. Each supply is a source of the
// tree, and each sink stands for one or more demands that are interchangeable.
fn solve(supplies: [Count], demands: [Count], table: Table) -> Solution {
  sinks = shuffled.sinks(table)
  var tree = Tree.new(supplies, sinks.map(sink => sink.demands.sum(at => demands[at])), table)
  var search = Search.new(sinks.map(sink => table.row(sink.representative)), table)
  while search.next(tree, table) is some(shortcut) { search.note_falls(tree.pivot(shortcut)) }

  var demand_prices = List.filled(demands.size, i128(0))
  for position, sink in sinks {
    for at in sink.demands { demand_prices[at] = tree.price(tree.sink(position)) }
  }

  Solution {
    transfers: twins.share_out(tree.transfers(), sinks, demands),
    supply_prices: List.filled_by(supplies.size, source => tree.price(source)),
    demand_prices,
  }
}

fn Solution.reversed(self) -> Solution {
  Solution {
    transfers: @transfers.map(transfer => transfer.reversed()),
    supply_prices: @demand_prices.map(price => -price),
    demand_prices: @supply_prices.map(price => -price),
  }
}

// Returns more than any real way from a source to a sink can cost, so the cheapest solution sends
// through the root only what has no such way. Without bars, one arc leads straight there. With
// them, the way may have to reroute every source, by adding one arc and dropping another.
fn ruinous_cost(table: Table) -> i128 {
  if table.has_bars { 2 * table.column_count * cost_limit } else { cost_limit }
}

fn Tree.new(supplies: [Count], sink_amounts: [Count], table: Table) -> Tree {
  root = supplies.size
  root_cost = ruinous_cost(table)
  var nodes = supplies.map(flow => Node { parent: root, cost: 0, flow })
  nodes.push(Node { parent: root, cost: 0, flow: 0 })
  for flow in sink_amounts { nodes.push(Node { parent: root, cost: root_cost, flow }) }

  Tree {
    root,
    nodes,
    prices: List.filled(root + 1, i128(0)),
    depths: List.filled(root, Size(1)) + [0],
    top_down: List.filled_by(root, source => source),
  }
}

fn Tree.sink(self, position: Size) -> Size { @root + 1 + position }
fn Tree.is_sink(self, node: Size) -> Bool { node > @root }

fn Tree.price(self, node: Size) -> i128 {
  if @is_sink(node) { @prices[@nodes[node].parent] + @nodes[node].cost } else { @prices[node] }
}

fn Tree.depth(self, node: Size) -> Size {
  if @is_sink(node) { @depths[@nodes[node].parent] + 1 } else { @depths[node] }
}

// The shortcut closes a cycle with the tree. This sends all that it can around the cycle, and puts
// the shortcut in place of an arc that has run dry. Returns the sources whose prices fell.
fn Tree.pivot(edit self, shortcut: Shortcut) -> List<Size> {
  apex = @common_ancestor(shortcut.source, shortcut.sink)
  (dry, is_on_source_side) = @bottleneck(shortcut, apex)
  amount = @nodes[dry].flow
  @send_up(shortcut.source, apex, -amount)
  @send_up(shortcut.sink, apex, amount)

  (top, anchor) = if is_on_source_side {
    (shortcut.source, shortcut.sink)
  } else {
    (shortcut.sink, shortcut.source)
  }

  @rehang(top, Node { parent: anchor, cost: shortcut.cost, flow: amount }, dry)
  moved = @reorder(top, dry)
  for source in moved {
    @prices[source] = @price(@nodes[source].parent) - @nodes[source].cost
    @depths[source] = @depth(@nodes[source].parent) + 1
  }

  // The prices in the piece that moved all change by the saving: up on the source's side, and down
  // on the sink's.
  if is_on_source_side { [] } else { moved }
}

fn Tree.common_ancestor(self, first: Size, second: Size) -> Size {
  var a = first, b = second
  while a != b {
    if @depth(a) >= @depth(b) { a = @nodes[a].parent } else { b = @nodes[b].parent }
  }

  a
}

// Returns the node whose arc runs dry first, and whether it's on the source's side of the apex.
//
// The cycle runs from the apex down to the source, over the shortcut, and from the sink back up. A
// tie has to go to the last arc in that order, which is why one test is < and the other <=. Then no
// empty arc ever points down, and by Cunningham's theorem the solver can't go around in circles.
fn Tree.bottleneck(self, shortcut: Shortcut, apex: Size) -> (Size, Bool) {
  var found = (apex, false), least = i128.max_value(), node = shortcut.source
  while node != apex {
    if not @is_sink(node) and @nodes[node].flow < least {
      found = (node, true)
      least = @nodes[node].flow
    }

    node = @nodes[node].parent
  }

  node = shortcut.sink
  while node != apex {
    if @is_sink(node) and @nodes[node].flow <= least {
      found = (node, false)
      least = @nodes[node].flow
    }

    node = @nodes[node].parent
  }

  found
}

// Sends an amount from a node up to one of its ancestors, or down from there if it's negative.
fn Tree.send_up(edit self, start: Size, ancestor: Size, amount: i128) {
  var node = start
  while node != ancestor {
    @nodes[node].flow += if @is_sink(node) { -amount } else { amount }
    node = @nodes[node].parent
  }
}

// Cuts the arc above `cut`, and hangs the piece that comes loose from a new arc, by its node `top`.
// The path from `top` to `cut` turns upside down, so each arc on it passes to its other end.
fn Tree.rehang(edit self, top: Size, new_arc: Node, cut: Size) {
  var node = top, arc = new_arc
  loop {
    former = replace(edit @nodes[node], arc)
    if node == cut { return }
    arc = Node { ..former, parent: node }
    node = former.parent
  }
}

// Lists the sources in the piece that was just rehung, each after those above it, and puts them
// last in `top_down`. Only the path from `top` to `cut` has new parents, so the rest keep their
// order.
fn Tree.reorder(edit self, top: Size, cut: Size) -> List<Size> {
  var moved = List<Size>(), is_moved = List.filled(@root + 1, false), node = cut
  while node != @nodes[top].parent {
    if not @is_sink(node) {
      moved.push(node)
      is_moved[node] = true
    }

    node = @nodes[node].parent
  }

  moved.reverse()
  @top_down.retain(source => {
    parent = @nodes[source].parent
    if not is_moved[source] and (parent == top or is_moved[@nodes[parent].parent]) {
      moved.push(source)
      is_moved[source] = true
    }

    not is_moved[source]
  })

  @top_down.extend(moved)
  moved
}

fn Tree.transfers(self) -> List<Transfer> {
  var transfers = List<Transfer>()
  for number, node in @nodes {
    if node.flow == 0 or node.parent == @root { continue }
    (source, sink) = (min(number, node.parent), max(number, node.parent))
    transfers.push(Transfer { from: source, to: sink - @root - 1, amount: node.flow })
  }

  transfers
}
