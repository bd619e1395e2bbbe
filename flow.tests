import ./fraction { Fraction }
import ./helpers { mean_of, odds_of }

type Node = Int where 0 <= it <= 3
type Eighths = Int where 0 <= it <= 20

// Every flow is a sum of amounts that go round in loops.
data Loop { nodes: [Node; 3], amount: Eighths }
type Loops = List<Loop> where it.size <= 4

fn flow_of(loops: [Loop]) -> List<Arc> {
  var amounts = Map<(Node, Node), Int>()
  for each in loops {
    for at, from in each.nodes {
      amounts.get_or_insert((from, each.nodes[(at + 1) % 3]), 0) += each.amount
    }
  }

  amounts.map(((from, to), amount) => Arc { from, to, amount: Integer.from_int(amount) })
}

test "rounding keeps a flow a flow, and each arc's mean" (loops: Loops) {
  arcs = flow_of(loops)
  odds = odds_of((edit ways) => rounded(arcs, 4, 3, (a, b) => ways.happens(a, b)))
  for amounts, _ in odds {
    var gains = [0; 4]
    for at, arc in arcs {
      gains[arc.from] -= amounts[at]
      gains[arc.to] += amounts[at]
    }

    expect gains == [0; 4]
  }

  for at, arc in arcs {
    eighths = arc.amount.to_int() else panic("it's small")
    expect odds.all((amounts, _) => (8 * amounts[at] - eighths).abs() < 8)
    expect mean_of(odds, amounts => amounts[at]) == Fraction(eighths, 8)
  }
}

test "cycles that don't touch are rounded independently" {
  arcs = flow_of([Loop { nodes: [0, 0, 0], amount: 4 }, Loop { nodes: [1, 2, 3], amount: 4 }])
  odds = odds_of((edit ways) => rounded(arcs, 4, 3, (a, b) => ways.happens(a, b)))
  expect odds.size == 4 and odds.all((_, chance) => chance == Fraction(1, 4))
}
