import random
import redraw { Fraction, NoWayOut, Plan, Route, Weights }
import ../helpers { Script }
import ../test/support/inputs { numbered }
import ./cases { lettered, route_lines }

// Plans between lettered options. `rows` has the distances from a, b and so on to x, y and so on.
fn plan_for(before: Str, after: Str, rows: [List<Int?>]) -> Plan<Text> {
  Plan.nearby_with_bars(lettered(before), lettered(after), (from, to) => {
    rows[from[0] - 'a'][to[0] - 'x']
  })
}

test "a barred route isn't taken, though one with a large distance is" {
  plan = plan_for("ab", "xy", [[none, 60], [60, 0]])
  expect route_lines(plan) == ["a>y 1/2 1", "b>x 1/2 1"]

  var no_bits = Script { words: [] }
  expect plan.redraw(["a", "b"], () => no_bits.next()).assignments == ["y", "x"]
  expect plan.redraw_balanced(["a", "b"], () => no_bits.next()).assignments == ["y", "x"]
  expect route_lines(plan_for("ab", "xy", [[100, 60], [60, 0]])) == ["a>x 1/2 1", "b>y 1/2 1"]
}

test "the largest saving doesn't outweigh a bar, and the largest distance isn't one" {
  (least, most) = (Int.min_value(), Int.max_value())
  expect route_lines(plan_for("ab", "xy", [[none, most], [most, least]]))
    == ["a>y 1/2 1", "b>x 1/2 1"]
}

test "a balanced redraw keeps to the open routes" (seed: Int) {
  plan = plan_for("aaab", "xyzz", [[none, 1, 2], [5, 0, 0]])
  expect route_lines(plan) == ["a>y 1/4 1/3", "a>z 1/2 2/3", "b>x 1/4 1"]

  var rng = random.new(seed)
  members = List.filled(30, Text("a")) + List.filled(10, Text("b"))
  next = plan.redraw_balanced(members, () => rng.next()).assignments
  expect next[..30].sorted().join("") == "y".repeat(10) + "z".repeat(20)
  expect next[30..].join("") == "x".repeat(10)
}

test "the plan is the nearest of those that are left" {
  expect route_lines(plan_for("abc", "xyz", [[none, 1, 4], [2, 0, 7], [3, 6, 0]]))
    == ["a>y 1/3 1", "b>x 1/3 1", "c>z 1/3 1"]
}

test "staying put and the way back are never asked about, so they bar nothing" {
  var asked = List<Text>()
  plan = Plan.nearby_with_bars(lettered("aabc"), lettered("abcc"), (from, to) => {
    asked.push("{from}>{to}")
    if from == "a" and to == "c" { 7 } else { none }
  })

  expect asked == ["a>c"]
  expect route_lines(plan) == ["a>c 1/4 1/2"] and plan.turnover() == Fraction(1, 4)
  expect plan.expected_moves(["a", "a", "b", "c"]) == Fraction(1, 1)
}

test "if no share changes, no distance is asked for, and nothing is refused" {
  var asked = 0
  plan = Plan.nearby_with_bars(lettered("abb"), lettered("bbbbbbaaa"), (_, _) => {
    asked += 1
    none
  })

  expect asked == 0 and plan.routes().is_empty() and plan.turnover() == Fraction(0, 1)
}

test "a bar covers one plan, so two in a row can carry a member around it" {
  var members: List<Text> = ["a"], no_bits = Script { words: [] }
  for (before, after) in [("a", "b"), ("b", "c")] {
    plan = Plan.nearby_with_bars(lettered(before), lettered(after), (from, to) => {
      if from == "a" and to == "c" { none } else { 1 }
    })

    members = plan.redraw(members, () => no_bits.next()).assignments
  }

  expect members == ["c"]
}

type Server = (Text, Int)

fn equal_servers(servers: [Server]) -> Weights<Server> {
  Weights<Server>.new(servers.map(server => (server, 1)))
}

fn whole_server_moves(from: Server, to: Server) -> Route<Server> {
  Route<Server> { from, to, share: Fraction(1, 4), chance: Fraction(1, 1) }
}

test "bars keep members in the region that a plain plan would move them out of" {
  before = equal_servers([("eu", 1), ("eu", 2), ("us", 1), ("us", 2)])
  after = equal_servers([("us", 1), ("us", 3), ("eu", 1), ("eu", 3)])
  plain = Plan(before, after)
  expect plain.routes()
    == [whole_server_moves(("eu", 2), ("us", 3)), whole_server_moves(("us", 2), ("eu", 3))]

  barred = Plan.nearby_with_bars(before, after, (from, to) => if from.0 == to.0 { 1 } else { none })
  expect barred.routes()
    == [whole_server_moves(("eu", 2), ("eu", 3)), whole_server_moves(("us", 2), ("us", 3))]
  expect plain.turnover() == Fraction(1, 2) and barred.turnover() == Fraction(1, 2)
}

test "options that differ only by a bar and the largest distance aren't taken for each other" {
  plan = Plan.nearby_with_bars(lettered("ab"), lettered("xyuv"), (from, to) => {
    if from == "b" { 0 } else if to == "x" or to == "u" { Int.max_value() } else { none }
  })

  expect route_lines(plan) == ["a>x 1/4 1/2", "a>u 1/4 1/2", "b>y 1/4 1/2", "b>v 1/4 1/2"]
}

test "a refusal names the options that are shut in and shut out, and no others" {
  expect plan_for("a", "x", [[none]]) fails NoWayOut { options: ["a"], shut_out: ["x"] }
  expect plan_for("abc", "xyz", [[1, none, none], [1, none, none], [1, 1, 1]]) fails NoWayOut {
    options: ["a", "b", "x"],
    shut_out: ["c", "y", "z"],
  }

  // Everyone has a route here, but none leads to y.
  expect plan_for("ab", "xy", [[1, none], [1, none]]) fails NoWayOut {
    options: ["a", "b", "x"],
    shut_out: ["y"],
  }
}

// A ninth server joins eight, and every route into it is barred.
fn add_a_closed_server() -> Plan<Int> {
  Plan.nearby_with_bars(numbered(List.filled(8, 1)), numbered(List.filled(9, 1)), (_, _) => none)
}

test "a new server that nobody can reach is shut out" {
  expect add_a_closed_server() fails NoWayOut { options: [0, 1, 2, 3, 4, 5, 6, 7], shut_out: [8] }
}

test "a refusal leaves out the options that have no part in the trouble" {
  expect plan_for("abbc", "xxyz", [[1, 1, none], [none, 1, none], [none, none, 1]]) fails NoWayOut {
    options: ["b", "y"],
    shut_out: ["a", "x"],
  }
}

test "an option whose share stays level is in neither group" {
  expect Plan.nearby_with_bars(lettered("ab"), lettered("bc"), (from, to) => {
    if from == "a" and to == "c" { none } else { 1 }
  }) fails NoWayOut { options: ["a"], shut_out: ["c"] }
}

test "a region that loses a server is shut in, and the other is shut out" {
  (before, after) = (numbered(List.filled(8, 1)), numbered([0] + List.filled(7, 1)))
  expect Plan.nearby_with_bars(before, after, (from, to) => {
    if from / 4 == to / 4 { 1 } else { none }
  }) fails NoWayOut { options: [0, 1, 2, 3], shut_out: [4, 5, 6, 7] }
}

test "a refusal says what's wrong, with the size of both groups" {
  expect add_a_closed_server() fails NoWayOut(refusal)
    and "{refusal}"
      == "members have to leave a group of 8 options, but every route out is barred, "
        + "and have to enter a group of 1 option, but every route in is barred"
}

test "both groups list the options with an old weight first, and then the rest" {
  expect Plan.nearby_with_bars(lettered("mdddkbbb"), lettered("zzykkxmm"), (from, to) => {
    if from is "d" | "b" and to is "m" | "y" { 1 } else { none }
  }) fails NoWayOut { options: ["m", "d", "b", "y"], shut_out: ["k", "z", "x"] }
}

test "a refusal can shut in fewer options than it shuts out" {
  expect plan_for("a", "yx", [[none, none]]) fails NoWayOut(refusal)
    and refusal == NoWayOut<Text> { options: ["a"], shut_out: ["y", "x"] }
    and "{refusal}"
      == "members have to leave a group of 1 option, but every route out is barred, "
        + "and have to enter a group of 2 options, but every route in is barred"
}

// Option 1 stays level, grows or shrinks, and each time could pass on the members that it's sent.
test "nobody extra is moved to get around a bar" {
  (before, after) = each(([1, 1, 0], [0, 1, 1]), ([2, 1, 0], [0, 2, 1]), ([1, 2, 0], [0, 1, 2]))
  expect Plan.nearby_with_bars(numbered(before), numbered(after), (from, to) => {
    if (from, to) == (0, 2) { none } else { 1 }
  }) fails NoWayOut { .. }
}

test "one ticket too few is refused" {
  most = Int.max_value()
  (before, after) = (numbered([most - 1, 1]), numbered([0, 0, most - 2, 1]))
  expect Plan.nearby_with_bars(before, after, (from, to) => {
    if (from, to) == (0, 3) { none } else { 1 }
  }) fails NoWayOut { options: [0, 2], shut_out: [1, 3] }
}

// This wouldn't compile if `Plan.nearby` could refuse.
fn plan_by_numbers(before: Weights<Int>, after: Weights<Int>) -> Plan<Int> fails nothing {
  Plan.nearby(before, after, (from, to) => to - from)
}

test "a caller whose distances are all numbers has no new failure to handle" {
  expect route_lines(plan_by_numbers(numbered([1]), numbered([0, 1]))) == ["0>1 1 1"]
}

test "a refusal that the distance fails with is passed on like any other failure" {
  expect Plan.nearby(numbered([1]), numbered([0, 1]), (_, _) => fail NoWayOut<Int> {
    options: [7],
  }) fails NoWayOut { options: [7], .. }
}
