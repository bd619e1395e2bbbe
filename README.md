# redraw

This Stet package moves existing random assignments to a new set of weights, and changes as few of them as probability allows.

Say that users are spread at random over servers, or over the arms of an experiment, and the weights change. Drawing again from scratch would uproot most of them. With this package, people leave only the options whose share fell, and only as often as the new weights need. If the assignments followed the old weights, they then follow the new ones. Options can appear and disappear, and all the arithmetic is exact.

The things that are assigned are called *members*, and what they're assigned to are called *options*. An option's *share* is its weight divided by the total. You make a *plan* from the old and new weights, and then use it to *redraw* the members.

## Using it

In your own project, run `stet add DIR local/redraw`, where DIR is this folder. (`stet new NAME tool empty` makes a project, if you have none.) Each example on this page is a whole program, so you can save it as src/main.stet and start it with `stet run`.

```stet
import random
import local/redraw { Plan, Weights }

fn main() {
  before = Weights<Text>.new([("red", 2), ("green", 1), ("blue", 1)])
  after = Weights<Text>.new([("red", 1), ("green", 1), ("pink", 2)])
  members: List<Text> = ["red", "green", "blue", "red"]

  var rng = random.new(Random.bytes(8).load_le64(0))
  result = Plan(before, after).redraw(members, () => rng.next())

  // Green stays, blue goes to pink, and each red goes to pink with chance 1/2.
  for move in result.moves { Console.print("member {move.member}: {move.from} -> {move.to}") }
  Console.print("now {result.assignments}, with an expected turnover of {result.turnover}")
}
```

The two red members are drawn at random, so the output varies. This is a run in which one of them moved:

```text
member 2: blue -> pink
member 3: red -> pink
now ["red", "green", "pink", "pink"], with an expected turnover of 1/2
```

**Use fresh bits for every redraw.** A seed that's used twice, such as one made from a member's id, ties the new draw to the old one, and the assignments then stop following the weights. All 64 bits have to be random too: a 32-bit source compiles, but with large weights it may move nobody. The package can't detect either mistake.

An option can be any type that can be a Map's key, and a member is a position in the list.

| Call | What it does |
|-|-|
| `Weights<T>.new(pairs)` | Checks a list of `(option, weight)`. A weight of 0 is the same as leaving the option out, except that the option can't be listed again. It fails with a `WeightsError` for a negative weight, a repeated option, or a total that's 0 or too large for an Int. |
| `Plan(before, after)` | Plans the fewest moves. The options that shrank fill the ones that grew in order: first the options with an old weight, as `before` lists them, and then the rest, as `after` lists them. |
| `Plan.nearby(before, after, distance)` | Plans just as few moves, over the least expected distance. `distance(from, to)` returns any Int. |
| `Plan.nearby_with_bars(before, after, distance)` | The same, but `distance` may return `none` for "never", which [bars the route](#barring-a-route). It fails with `NoWayOut` if the bars leave no plan. |
| `plan.redraw(assignments, next_bits)` | Returns the new `assignments`, the `moves` and the plan's `turnover`. `next_bits()` returns a random u64. |
| `plan.redraw_balanced(assignments, next_bits)` | The same, with the same odds for each member, but with [balanced head counts](#balanced-head-counts). |
| `weights.draw_balanced(count, next_bits)` | A first draw, which returns an option for each of `count` members. `count` is a `Size`, so it can't be negative. |
| `plan.turnover()` | The share of members that's expected to move, if they follow the old weights. |
| `plan.expected_moves(assignments)` | The number of moves to expect from these very assignments. |
| `plan.routes()` | Each way to move, with the `share` of all members that takes it and the `chance` that a member on its `from` does. |

Those numbers are each a `Fraction`, with a `numerator` and a `denominator` in lowest terms, and `to_float()`. `redraw` draws members independently, so it's each one's odds that are exact, and the head counts vary as they do in any random draw. It takes bits only for members whose next option is in doubt, so a long list gives the same result in batches as in one call.

A redraw fails with `UnknownOption` if a member's option has no weight on either side. Any call that takes bits fails with `StuckBits` if 128 draws in a row are unusable, which random bits do with a chance below 2^-128. If your own `next_bits` or `distance` fails, so does the call.

## Barring a route

Some moves aren't allowed at all. With `Plan.nearby_with_bars`, the distance returns an `Int?`, and `none` means "never". Here Paris's data may not go to Boston:

```stet
import local/redraw { NoWayOut, Plan, Weights }

fn distance(from: Text, to: Text) -> Int? {
  match (from, to) {
    ("paris", "boston") => none
    ("dublin", "cork") => 0
    else => 60
  }
}

fn main() {
  before = Weights<Text>.new([("paris", 1), ("dublin", 1)])
  after = Weights<Text>.new([("boston", 1), ("cork", 1)])
  plan = Plan.nearby_with_bars(before, after, distance) catch NoWayOut(refusal) {
    Console.print("no way out of {refusal.options}, or into {refusal.shut_out}")
    return
  }

  for route in plan.routes() { Console.print("{route.from} -> {route.to}") }
}
```

It prints the two routes below. With 100 in place of `none`, Paris would go to Boston.

```text
paris -> cork
dublin -> boston
```

A bar is for that direction only, and staying put is never barred. The plan is the nearest of those that use no barred route, so `routes` doesn't list one, and neither redraw takes one. No saving outweighs a bar, and every Int is still a distance. The turnover is the same as without bars, and with nothing barred, the plan is exactly `Plan.nearby`'s.

**A bar covers one move, and not a chain of them.** With a to c barred in two plans in a row, the first can send a member from a to b, and the second from b to c. So to keep data in a region, bar every route out of the region, in every plan.

**The bars may leave no plan.** Members still only go from an option that shrank to one that grew, and nobody extra is moved to get around a bar. If the open routes haven't room for everyone who has to move, the call fails with `NoWayOut`. It names two groups, and prints the size of each. The mistake is often in the smaller.

- Its `options` are shut in. Their combined share falls, though every way out is barred: each route from an option in the group that shrank to an option outside it that grew. Open one of those routes, or give the group more weight.
- The options in its `shut_out` are the opposite. Their combined share grows, though every way in is barred: each route from an option outside the group that shrank to an option in it that grew. Open one of those routes, or give the group less weight.

Of all such groups, each is the one whose share changes most, and of those the smallest. Both list the options with an old weight first, as `before` does, and then the rest, as `after` does. If you add a ninth server to eight and bar every route into it, the eight are shut in and the ninth is shut out.

## Balanced head counts

With `redraw`, 240 shards that go from 12 equal servers to 16 may leave 5 on one server and 27 on another. A balanced first draw and a balanced redraw keep the counts even:

```stet
import random
import local/redraw { Plan, Weights }

fn main() {
  before = Weights<Int>.new(List.filled_by(12, server => (server, 1)))
  after = Weights<Int>.new(List.filled_by(16, server => (server, 1)))

  var rng = random.new(Random.bytes(8).load_le64(0))
  shards = before.draw_balanced(240, () => rng.next())
  result = Plan(before, after).redraw_balanced(shards, () => rng.next())

  head_counts = List.filled_by(16, server => result.assignments.count(each => each == server))
  Console.print("{result.moves.size} moves leave {head_counts}")
}
```

Different shards move on each run, but it always prints this:

```text
60 moves leave [15, 15, 15, 15, 15, 15, 15, 15, 15, 15, 15, 15, 15, 15, 15, 15]
```

In a first draw, each option's head count is its share of the members, rounded down or up. Each member's chance of an option is exactly its share, and given the counts, every order is equally likely.

A balanced redraw works on any plan, and gives each member exactly the odds that `redraw` does. The members who take each route, the members who end on each option and the moves in all each come out as their expected value for these very assignments, rounded down or up. Given the counts, every choice of which of an option's members take which route is equally likely.

- **It doesn't repair assignments that were lopsided already.** Nobody is moved just to even things out, so start from `draw_balanced`. What one call rounds up or down is part of the assignments that the next is given, so over many redraws a count can still end more than 1 from its share.
- **Balance is within one call.** Batches needn't give the same result as one call, and each is rounded by itself.

**Choose `redraw_balanced`** if the head counts matter, as they do for capacity, and you have all the members at hand. **Choose `redraw`** if members come one at a time or in batches, or if their draws have to be independent, as some statistical tests assume. It's also faster.

A balanced redraw takes no bits if nobody's next option is in doubt, or if it refuses a member. A first draw takes none if there are no members, or only one option has weight.

## Running the demo, the tests and the benchmark

Run these commands in this folder.

| Command | What it does |
|-|-|
| `stet run demo/main.stet` | It sends ten thousand players to nearby servers, and prints the plan and each server's head count. |
| `stet test` | It runs the tests, which take seconds. |
| `stet test --scripts` | It also runs the large inputs and the timing checks in test/, which take a minute or two. |
| `stet prove --thorough` | It proves the claims, which takes a few minutes the first time. |
| `stet build bench/main.stet -o tmp/bench && tmp/bench` | It runs the benchmark, which takes about three minutes. Don't time it with `stet run`, which doesn't optimize. |

## Speed

These times are from bench/main.stet, on one core, with Ints as options.

| Job | Time |
|-|-|
| Planning for a million options | 0.2 s |
| Redrawing ten million members, over 100 options or a million | 0.4 s or 3 s |
| A first draw of a million members over 1,000 options, or their balanced redraw | 0.02 s or 0.04 s |
| A balanced redraw of ten million members, over 100 options or a million | 0.4 s or 11 s |
| A nearby plan from 1,000 options to 1,000, or from 3,000 to 3,000 | 0.1 s or 0.9 s |
| The same with random distances, and half of the routes barred | 0.1 s or 1.2 s |
| A nearby plan from 100 options to 100,000 | 2.7 s |
| A nearby plan by zones, from 100 options to 100,000 or to a million | 0.1 s or 2 s |
| A nearby plan that bars moves to smaller servers, from 3,000 to 3,000 or from 100 to 100,000 | 0.15 s |
| `expected_moves` when the weights 1 to a million are reversed | 2 s |
| `expected_moves` over 10,000 or 100,000 options with unrelated 40-bit weights | 0.02 s or 0.7 s |

Once a plan is made, a redraw's work goes by the members that it's given, so they can be redrawn one at a time. A balanced redraw's goes by its members and the routes from their options, and a first draw's by its members and all the options.

A nearby plan needs 8 bytes for each pair of an option that shrank and one that grew, and the program stops if that much memory isn't there. For 100,000 options to 100,000, that's 80 GB. Bars add a bit or two for each pair, and nothing if there are none. The time is about the same whichever side has more options. On that side, options with all the same distances and bars are solved as one, which is why zones are quick.

### The slowest inputs known

Nearby plans and `expected_moves` are exact at every size, and cost what that takes. The nearby plans above have similar weights. These take longer, and only some of them are in the benchmark:

| Nearby plan | Time |
|-|-|
| 100 options to a million, where a distance is a size times a price | over 4 minutes |
| The same from 100 to 100,000, with similar or very uneven weights | 15 s or 40 s |
| 100 options to a million, at scattered points, so that no two are alike | 75 to 90 s |
| 100 options to a million, where each distance is 0 or 1 at random | 16 s |
| Moves to smaller servers are barred, and the other distances are random, from 3,000 to 3,000 or from 100 to 100,000 | 8 s |
| 3,000 options to 3,000, with very uneven weights, such as 1, 1/2, 1/3 and so on | up to 25 s |

The time of `expected_moves` is still quadratic in the length of its fraction, which grows with each shrinking option whose weight is unrelated to the others'. For 100,000 options with 40-bit weights, the fraction has 750,000 digits. A million such options take 40 s.

A balanced redraw has to add up an expected count in the same way if it's whole, or within about 2^-230 of whole. That's quick if the chances have few denominators, or those with the same one cancel, as with equal weights. Weights that were chosen to defeat that can make it quadratic in the routes: 60,000 such options take about a second.

## What's proved, and what's only tested

A plan gives each option a lottery of numbered tickets, and a member goes where their ticket says. The following is **proved** for all weights, with Ints as options, and proved.stet has the main claims.

- With equally likely tickets, assignments that followed the old weights follow the new ones exactly.
- In `redraw`, each member whose next option is in doubt draws one ticket, from the whole of their own option's lottery, and goes where it says. The ticket is made from words of `next_bits`, and just as many words lead to each ticket as to any other.
- Each option keeps the smaller of its old and new shares, and no plan could keep more.
- Whatever the bits are, nobody leaves an option whose share stayed level or grew, and scaling all the weights moves nobody.
- Everybody leaves an option that was removed, and nobody is sent to one.
- Whatever the bits are, either redraw only moves a member along one of the plan's routes.
- The moves are exactly the differences between the old and new assignments, in order.
- The turnover, from a plan or a redraw, is the share that the options lose between them.
- `routes` lists each way to move once, and nothing else, with its exact share and chance. `expected_moves` is the sum of each member's chance of leaving.
- A first draw has an option for each member, and each head count is its share, rounded down or up. It takes no bits if there are no members, or only one option has weight.
- A balanced redraw keeps the rules above on who leaves, the moves and the turnover. It takes no bits before it refuses a member.
- A weight of 0 leaves no trace in a `Weights`.
- Weights and members are refused only for the reasons above, and the position in a refusal is one that's at fault. `Plan(before, after)` always returns.

The proofs take it that your bits are random and fresh, and they rely on the claims of std and `big`. The ones below on distances and bars are for a `distance` that looks its answers up in a fixed table. Any other `distance` gets the same checks.

Some results are **checked on every call,** and the call panics if the check fails.

- The solver behind nearby plans isn't proved, so its answer is checked. It's proved that if the check passes:
  - The plan keeps all the rules above.
  - No plan that moves as few members and avoids the bars has a shorter expected distance.
  - `routes` lists no barred route, and neither redraw moves anyone along one, whatever the bits are.
- The search behind `NoWayOut` isn't proved, so the groups that it names are checked. It's proved that if the check passes:
  - The combined share of `options` falls, and every route is barred from one of them that shrank to an option outside the group that grew.
  - The combined share of `shut_out` grows, and every route is barred to one of them that grew from an option outside the group that shrank.
  - Neither lists an option twice. Routes within a group may be open.
- The random rounding behind `redraw_balanced` isn't proved, so its counts are checked against their bounds. It's proved that the bounds are exact, and that if the check passes, then in the assignments that you get, the members on each route, the members on each option and the moves in all are each their expected value, rounded down or up.
- The greatest common divisor in `big` isn't proved, so each division by one is checked to leave no remainder. A fraction's value rests on that.

The rest is **only tested.**

- The solver and the rounding end and pass their checks, and the calls other than `Plan(before, after)` don't panic. The claims on those are about the calls that return. Nearby plans are also compared with brute force, and with a search for cheaper reroutings.
- Bars that leave no plan get a `NoWayOut`, and each of its groups is the smallest of those whose share changes most, in the order given above.
- The same input always gives the same plan, and with nothing barred, both calls for a nearby plan do. `Plan(before, after)` fills the options in order, and a nearby plan asks for each distance just once.
- Balancing changes nobody's odds, and every order is equally likely, in a first draw and a balanced redraw. On small inputs, the rounding and the shuffle are each followed through every way that their choices can fall, and the odds are compared exactly. Whole calls are tested by sampling.
- Batches of `redraw` give the same result as one call, and a member whose next option is certain uses no bits there. A balanced redraw takes none if nobody is in doubt.
- Fractions are in lowest terms, and they print and convert to floats correctly.
- A large plan doesn't slow a small call down, and no call stalls on the orders of options, tied distances and patterns of weights that the scripts in test/ try. [Other inputs](#the-slowest-inputs-known) can be much slower.

tests/model.tests also compares redraws and their fractions with a plain version, on weights of 1 to 60 bits.
