// Reports the ways in which a plan moves members.

part of plan

// Probability that flows from one option to another. `share` is the part of all members that is
// expected to go this way, and `chance` is how likely one member on `from` is to.
pub data Route<Option: Key + Copy + Owned> {
  from: Option,
  to: Option,
  share: Fraction,
  chance: Fraction,
}

// Lists every way that a member can move. Staying isn't listed.
pub fn Plan.routes(self) -> List<Route<Option>> {
  // Each way to move is listed once, with its exact fractions, and nothing else is.
  claim every route in result { @has_route(route) }
  claim are_distinct(result)
  claim every from: Option {
    every to: Option {
      if from != to and @tickets_between(from, to) > 0 { lists(result, from, to) }
    }
  }

  var routes = List<Route<Option>>()
  for from, lottery in @lotteries {
    invariant are_distinct(routes)
      and every route in routes { @has_route(route) and @number(route.from) < from }
    invariant every i in 0..from { @lists_blocks(routes, i, @lotteries[i].blocks.size) }

    for at, block in lottery.blocks {
      invariant are_distinct(routes)
        and every route in routes { @has_route(route) and @number(route.from) <= from }
      invariant every i in 0..from { @lists_blocks(routes, i, @lotteries[i].blocks.size) }
      invariant @lists_blocks(routes, from, at)
      invariant every route in routes {
        if @number(route.from) == from {
          every k in at..lottery.blocks.size { lottery.blocks[k].outcome != @number(route.to) }
        }
      }

      if block.outcome == from { continue }
      amount = block.end - block.start
      routes.push(Route {
        from: @shares.key_at(from),
        to: @shares.key_at(block.outcome),
        share: Fraction(amount, @ticket_count),
        chance: Fraction(amount, lottery.ticket_count),
      })
    }
  }

  routes
}

// Some tickets take the route, and its fractions count them exactly.
pub spec fn Plan.has_route(self, route: Route<Option>) -> Bool {
  taken = @tickets_between(route.from, route.to)
  route.from != route.to
    and taken > 0
    and route.share.equals(taken, @ticket_count)
    and route.chance.equals(taken, @tickets_from(route.from))
}

spec fn are_distinct<Option: Key + Copy + Owned>(routes: [Route<Option>]) -> Bool {
  every i, route in routes {
    every j in 0..i { routes[j].from != route.from or routes[j].to != route.to }
  }
}

spec fn lists<Option: Key + Copy + Owned>(
  routes: [Route<Option>],
  from: Option,
  to: Option,
) -> Bool {
  any route in routes { route.from == from and route.to == to }
}

// The routes cover the first `count` blocks of an option's lottery.
spec fn Plan.lists_blocks(self, routes: [Route<Option>], from: Int, count: Int) -> Bool {
  0 <= from < @lotteries.size and count <= @lotteries[from].blocks.size and every k in 0..count {
    to = @lotteries[from].blocks[k].outcome
    to == from or any route in routes { @number(route.from) == from and @number(route.to) == to }
  }
}
