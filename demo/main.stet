// Ten thousand players are spread over servers around the world. Lisbon closes, Tokyo is halved,
// and Dublin and Seoul open.

import random
import redraw { Plan, Weights }

table Server | longitude: Int {
  lisbon     | -9
  chicago    | -88
  tokyo      | 140
  seoul      | 127
  dublin     | -6
}

fn degrees_apart(from: Server, to: Server) -> Int {
  degrees = (from.longitude - to.longitude).abs()
  min(degrees, 360 - degrees)
}

fn main() {
  before = Weights<Server>.new([(:lisbon, 2), (:chicago, 4), (:tokyo, 4)])
  after = Weights<Server>.new([(:chicago, 40), (:tokyo, 20), (:seoul, 15), (:dublin, 25)])

  var players = List<Server>()
  for server, weight in before.by_option { players.grow_by(1000 * weight, server) }

  plan = Plan.nearby(before, after, degrees_apart)
  Console.print("The plan moves {plan.turnover()} of the players:")
  for route in plan.routes() {
    Console.print("  {route.from} -> {route.to}, with chance {route.chance}")
  }

  // Each redraw needs a new seed, or it would be tied to the draws that came before it.
  var rng = random.new(Random.bytes(8).load_le64(0))
  result = plan.redraw(players, () => rng.next())
  Console.print("{result.moves.size} moved, and {plan.expected_moves(players)} were expected to:")
  for server in Server.all {
    had = players.count(each => each == server)
    has = result.assignments.count(each => each == server)
    Console.print("  {server} had {had}, and has {has}")
  }
}
