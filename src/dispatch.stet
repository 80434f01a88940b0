// Decides where the steam goes in one round. The firms take turns to send one load, each by its
// own cheapest route to any cold house.
import ./firms { Firm, Order }
import ./flow { Flow, is_open }
import ./grid { Junction }
import ./pipes { Pipe }
import ./routes { Hop, Route, is_walk, walk_cost }
import ./town { Town, yard }
import ./weather { Weather }

// The loads that a boiler makes each round.
pub const boiler_steam = 12

// The firm has steam left, and this walk could take it to a cold house at a profit.
spec fn is_possible(town: Town, flow: Flow, firm: Firm, walk: [Hop], end: Junction) -> Bool {
  flow.sent_by(firm) < boiler_steam
    and flow.warm_at(end) < town.houses[end]
    and is_walk(walk, yard, end)
    and (every hop in walk { is_open(flow.lines, flow.weather, hop) })
    and walk_cost(walk, firm) < flow.weather.fare
}

// No possible delivery costs less than this.
spec fn is_floor(town: Town, flow: Flow, firm: Firm, cost: Int) -> Bool {
  every walk: List<Hop> {
    every end: Junction {
      if is_possible(town, flow, firm, walk, end) { cost <= walk_cost(walk, firm) }
    }
  }
}

pub fn route_steam(town: Town, pipes: [Pipe], order: Order, weather: Weather) -> Flow {
  claim terminates
  claim never panics
  claim result.lines.map(line => line.pipe) == pipes and result.weather == weather

  // Each load makes a profit, and its firm had no cheaper way to warm a house when it was sent.
  claim before Flow.send(so_far, load) {
    is_possible(town, so_far, load.firm, load.hops, load.end)
      and is_floor(town, so_far, load.firm, load.cost)
  }

  // No house is left cold that one more load could warm at a profit.
  claim every firm: Firm { is_floor(town, result, firm, weather.fare) }

  claim is_within_limits(town, result)

  var flow = Flow.idle(pipes, weather)
  loop {
    decreases steam_left(flow)
    invariant flow.lines.map(line => line.pipe) == pipes and is_within_limits(town, flow)

    spec left = steam_left(flow)
    var has_sent = false
    for done, firm in order {
      invariant flow.lines.map(line => line.pipe) == pipes and is_within_limits(town, flow)
      invariant steam_left(flow) <= left - Int(has_sent)
      invariant has_sent or every idle in order[..done] { is_floor(town, flow, idle, weather.fare) }

      load = cheapest_load(town, flow, firm) else continue
      flow.send(load)
      has_sent = true
    }

    if not has_sent { return flow }
  }
}

// Steam comes only from the yard, and a boiler sends no more than it makes. It's never sold at a
// loss, and no house buys it twice.
pub spec fn is_within_limits(town: Town, flow: Flow) -> Bool {
  (every load in flow.loads { load.start == yard and load.cost < flow.weather.fare })
    and (every firm: Firm { flow.sent_by(firm) <= boiler_steam })
    and (every junction: Junction { flow.warm_at(junction) <= town.houses[junction] })
}

spec fn steam_left(flow: Flow) -> Int { Firm.all.sum(firm => boiler_steam - flow.sent_by(firm)) }

// A tie goes to the house that comes first in reading order.
fn cheapest_load(town: Town, flow: Flow, firm: Firm) -> Route? {
  claim if result is some(load) {
    is_possible(town, flow, firm, load.hops, load.end) and load.firm == firm and load.start == yard
  }

  claim is_floor(town, flow, firm, result?.cost else flow.weather.fare)

  if flow.sent_by(firm) >= boiler_steam { return none }
  open = flow.open_hops()
  found = routes.cheapest_routes(firm, yard, open)
  var best: Route? = none
  for done, entry in found {
    invariant every passed in found[..done] {
      if passed is some(route) and flow.warm_at(route.end) < town.houses[route.end] {
        (best?.cost else flow.weather.fare) <= route.cost
      }
    }

    route = entry else continue
    if route.cost < (best?.cost else flow.weather.fare)
        and flow.warm_at(route.end) < town.houses[route.end] {
      best = route
    }
  }

  prove every walk: List<Hop> {
    every end: Junction {
      if is_possible(town, flow, firm, walk, end) {
        routes.reaches(found, end, walk_cost(walk, firm))
      }
    }
  } by {
    if is_possible(town, flow, firm, walk, end) {
      routes.no_walk_is_cheaper(found, firm, yard, open, walk, end)
    }
  }

  best
}
