// Finds the houses that a trench opens the way to, for the player's survey. It lays each pipe that
// could follow, with the trench and without it, and counts the houses that the steam then warms.
import ./dispatch { route_steam }
import ./estimates { Estimate, Opening, Outlook }
import ./flow { Flow }
import ./game { Game }
import ./grid { Junction }
import ./pipes { Pipe }
import ./weather { Weather }

// Houses at one junction that can be warmed with a trench, and can't without it.
pub data OpenedHouses { junction: Junction, houses: Int }

// The most houses that the trench opens the way to. A tie goes to the first in reading order.
pub fn opened_houses(game: Game, estimate: Estimate) -> OpenedHouses? {
  proved require estimate.then.fits(game.town)
  claim if result is some(found) { is_cold(game, estimate, found) }

  var best: OpenedHouses? = none
  for junction in grid.junctions {
    invariant if best is some(found) { is_cold(game, estimate, found) }

    for weather in Weather.all {
      invariant if best is some(found) { is_cold(game, estimate, found) }

      if not game.weather_ahead()[1..].has(weather) { continue }
      houses = count_opened(game, estimate, junction, weather)
      if houses > (best?.houses else 0) { best = OpenedHouses { junction, houses } }
    }
  }

  best
}

// The houses exist, and the trench alone would leave them cold in this round. In some weather
// that's still to come, they'd be cold if nobody dug.
spec fn is_cold(game: Game, estimate: Estimate, found: OpenedHouses) -> Bool {
  1 <= found.houses <= cold_at(game, estimate.then.flow_in(game.weather()), found.junction)
    and any weather in game.weather_ahead()[1..] {
      found.houses <= cold_at(game, estimate.now.value.flow_in(weather), found.junction)
    }
}

// The claims count cold houses for themselves, so that they share no helper with the estimates.
spec fn cold_at(game: Game, flow: Flow, junction: Junction) -> Int {
  game.town.houses[junction] - flow.warm_at(junction)
}

// Houses that the trench warms at once don't count, since they're in this round's earnings.
fn count_opened(game: Game, estimate: Estimate, junction: Junction, weather: Weather) -> Int {
  proved require cold_at(game, estimate.then.flow_in(weather), junction) >= 0
  claim result == 0 or result <= cold_at(game, estimate.then.flow_in(game.weather()), junction)
  claim result == 0 or result <= cold_at(game, estimate.now.value.flow_in(weather), junction)

  // Trying next pipes is the slow part, so this stops as soon as the answer can only be 0.
  at_once = estimate.then.flow_in(game.weather()).warm_at(junction)
  if at_once == game.town.houses[junction] { return 0 }
  with_trench = most_warm(game, estimate.then, estimate.pipe, junction, weather)
  if with_trench <= at_once { return 0 }

  without = most_warm(game, estimate.now.value, estimate.pipe, junction, weather)
  max(with_trench - max(without, at_once), 0)
}

// The most houses that are warm at the junction with the outlook's pipes and at most one more.
fn most_warm(game: Game, view: Outlook, trench: Pipe, junction: Junction, weather: Weather) -> Int {
  spec already = view.flow_in(weather).warm_at(junction)
  claim already <= result <= max(already, game.town.houses[junction])

  var most = view.flow_in(weather).warm_at(junction)
  for Opening { street, wait } in view.diggable {
    if street == trench.street or street.distance_to(junction) > 0 { continue }
    if not game.weather_ahead()[1 + wait..].has(weather) { continue }
    next = Pipe { street, gauge: :narrow, owner: trench.owner }
    flow = route_steam(game.town, view.pipes[..] + [next], game.order(), weather)
    most = max(most, flow.warm_at(junction))
  }

  most
}
