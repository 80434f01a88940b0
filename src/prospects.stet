// Finds the houses that a trench opens the way to, for the player's survey. It lays each pipe that
// could follow, with the trench and without it, and counts the houses that the steam then warms.
import ./dispatch { route_steam }
import ./game { Game }
import ./grid { Junction }
import ./pipes { Pipe }
import ./survey { Opening, Outlook, outlook }
import ./weather { Weather }

// Houses at one junction that can be warmed with a trench, and can't without it.
pub data Prospect { junction: Junction, houses: Int }

// The most houses that the trench opens the way to. A tie goes to the first in reading order.
pub fn best_prospect(game: Game, trench: Pipe) -> Prospect? {
  now = outlook(game, game.pipes)
  then = outlook(game, game.pipes + [trench])
  var best: Prospect? = none
  for junction in grid.junctions {
    for weather in Weather.all {
      if not game.weather_ahead()[1..].has(weather) { continue }
      houses = houses_opened(game, now, then, trench, junction, weather)
      if houses > (best?.houses else 0) { best = Prospect { junction, houses } }
    }
  }

  best
}

// Houses that the trench warms at once don't count, since they're in this round's earnings.
fn houses_opened(
  game: Game,
  now: Outlook,
  then: Outlook,
  trench: Pipe,
  junction: Junction,
  weather: Weather,
) -> Int {
  // Trying next pipes is the slow part, so this stops as soon as the answer can only be 0.
  at_once = then.flow_in(game.weather()).warm_at(junction)
  if at_once == game.town.houses[junction] { return 0 }
  with_trench = most_warm(game, then, trench, junction, weather)
  if with_trench <= at_once { return 0 }

  max(with_trench - max(most_warm(game, now, trench, junction, weather), at_once), 0)
}

// The most houses that are warm at the junction with the outlook's pipes and at most one more.
fn most_warm(game: Game, view: Outlook, trench: Pipe, junction: Junction, weather: Weather) -> Int {
  var most = view.flow_in(weather).warm_at(junction)
  for Opening { street, wait } in view.diggable {
    if street == trench.street or street.distance_to(junction) > 0 { continue }
    if not game.weather_ahead()[1 + wait..].has(weather) { continue }
    next = Pipe { street, gauge: :narrow, owner: trench.owner }
    most = max(
      most,
      route_steam(game.town, view.pipes[..] + [next], game.order(), weather).warm_at(junction),
    )
  }

  most
}
