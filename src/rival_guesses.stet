// The rivals' quick guess at the houses that a trench opens up. It goes by the steam and the room
// that are left over, so it can be wrong about which houses and how many. The player never sees it.
import ./dispatch { boiler_steam }
import ./estimates { Estimate, Opening, Outlook, cold_at }
import ./firms { Firm, firm_count }
import ./flow { Flow }
import ./game { Game }
import ./grid { Junction, Street }
import ./pipes { Pipe }
import ./routes { Route }
import ./town { yard }

// Cold houses that one more trench would reach, and roughly what that would earn in an average one
// of the later rounds.
pub data RivalGuess { junction: Junction, houses: Int, gain: Int }

// The best that the trench opens up for its digger.
pub fn own_guess(game: Game, estimate: Estimate) -> RivalGuess? {
  best_new_guess(game, estimate, estimate.pipe.owner)
}

// The best that the trench opens up for either competitor.
pub fn others_guess(game: Game, estimate: Estimate) -> RivalGuess? {
  estimate.pipe.owner.competitors()
    .filter_map(other => best_new_guess(game, estimate, other))
    .max_by(guess => guess.gain)
}

// Houses count only if they'd earn the firm more with the trench than they already could.
fn best_new_guess(game: Game, estimate: Estimate, firm: Firm) -> RivalGuess? {
  known = guesses(game, estimate.now.value, firm)
  guesses(game, estimate.then, firm)
    .filter(
      guess => not known.any(had => had.junction == guess.junction and had.gain >= guess.gain)
    )
    .max_by(guess => guess.gain)
}

// The houses earn only in the kinds of weather that are still to come once their street has thawed.
fn guesses(game: Game, view: Outlook, firm: Firm) -> List<RivalGuess> {
  later = game.weather_ahead()[1..]
  reaches = view.flows.map(flow => routes.cheapest_routes(firm, yard, flow.open_hops()))
  var found = List<RivalGuess>()
  for Opening { street, wait } in view.diggable {
    for (from, junction) in [(street.first, street.second), (street.second, street.first)] {
      var houses = 0, total = 0
      for at, flow in view.flows {
        if not later[wait..].has(flow.weather) { continue }
        route = reaches[at][from] else continue
        guess = guess_beyond(game, flow, route, street, junction) else continue
        houses = max(houses, guess.houses)
        total += guess.gain * later.count(weather => weather == flow.weather)
      }

      if houses > 0 {
        found.push(RivalGuess { junction, houses, gain: total / later.size })
      }
    }
  }

  found
}

// What a bare pipe from the route's end to the junction would earn, in this flow's weather.
fn guess_beyond(
  game: Game,
  flow: Flow,
  route: Route,
  street: Street,
  junction: Junction,
) -> RivalGuess? {
  steam = boiler_steam - flow.sent_by(route.firm)
  houses = loads_that_fit(flow, route, min(cold_at(game, flow, junction), steam))
  tariff = Pipe { street, gauge: :narrow, owner: route.firm }.tariff(flow.weather)
  margin = flow.weather.fare - route.cost - tariff.pumping
  if houses <= 0 or margin <= 0 { return none }

  // The firms take turns, so it should sell a third of these loads, and toll the rest.
  RivalGuess {
    junction,
    houses,
    gain: houses * (margin + (firm_count - 1) * tariff.toll) / firm_count,
  }
}

fn loads_that_fit(flow: Flow, route: Route, wanted: Int) -> Int {
  var loads = wanted
  for hop in route.hops { loads = min(loads, flow.lines[hop.line].room()) }
  loads
}
