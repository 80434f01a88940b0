// Estimates what a trench would earn and thaw, or what lagging would earn, by trying it on a
// copy of the town. It supposes that nobody else digs or lags, and sees only the map and the
// forecast. Both the player's survey and the rivals start from these estimates.
import ./dispatch { is_within_limits, route_steam }
import ./firms { Firm }
import ./flow { Flow, Line }
import ./game { Game }
import ./grid { Junction, Street, distance }
import ./ground { Ground, deepest_frost }
import ./ledger { Ledger }
import ./pipes { Lag, Pipe, after_lagging }
import ./town { Town, yard }
import ./weather { Weather }

// What a trench would change, compared with leaving the street alone. Gains are in this round's
// coins. The houses that it leads to are worked out from the two outlooks, in one way for the
// player's survey and in another for the rivals.
pub data Estimate {
  pipe: Pipe,
  gain: Int,
  others_gain: Int,
  thaws: Int,            // The empty streets that only this pipe's heat would thaw.
  traffic: Int,          // The further loads that it might carry once the pipes reach further.
  now: Frozen<Outlook>,  // This is without the trench, so a round's estimates all share it.
  then: Outlook,
}

// What lagging a pipe would change in this round's earnings, if the round were a snap.
pub data LagEstimate { lag: Lag, gain: Int, others_gain: Int }

// How the town would fare with some set of pipes, with this round's order. `flows` has the steam in
// each kind of weather, and `diggable` is what could be dug in a later round.
pub data Outlook { pipes: List<Pipe>, flows: List<Flow>, diggable: List<Opening> }

// An empty street, and how many of the later rounds would pass before it could be dug.
pub data Opening { street: Street, wait: Size }

fn Outlook.opens(self, street: Street) -> Bool {
  @diggable.any(opening => opening.street == street)
}

pub fn Outlook.flow_in(self, weather: Weather) -> read Flow { @flows[Int(weather)] }

// The outlook has the steam that these pipes would carry in this game.
spec fn Outlook.is_of(self, game: Game, pipes: [Pipe]) -> Bool {
  @pipes == pipes and @fits(game.town) and every weather: Weather {
    @flow_in(weather) == route_steam(game.town, @pipes, game.order(), weather)
  }
}

// There's steam for each kind of weather, and it warms no more houses than the town has.
pub spec fn Outlook.fits(self, town: Town) -> Bool {
  @flows.size == Weather.all.size and every flow in @flows { is_within_limits(town, flow) }
}

// Estimates every pipe that the firm could lay now.
pub fn estimate_trenches(game: Game, firm: Firm) -> List<Estimate> {
  claim every estimate in result { estimate.pipe.owner == firm and game.can_lay(estimate.pipe) }

  // The claims about the houses that a survey names are stated with these two outlooks.
  claim every estimate in result {
    estimate.now.value.is_of(game, game.pipes)
      and estimate.then.is_of(game, game.pipes + [estimate.pipe])
  }

  // A rival picks from these, so it would never bid on a trench that was left out.
  claim every pipe: Pipe {
    if pipe.owner == firm and game.can_lay(pipe) {
      any estimate in result { estimate.pipe == pipe }
    }
  }

  now = Frozen.of(outlook(game, game.pipes))
  game.legal_pipes(firm).map(pipe => estimate_trench(game, now, pipe))
}

// Estimates the lagging of every pipe that the firm could lag now.
pub fn estimate_lags(game: Game, firm: Firm) -> List<LagEstimate> {
  claim every estimate in result { estimate.lag.firm == firm and game.allows_lag(estimate.lag) }
  claim every lag: Lag {
    if lag.firm == firm and game.allows_lag(lag) {
      any estimate in result { estimate.lag == lag }
    }
  }

  now = route_steam(game.town, game.pipes, game.order(), :snap)
  game.legal_lags(firm).map(lag => estimate_lag(game, now, lag))
}

fn estimate_lag(game: Game, now: Flow, lag: Lag) -> LagEstimate {
  claim result.lag == lag

  then = route_steam(game.town, after_lagging(game.pipes, [lag]), game.order(), :snap)
  gains = Firm.all.map(firm => earnings(then, firm) - earnings(now, firm))
  own = gains[Int(lag.firm)]
  LagEstimate { lag, gain: own, others_gain: gains.sum() - own }
}

fn estimate_trench(game: Game, now: Frozen<Outlook>, pipe: Pipe) -> Estimate {
  claim result.pipe == pipe

  then = outlook(game, game.pipes + [pipe])
  weather = game.weather()
  Estimate {
    pipe,
    gain: gain(now.value, then, pipe.owner, weather),
    others_gain: pipe.owner.competitors().sum(other => gain(now.value, then, other, weather)),
    thaws: then.diggable.count(opening => not now.value.opens(opening.street)),
    traffic: traffic(game, then, then.flow_in(weather).lines[game.pipes.size]),
    now,
    then,
  }
}

// What the trench would bring a firm in all the rounds that are left, by the forecast.
pub fn Estimate.winter_gain(self, game: Game, firm: Firm) -> Int {
  snaps = game.snaps_left()
  gain(@now.value, @then, firm, :snap) * snaps
    + gain(@now.value, @then, firm, :mild) * (game.rounds_left() - snaps)
}

// How many rounds after this one an outlook covers: enough for the weakest heat to melt the deepest
// frost, unless spring comes first.
fn horizon(game: Game) -> Int { min(deepest_frost, game.rounds_left() - 1) }

pub fn outlook(game: Game, pipes: [Pipe]) -> Outlook {
  claim result.is_of(game, pipes)

  flows = Weather.all.map(weather => route_steam(game.town, pipes, game.order(), weather))
  var ground = game.ground, grounds = List<Ground>()
  for weather in game.weather_ahead()[..horizon(game)] {
    ground = ground.after(flows[Int(weather)])
    grounds.push(ground)
  }

  // A snap may freeze a street again, so each of those rounds is looked at.
  diggable = grid.streets.filter_map(street => {
    if pipes.any(pipe => pipe.street == street) { return none }
    Opening { street, wait: try grounds.find_where(later => later.is_thawed(street)) }
  })

  Outlook { pipes, flows, diggable }
}

fn gain(now: Outlook, then: Outlook, firm: Firm, weather: Weather) -> Int {
  earnings(then.flow_in(weather), firm) - earnings(now.flow_in(weather), firm)
}

fn earnings(flow: Flow, firm: Firm) -> Int { Ledger.of(flow).account(firm).earnings() }

// Supposes that half of the cold houses that lie straight on will use a pipe, if steam gets to it.
fn traffic(game: Game, view: Outlook, line: Line) -> Int {
  flow = view.flow_in(game.weather())
  leads_out = distance(yard, line.from) < distance(yard, line.to)
  (inner, outer) = if leads_out { (line.from, line.to) } else { (line.to, line.from) }
  if inner != yard and not flow.lines.any(feed => feed.steam > 0 and feed.to == inner) { return 0 }

  beyond = grid.junctions.filter(junction => {
    distance(yard, junction) == distance(yard, outer) + distance(outer, junction)
      and may_thaw_in_time(game, view, junction)
  })

  min(beyond.sum(junction => cold_at(game, flow, junction)) / 2, line.room())
}

// While the winter outlasts the horizon, the pipes might still get anywhere.
fn may_thaw_in_time(game: Game, view: Outlook, junction: Junction) -> Bool {
  horizon(game) == deepest_frost
    or view.diggable.any(opening => opening.street.distance_to(junction) == 0)
}

pub fn cold_at(game: Game, flow: Flow, junction: Junction) -> Int {
  game.town.houses[junction] - flow.warm_at(junction)
}
