// The state of a game, and the one way that it changes: by playing a round.
import ./auction { Bid, lowest_bid }
import ./dispatch
import ./firms { Firm, Order, firm_count }
import ./flow { Flow }
import ./grid { Street }
import ./ground { Frost, Ground }
import ./ledger { Ledger, income, records, tolls_cancel_out, trade }
import ./moves { Move, Moves, Turn, bids_to_lay, lags_in, turns_of }
import ./pipes { Lag, Pipe, after_lagging, lagging_price, possible_pipes }
import ./town { Town }
import ./weather { Weather }

pub const round_count = 12
pub const starting_coins = 60

// What happened in one round.
pub data Round { weather: Weather, turns: [Turn; firm_count], ledger: Ledger }

pub fn Round.turn(self, firm: Firm) -> Turn { @turns[Int(firm)] }

pub fn Round.laid_in(self, street: Street) -> Bid? {
  @turns.filter_map(turn => turn.laid).first_where(bid => bid.pipe.street == street)
}

pub type Game {
  pub readonly town: Town,
  pub readonly ground: Ground,
  pub readonly pipes: List<Pipe> = [],
  pub readonly flow: Flow,  // This is the latest round's.
  pub readonly history: List<Round> = [],
  purses: [Int; firm_count] = [starting_coins; firm_count],
}
  // Nobody is ever in debt.
  claim every coins in @purses { coins >= 0 }
  // No street has two pipes.
  claim are_apart(@pipes)
  // The steam runs through the pipes that were dug, so tolls go to the firms that dug them.
  claim @flow.lines.map(line => line.pipe) == @pipes

spec fn are_apart(pipes: [Pipe]) -> Bool {
  every j in 0..pipes.size {
    every i in 0..j { pipes[i].street != pipes[j].street }
  }
}

pub type Refusal = taken(Firm) | frozen(Frost) | below_price | unaffordable
pub type LagRefusal = no_pipe | owned_by(Firm) | already_lagged | unaffordable

pub fn Game.new(take town: Town) -> Game {
  claim every firm: Firm { result.coins(firm) == starting_coins }
  claim result.pipes.is_empty() and result.history.is_empty()

  Game { ground: Ground.at_start(), town, flow: Flow.idle([], :mild) }
}

pub fn Game.coins(self, firm: Firm) -> Int { @purses[Int(firm)] }

// The number of the round that's played next, from 1.
pub fn Game.round(self) -> Size { @history.size + 1 }

pub fn Game.rounds_left(self) -> Int { round_count - @history.size }

pub fn Game.is_over(self) -> Bool { @rounds_left() <= 0 }

pub fn Game.latest_round(self) -> read Round {
  @history.last() else panic("a round has been played")
}

// The weather of the round that's played next.
pub fn Game.weather(self) -> Weather { @town.forecast.weather_in(@round()) }

// The weather of each round that's left, beginning with the next to be played.
pub fn Game.weather_ahead(self) -> List<Weather> {
  List.filled_by(@rounds_left(), later => @town.forecast.weather_in(@round() + later))
}

// This counts the round that's played next.
pub fn Game.snaps_left(self) -> Int { @weather_ahead().count(weather => weather == :snap) }

pub fn Game.order(self) -> Order {
  // The player is first in round 1, and each round the firm that was first goes to the back.
  claim every turn, firm in result { Int(firm) == (@history.size + turn) % firm_count }

  firms.order_in(@round())
}

// The firms with the most coins.
pub fn Game.leaders(self) -> List<Firm> {
  claim every firm: Firm {
    result.has(firm) == (@coins(firm) == max(@coins(:you), max(@coins(:ember), @coins(:flint))))
  }

  Firm.all.filter(firm => Firm.all.all(other => @coins(other) <= @coins(firm)))
}

// The street is thawed and empty, and the bidder has the coins, which cover the pipe's price.
pub spec fn Game.allows(self, bid: Bid) -> Bool {
  @ground.frost_at(bid.pipe.street) == 0
    and (every pipe in @pipes { pipe.street != bid.pipe.street })
    and bid.pipe.gauge.price <= bid.price <= @coins(bid.pipe.owner)
}

pub fn Game.pipe_in(self, street: Street) -> Pipe? {
  @pipes.first_where(pipe => pipe.street == street)
}

pub fn Game.refusal(self, bid: Bid) -> Refusal? {
  claim (result is none) == @allows(bid)

  street = bid.pipe.street
  if @pipe_in(street) is some(pipe) { return :taken(pipe.owner) }
  if not @ground.is_thawed(street) { return :frozen(@ground.frost_at(street)) }
  if bid.price < bid.pipe.gauge.price { return :below_price }
  if bid.price > @coins(bid.pipe.owner) { return :unaffordable }
  none
}

// The pipe's owner could bid its list price for it.
pub spec fn Game.can_lay(self, pipe: Pipe) -> Bool {
  not pipe.is_lagged and @allows(lowest_bid(pipe))
}

pub fn Game.legal_pipes(self, firm: Firm) -> List<Pipe> {
  claim every pipe in result { pipe.owner == firm and @can_lay(pipe) }
  claim every pipe: Pipe {
    if pipe.owner == firm and @can_lay(pipe) { result.has(pipe) }
  }

  possible_pipes(firm).filter(pipe => @refusal(lowest_bid(pipe)) is none)
}

// The street has a bare pipe that's the firm's own, and the firm has 10 coins.
pub spec fn Game.allows_lag(self, lag: Lag) -> Bool {
  @coins(lag.firm) >= 10 and any pipe in @pipes {
    pipe.street == lag.street and pipe.owner == lag.firm and not pipe.is_lagged
  }
}

pub fn Game.lag_refusal(self, lag: Lag) -> LagRefusal? {
  claim (result is none) == @allows_lag(lag)

  pipe = @pipe_in(lag.street) else return :no_pipe
  if pipe.owner != lag.firm { return :owned_by(pipe.owner) }
  if pipe.is_lagged { return :already_lagged }
  if @coins(lag.firm) < lagging_price { return :unaffordable }
  none
}

pub fn Game.legal_lags(self, firm: Firm) -> List<Lag> {
  claim every lag in result { lag.firm == firm and @allows_lag(lag) }
  claim every lag: Lag {
    if lag.firm == firm and @allows_lag(lag) { result.has(lag) }
  }

  @pipes.map(pipe => Lag { street: pipe.street, firm }).filter(lag => @lag_refusal(lag) is none)
}

// The move is this firm's, and it's legal. A second choice is at its list price, and would be a
// legal bid by itself.
pub spec fn Game.allows_move(self, firm: Firm, move: Move) -> Bool {
  move.is_by(firm) and match move {
    :pass => true
    :bid(bid, none) => @allows(bid)
    :bid(bid, some(second)) =>
      @allows(bid) and @allows(second) and second.price == second.pipe.gauge.price
    :lag(lag) => @allows_lag(lag)
  }
}

spec fn cost_of(turn: Turn) -> Int {
  (turn.laid?.price else 0) + if turn.move is :lag(_) { 10 } else { 0 }
}

spec fn Game.all_coins(self) -> Int { @coins(:you) + @coins(:ember) + @coins(:flint) }

// Pipes are lagged, the winners dig, the player's second choice may be dug, the steam flows, the
// firms are paid, and then the ground thaws or freezes.
pub fn Game.play_round(edit self, moves: Moves) {
  proved require not @is_over()
  proved require every firm: Firm { @allows_move(firm, moves[Int(firm)]) }
  spec laid = bids_to_lay(moves, (old self).order())
  claim terminates
  claim @history.size == old @history.size + 1 and (old @history).is_prefix_of(@history)

  // Every move goes into the record, with the pipe that came of it.
  claim every firm: Firm {
    @latest_round().turn(firm)
      == Turn { move: moves[Int(firm)], laid: laid.first_where(bid => bid.pipe.owner == firm) }
  }

  claim @pipes == after_lagging(old @pipes, lags_in(moves)) + laid.map(bid => bid.pipe)

  // No firm lays more than one pipe.
  claim every j in (old @pipes).size..@pipes.size {
    every i in (old @pipes).size..j { @pipes[i].owner != @pipes[j].owner }
  }

  // A pipe stays as it was, unless its own firm lags it. That lasts for good, and new pipes are
  // bare.
  claim every at, was in old @pipes {
    @pipes[at] == Pipe {
      ..was,
      is_lagged: was.is_lagged
        or moves[Int(was.owner)] == :lag(Lag { street: was.street, firm: was.owner }),
    }
  }

  claim every pipe in @pipes[(old @pipes).size..] { not pipe.is_lagged }

  // A firm's coins change by what the steam earned it, tolls included, by its lagging, and by the
  // price of a pipe only if it laid that pipe.
  claim every firm: Firm {
    @coins(firm)
      == (old self).coins(firm)
        + income(firm, @flow.loads, @flow.weather)
        - cost_of(@latest_round().turn(firm))
  }

  // No toll is lost on its way, and none is received that wasn't paid.
  claim @all_coins()
    == (old self).all_coins()
      + trade(@flow.loads, @flow.weather)
      - @latest_round().turns.sum(cost_of)

  // The round's ledger tells the same story.
  claim every firm: Firm {
    records(@latest_round().ledger.account(firm), firm, @flow.loads, @flow.weather)
  }

  // The forecast comes true. The prices and the thaw both go by the flow's weather.
  claim @latest_round().weather == @flow.weather
    and (@flow.weather == :snap) == @town.forecast.snaps.has(@history.size)

  claim @town == old @town
  claim @flow == dispatch.route_steam(@town, @pipes, (old self).order(), (old self).weather())
  claim @ground == (old @ground).after(@flow)

  order = @order()
  weather = @weather()
  dug = bids_to_lay(moves, order)
  pipes = after_lagging(@pipes, lags_in(moves)) + dug.map(bid => bid.pipe)
  flow = dispatch.route_steam(@town, pipes, order, weather)
  round = Round { weather, turns: turns_of(moves, dug), ledger: Ledger.of(flow) }
  proof tolls_cancel_out(flow.loads, weather)

  @purses = @purses_after(round)
  @ground = @ground.after(flow)
  @pipes = pipes
  @flow = flow
  @history.push(round)
}

fn Game.purses_after(self, round: Round) -> [Int; firm_count] {
  var purses = @purses
  for firm in Firm.all {
    purses[Int(firm)] += round.ledger.account(firm).earnings() - round.turn(firm).spent()
  }

  purses
}
