// The state of a game, and the one way that it changes: by playing a round.
import ./auction { Bid, lowest_bid }
import ./dispatch
import ./firms { Firm, Order, firm_count }
import ./flow { Flow }
import ./grid { Street }
import ./ground { Frost, Ground }
import ./ledger { Ledger, tolls_cancel_out }
import ./moves { Move, Moves, Turn, bids_to_lay, lags_in, turns_of }
import ./pipes { Lag, Pipe, after_lagging, lagging_price, possible_pipes, promised_lagging_price }
import ./round_rules
import ./town { Town }
import ./weather { Weather }

pub const round_count = 12
pub const starting_coins = 60

// What happened in one round.
pub data Round { weather: Weather, turns: [Turn; firm_count], ledger: Ledger }

pub fn Round.turn(self, firm: Firm) -> Turn { @turns[Int(firm)] }

pub fn Round.laid_in(self, street: Street) -> Bid? {
  @turns.filter_map(turn => turn.laid).first_where(bid => bid.pipe.street == street)
}

pub type Game {
  pub readonly town: Town,
  pub readonly ground: Ground,
  pub readonly pipes: List<Pipe> = [],
  pub readonly flow: Flow,  // This is the latest round's.
  pub readonly history: List<Round> = [],
  purses: [Int; firm_count] = [starting_coins; firm_count],
}
  // Nobody is ever in debt.
  claim every coins in @purses { coins >= 0 }
  // No street has two pipes.
  claim are_apart(@pipes)
  // The steam runs through the pipes that were dug, so tolls go to the firms that dug them.
  claim @flow.lines.map(line => line.pipe) == @pipes

spec fn are_apart(pipes: [Pipe]) -> Bool {
  every j in 0..pipes.size {
    every i in 0..j { pipes[i].street != pipes[j].street }
  }
}

pub type Refusal = taken(Firm) | frozen(Frost) | below_price | unaffordable
pub type LagRefusal = no_pipe | owned_by(Firm) | already_lagged | unaffordable

pub fn Game.new(take town: Town) -> Game {
  claim every firm: Firm { result.coins(firm) == starting_coins }
  claim result.pipes.is_empty() and result.history.is_empty()

  Game { ground: Ground.at_start(), town, flow: Flow.idle([], :mild) }
}

pub fn Game.coins(self, firm: Firm) -> Int { @purses[Int(firm)] }

// The number of the round that's played next, from 1.
pub fn Game.round(self) -> Size { @history.size + 1 }

pub fn Game.rounds_left(self) -> Int { round_count - @history.size }

pub fn Game.is_over(self) -> Bool { @rounds_left() <= 0 }

// The weather of the round that's played next.
pub fn Game.weather(self) -> Weather { @town.forecast.weather_in(@round()) }

// The weather of each round that's left, beginning with the next to be played.
pub fn Game.weather_ahead(self) -> List<Weather> {
  List.filled_by(@rounds_left(), later => @town.forecast.weather_in(@round() + later))
}

// This counts the round that's played next.
pub fn Game.snaps_left(self) -> Int { @weather_ahead().count(weather => weather == :snap) }

pub fn Game.order(self) -> Order {
  // The player is first in round 1, and each round the firm that was first goes to the back.
  claim every turn, firm in result { Int(firm) == (@history.size + turn) % firm_count }

  firms.order_in(@round())
}

// The firms with the most coins.
pub fn Game.leaders(self) -> List<Firm> {
  claim every firm: Firm {
    result.has(firm) == (@coins(firm) == max(@coins(:you), max(@coins(:ember), @coins(:flint))))
  }

  Firm.all.filter(firm => Firm.all.all(other => @coins(other) <= @coins(firm)))
}

// The street is thawed and empty, and the bidder has the coins, which cover the pipe's price.
pub spec fn Game.allows(self, bid: Bid) -> Bool {
  @ground.frost_at(bid.pipe.street) == 0
    and (every pipe in @pipes { pipe.street != bid.pipe.street })
    and bid.pipe.gauge.price <= bid.price <= @coins(bid.pipe.owner)
}

pub fn Game.pipe_in(self, street: Street) -> Pipe? {
  @pipes.first_where(pipe => pipe.street == street)
}

pub fn Game.refusal(self, bid: Bid) -> Refusal? {
  claim (result is none) == @allows(bid)

  street = bid.pipe.street
  if @pipe_in(street) is some(pipe) { return :taken(pipe.owner) }
  if not @ground.is_thawed(street) { return :frozen(@ground.frost_at(street)) }
  if bid.price < bid.pipe.gauge.price { return :below_price }
  if bid.price > @coins(bid.pipe.owner) { return :unaffordable }
  none
}

// The pipe's owner could bid its list price for it.
pub spec fn Game.can_lay(self, pipe: Pipe) -> Bool {
  not pipe.is_lagged and @allows(lowest_bid(pipe))
}

pub fn Game.legal_pipes(self, firm: Firm) -> List<Pipe> {
  claim every pipe in result { pipe.owner == firm and @can_lay(pipe) }
  claim every pipe: Pipe {
    if pipe.owner == firm and @can_lay(pipe) { result.has(pipe) }
  }

  possible_pipes(firm).filter(pipe => @refusal(lowest_bid(pipe)) is none)
}

// The street has a bare pipe that's the firm's own, and the firm has the coins.
pub spec fn Game.allows_lag(self, lag: Lag) -> Bool {
  @coins(lag.firm) >= promised_lagging_price() and any pipe in @pipes {
    pipe.street == lag.street and pipe.owner == lag.firm and not pipe.is_lagged
  }
}

pub fn Game.lag_refusal(self, lag: Lag) -> LagRefusal? {
  claim (result is none) == @allows_lag(lag)

  pipe = @pipe_in(lag.street) else return :no_pipe
  if pipe.owner != lag.firm { return :owned_by(pipe.owner) }
  if pipe.is_lagged { return :already_lagged }
  if @coins(lag.firm) < lagging_price { return :unaffordable }
  none
}

pub fn Game.legal_lags(self, firm: Firm) -> List<Lag> {
  claim every lag in result { lag.firm == firm and @allows_lag(lag) }
  claim every lag: Lag {
    if lag.firm == firm and @allows_lag(lag) { result.has(lag) }
  }

  @pipes.map(pipe => Lag { street: pipe.street, firm }).filter(lag => @lag_refusal(lag) is none)
}

// The move is this firm's, and it's legal. A second choice is at its list price, and would be a
// legal bid by itself.
pub spec fn Game.allows_move(self, firm: Firm, move: Move) -> Bool {
  move.is_by(firm) and match move {
    :pass => true
    :bid(bid, none) => @allows(bid)
    :bid(bid, some(second)) =>
      @allows(bid) and @allows(second) and second.price == second.pipe.gauge.price
    :lag(lag) => @allows_lag(lag)
  }
}

// Pipes are lagged, the winners dig, the player's second choice may be dug, the steam flows, the
// firms are paid, and then the ground thaws or freezes.
pub fn Game.play_round(edit self, moves: Moves) {
  proved require not @is_over()
  proved require every firm: Firm { @allows_move(firm, moves[Int(firm)]) }
  spec laid = bids_to_lay(moves, (old self).order())
  claim terminates
  claim round_rules.adds_just_the_laid_pipes(old self, self, laid)
  claim round_rules.lays_one_pipe_per_firm_at_most(old self, self)
  claim round_rules.changes_pipes_only_by_lagging(old self, self, moves)
  claim round_rules.pays_each_firm(old self, self, moves, laid)
  claim round_rules.loses_no_toll(old self, self, moves, laid)
  claim round_rules.follows_the_forecast(self)
  claim round_rules.records_the_round(old self, self, moves, laid)
  claim @town == old @town
  claim @flow == dispatch.route_steam(@town, @pipes, (old self).order(), (old self).weather())
  claim @ground == (old @ground).after(@flow)

  order = @order()
  weather = @weather()
  dug = bids_to_lay(moves, order)
  pipes = after_lagging(@pipes, lags_in(moves)) + dug.map(bid => bid.pipe)
  flow = dispatch.route_steam(@town, pipes, order, weather)
  round = Round { weather, turns: turns_of(moves, dug), ledger: Ledger.of(flow) }
  proof round_rules.pays_for_one_pipe(dug)
  proof tolls_cancel_out(flow.loads, weather)

  @purses = @purses_after(round)
  @ground = @ground.after(flow)
  @pipes = pipes
  @flow = flow
  @history.push(round)
}

fn Game.purses_after(self, round: Round) -> [Int; firm_count] {
  claim every firm: Firm {
    result[Int(firm)]
      == @coins(firm) + round.ledger.account(firm).earnings() - round.turn(firm).spent()
  }

  var purses = @purses
  for firm in Firm.all {
    purses[Int(firm)] += round.ledger.account(firm).earnings() - round.turn(firm).spent()
  }

  purses
}
