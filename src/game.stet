// The state of a game, and the one way that it changes: by playing a round.
import ./auction { Bid, is_one_per_firm, lowest_bid }
import ./firms { Firm, Order, firm_count }
import ./flow { Flow }
import ./grid { Street }
import ./ground { Frost, Ground }
import ./ledger { Ledger, income, records, tolls_cancel_out, trade }
import ./dispatch
import ./pipes { Lag, Pipe, after_lagging, lagging_price, possible_pipes }
import ./town { Town }
import ./weather { Weather }

pub const round_count = 12
pub const starting_coins = 60

// What a firm does with a round, unless it passes.
pub type Move = bid(Bid) | lag(Lag)

pub fn bid_in(move: Move?) -> Bid? {
  if move is some(:bid(bid)) { bid } else { none }
}

pub fn lag_in(move: Move?) -> Lag? {
  if move is some(:lag(lag)) { lag } else { none }
}

// What happened in one round.
pub data Round {
  weather: Weather,
  bids: List<Bid>,
  second_choice: Bid?,  // This is the one that the player named, whether or not it was dug.
  winners: List<Bid>,
  laid: List<Bid>,  // These are the winners, and then the second choice if it was dug.
  lags: List<Lag>,
  ledger: Ledger,
}

pub type Game {
  pub readonly town: Town,
  pub readonly ground: Ground,
  pub readonly pipes: List<Pipe> = [],
  pub readonly flow: Flow,  // This is the latest round's.
  pub readonly history: List<Round> = [],
  purses: [Int; firm_count] = [starting_coins; firm_count],
}
  // Nobody is ever in debt.
  claim every coins in @purses { coins >= 0 }
  // No street has two pipes.
  claim are_apart(@pipes)
  // The steam runs through the pipes that were dug, so tolls go to the firms that dug them.
  claim @flow.lines.map(line => line.pipe) == @pipes

spec fn are_apart(pipes: [Pipe]) -> Bool {
  every j in 0..pipes.size {
    every i in 0..j { pipes[i].street != pipes[j].street }
  }
}

pub type Refusal = taken(Firm) | frozen(Frost) | below_price | unaffordable
pub type LagRefusal = no_pipe | owned_by(Firm) | already_lagged | unaffordable

pub fn Game.new(take town: Town) -> Game {
  claim every firm: Firm { result.coins(firm) == starting_coins }
  claim result.pipes.is_empty() and result.history.is_empty()

  Game { ground: Ground.at_start(), town, flow: Flow.idle([], :mild) }
}

pub fn Game.coins(self, firm: Firm) -> Int { @purses[Int(firm)] }

// The number of the round that's played next, from 1.
pub fn Game.round(self) -> Size { @history.size + 1 }

pub fn Game.rounds_left(self) -> Int { round_count - @history.size }

pub fn Game.is_over(self) -> Bool { @rounds_left() <= 0 }

// The weather of the round that's played next.
pub fn Game.weather(self) -> Weather { @town.forecast.weather_in(@round()) }

// The weather of each round that's left, beginning with the next to be played.
pub fn Game.weather_ahead(self) -> List<Weather> {
  List.filled_by(@rounds_left(), later => @town.forecast.weather_in(@round() + later))
}

// This counts the round that's played next.
pub fn Game.snaps_left(self) -> Int { @weather_ahead().count(weather => weather == :snap) }

pub fn Game.order(self) -> Order {
  // The player is first in round 1, and each round the firm that was first goes to the back.
  claim every turn, firm in result { Int(firm) == (@history.size + turn) % firm_count }

  firms.order_in(@round())
}

// The firms with the most coins.
pub fn Game.leaders(self) -> List<Firm> {
  claim every firm: Firm {
    result.has(firm) == (@coins(firm) == max(@coins(:you), max(@coins(:ember), @coins(:flint))))
  }

  Firm.all.filter(firm => Firm.all.all(other => @coins(other) <= @coins(firm)))
}

// The street is thawed and empty, and the bidder has the coins, which cover the pipe's price.
pub spec fn Game.allows(self, bid: Bid) -> Bool {
  @ground.frost_at(bid.pipe.street) == 0
    and (every pipe in @pipes { pipe.street != bid.pipe.street })
    and bid.pipe.gauge.price <= bid.price <= @coins(bid.pipe.owner)
}

pub fn Game.pipe_in(self, street: Street) -> Pipe? {
  @pipes.first_where(pipe => pipe.street == street)
}

pub fn Game.refusal(self, bid: Bid) -> Refusal? {
  claim (result is none) == @allows(bid)

  street = bid.pipe.street
  if @pipe_in(street) is some(pipe) { return :taken(pipe.owner) }
  if not @ground.is_thawed(street) { return :frozen(@ground.frost_at(street)) }
  if bid.price < bid.pipe.gauge.price { return :below_price }
  if bid.price > @coins(bid.pipe.owner) { return :unaffordable }
  none
}

// The pipe's owner could bid its list price for it.
pub spec fn Game.can_lay(self, pipe: Pipe) -> Bool {
  not pipe.is_lagged and @allows(lowest_bid(pipe))
}

pub fn Game.legal_pipes(self, firm: Firm) -> List<Pipe> {
  claim every pipe in result { pipe.owner == firm and @can_lay(pipe) }
  claim every pipe: Pipe {
    if pipe.owner == firm and @can_lay(pipe) { result.has(pipe) }
  }

  possible_pipes(firm).filter(pipe => @refusal(lowest_bid(pipe)) is none)
}

// The street has a bare pipe that's the firm's own, and the firm has 10 coins.
pub spec fn Game.allows_lag(self, lag: Lag) -> Bool {
  @coins(lag.firm) >= 10 and any pipe in @pipes {
    pipe.street == lag.street and pipe.owner == lag.firm and not pipe.is_lagged
  }
}

pub fn Game.lag_refusal(self, lag: Lag) -> LagRefusal? {
  claim (result is none) == @allows_lag(lag)

  pipe = @pipe_in(lag.street) else return :no_pipe
  if pipe.owner != lag.firm { return :owned_by(pipe.owner) }
  if pipe.is_lagged { return :already_lagged }
  if @coins(lag.firm) < lagging_price { return :unaffordable }
  none
}

pub fn Game.legal_lags(self, firm: Firm) -> List<Lag> {
  claim every lag in result { lag.firm == firm and @allows_lag(lag) }
  claim every lag: Lag {
    if lag.firm == firm and @allows_lag(lag) { result.has(lag) }
  }

  @pipes.map(pipe => Lag { street: pipe.street, firm }).filter(lag => @lag_refusal(lag) is none)
}

// The move is this firm's, and it's legal.
pub spec fn Game.allows_move(self, firm: Firm, move: Move) -> Bool {
  match move {
    :bid(bid) => bid.pipe.owner == firm and @allows(bid)
    :lag(lag) => lag.firm == firm and @allows_lag(lag)
  }
}

// A second choice is the player's, at its list price, and would be a legal bid by itself.
pub spec fn Game.allows_second_choice(self, second_choice: Bid?) -> Bool {
  second = second_choice else return true
  second.pipe.owner == :you and second.price == second.pipe.gauge.price and @allows(second)
}

// A firm that lags a pipe neither bids nor lags another.
spec fn is_sole_move(lags: [Lag], bids: [Bid]) -> Bool {
  every j, lag in lags {
    (every i in 0..j { lags[i].firm != lag.firm })
      and every bid in bids { bid.pipe.owner != lag.firm }
  }
}

spec fn spent_on_lagging(firm: Firm, lags: [Lag]) -> Int {
  lags.sum(lag => if lag.firm == firm { 10 } else { 0 })
}

spec fn spent_by(firm: Firm, laid: [Bid]) -> Int {
  laid.sum(bid => if bid.pipe.owner == firm { bid.price } else { 0 })
}

spec fn Game.all_coins(self) -> Int { @coins(:you) + @coins(:ember) + @coins(:flint) }

// Pipes are lagged, the winners dig, the player's second choice may be dug, the steam flows, the
// firms are paid, and then the ground thaws or freezes.
pub fn Game.play_round(edit self, bids: [Bid], lags: [Lag] = [], second_choice: Bid? = none) {
  proved require not @is_over() and is_one_per_firm(bids)
  proved require every bid in bids { @allows(bid) }
  proved require is_sole_move(lags, bids) and every lag in lags { @allows_lag(lag) }
  proved require @allows_second_choice(second_choice)
  proved require second_choice is none or any bid in bids { bid.pipe.owner == :you }
  claim terminates
  claim @history.size == old @history.size + 1 and (old @history).is_prefix_of(@history)

  // Every bid goes into the auction, and every move into the record.
  claim @history.last() is some(round)
    and round.bids == bids
    and round.second_choice == second_choice
    and round.lags == lags
    and round.winners == auction.winners(bids, (old self).order())

  claim @history.last() is some(round)
    and (every winner in round.winners { bids.has(winner) })
    and @pipes == after_lagging(old @pipes, lags) + round.laid.map(bid => bid.pipe)

  // The second choice is laid, last of all, just when the player's bid has lost and no rival has
  // won its street. Nothing else is laid but the winning bids.
  claim @history.last() is some(round)
    and if second_choice is some(second)
        and (every bid in bids {
          if bid.pipe.owner == :you { not round.winners.has(bid) }
        })
        and (every winner in round.winners { winner.pipe.street != second.pipe.street }) {
          round.laid == round.winners + [second]
        } else {
          round.laid == round.winners
        }

  // No firm lays more than one pipe.
  claim every j in (old @pipes).size..@pipes.size {
    every i in (old @pipes).size..j { @pipes[i].owner != @pipes[j].owner }
  }

  // A pipe stays as it was, unless its own firm lags it. That lasts for good, and new pipes are
  // bare.
  claim every at, was in old @pipes {
    @pipes[at] == Pipe {
      ..was,
      is_lagged: was.is_lagged or lags.has(Lag { street: was.street, firm: was.owner }),
    }
  }

  claim every pipe in @pipes[(old @pipes).size..] { not pipe.is_lagged }

  // A firm's coins change by what the steam earned it, tolls included, by its lagging, and by the
  // price of a pipe only if it laid that pipe.
  claim @history.last() is some(round) and every firm: Firm {
    @coins(firm)
      == (old self).coins(firm)
        + income(firm, @flow.loads, round.weather)
        - spent_by(firm, round.laid)
        - spent_on_lagging(firm, lags)
  }

  // No toll is lost on its way, and none is received that wasn't paid.
  claim @history.last() is some(round)
    and @all_coins()
      == (old self).all_coins()
        + trade(@flow.loads, round.weather)
        - round.laid.sum(bid => bid.price)
        - 10 * lags.size

  // The round's ledger tells the same story.
  claim @history.last() is some(round) and every firm: Firm {
    records(round.ledger.account(firm), firm, @flow.loads, round.weather)
  }

  // The forecast comes true. The prices and the thaw both go by the flow's weather.
  claim @history.last() is some(round)
    and round.weather == @flow.weather
    and (round.weather == :snap) == @town.forecast.snaps.has(@history.size)

  claim @town == old @town
  claim @flow == dispatch.route_steam(@town, @pipes, (old self).order(), (old self).weather())
  claim @ground == (old @ground).after(@flow)

  order = @order()
  weather = @weather()
  winners = auction.winners(bids, order)
  laid = auction.with_second_choice(winners, second_choice)
  pipes = after_lagging(@pipes, lags) + laid.map(bid => bid.pipe)
  flow = dispatch.route_steam(@town, pipes, order, weather)
  ledger = Ledger.of(flow)

  var purses = @purses_after_spending(laid, lags)
  for firm in Firm.all { purses[Int(firm)] += ledger.account(firm).earnings() }

  // Without this step, the claim about coins is proved only by the prover's longer search.
  prove every firm: Firm {
    purses[Int(firm)]
      == @coins(firm)
        + income(firm, flow.loads, weather)
        - spent_by(firm, laid)
        - spent_on_lagging(firm, lags)
  }

  proof tolls_cancel_out(flow.loads, weather)
  prove spent_by(:you, laid) + spent_by(:ember, laid) + spent_by(:flint, laid)
    == laid.sum(bid => bid.price)

  @purses = purses
  @ground = @ground.after(flow)
  @pipes = pipes
  @flow = flow
  @history.push(Round { weather, bids, second_choice, winners, laid, lags, ledger })
}

// What each firm has left once it has paid for this round's pipes and lagging.
fn Game.purses_after_spending(self, laid: [Bid], lags: [Lag]) -> [Int; firm_count] {
  proved require is_one_per_firm(laid) and is_sole_move(lags, laid)
  proved require every bid in laid { bid.price <= @coins(bid.pipe.owner) }
  proved require every lag in lags { @coins(lag.firm) >= 10 }
  claim every firm: Firm {
    result[Int(firm)] == @coins(firm) - spent_by(firm, laid) - spent_on_lagging(firm, lags)
      and result[Int(firm)] >= 0
  }

  var purses = @purses
  for done, bid in laid {
    invariant every firm: Firm {
      purses[Int(firm)] == @coins(firm) - spent_by(firm, laid[..done]) and purses[Int(firm)] >= 0
    }

    purses[Int(bid.pipe.owner)] -= bid.price
  }

  for done, lag in lags {
    invariant every firm: Firm {
      purses[Int(firm)]
          == @coins(firm) - spent_by(firm, laid) - spent_on_lagging(firm, lags[..done])
        and purses[Int(firm)] >= 0
    }

    // This is the firm's only move, so it still has the coins that it had.
    prove spent_by(lag.firm, laid) == 0 and spent_on_lagging(lag.firm, lags[..done]) == 0
    purses[Int(lag.firm)] -= lagging_price
  }

  purses
}
