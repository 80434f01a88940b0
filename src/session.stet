// The conversation with the player: a line in, and some lines out. It uses no ports.
import random
import ./auction { Bid }
import ./commands
import ./dispatch { boiler_steam }
import ./firms { Firm }
import ./game { Game, LagRefusal, Refusal, round_count }
import ./map
import ./moves { Move }
import ./pipes { Gauge, Lag, Tariff, lagging_price }
import ./reports
import ./rivals
import ./town { Town }
import ./weather { Weather }

pub type Session { game: Game, rng: random.Rng, has_quit: Bool = false }

// The town's number also seeds the rivals, so the same commands replay the same game.
pub fn Session.new(town_number: Int) -> Session {
  Session { game: Game.new(Town.generate(town_number)), rng: random.stream(town_number, 1) }
}

pub fn Session.is_over(self) -> Bool { @has_quit or @game.is_over() }

pub fn Session.opening(self) -> Text {
  "{help_with_key()}\n\n{@drawn_map()}\n\n{reports.forecast(@game)}"
}

pub fn Session.prompt(self) -> Text {
  coins = @game.coins(:you).with_noun("coin", "coins")
  order = @game.order().map(firm => firm.title).join(", ")
  "Round {@game.round()} of {round_count} (order: {order}). You have {coins}. "
    + "It's {@game.weather().description}. Bid or pass?"
}

pub fn Session.respond(edit self, line: Str) -> Text {
  require not @is_over()

  // A legal move plays one round, and any other line leaves the game as it was.
  claim if commands.parse(line) returns :move(move) and (old @game).allows_move(:you, move) {
    is_next_round(old @game, @game, move)
  } else {
    @game == old @game
  }

  command = commands.parse(line) catch mistake { return mistake.message }
  match command {
    :move(move) => objection(move, @game) else @play(move)
    :survey => "{reports.trenches(@game)}\n\n{reports.lagging(@game)}"
    :forecast => reports.forecast(@game)
    :map => @map_with_key()
    :ledger => reports.ledger(@game)
    :help => help_with_key()
    :quit => {
      @has_quit = true
      "You leave town before the thaw."
    }
  }
}

// One round was played. Each rival was asked for its move in the game as it stood, and the round
// had exactly what they and the player chose.
spec fn is_next_round(earlier: Game, later: Game, yours: Move) -> Bool {
  later.history.size == earlier.history.size + 1
    and later.history.last() is some(round)
    and round.turn(:you).move == yours
    and has_chosen(:ember, earlier, round.turn(:ember).move)
    and has_chosen(:flint, earlier, round.turn(:flint).move)
}

spec fn has_chosen(rival: Firm, game: Game, move: Move) -> Bool {
  any rivals.choose_move(seen, firm, _) returned choice {
    seen == game and firm == rival and choice == move
  }
}

fn Session.play(edit self, yours: Move) -> Text {
  proved require not @game.is_over() and @game.allows_move(:you, yours)
  claim is_next_round(old @game, @game, yours)

  embers = rivals.choose_move(@game, :ember, edit @rng)
  flints = rivals.choose_move(@game, :flint, edit @rng)
  @game.play_round([yours, embers, flints])

  report = "{reports.latest_round(@game)}\n\n{@drawn_map()}"
  if not @game.is_over() { return report }
  "{report}\n\n{reports.ledger(@game)}\n\n{reports.verdict(@game)}"
}

fn Session.drawn_map(self) -> Text {
  tally = "Warm houses: {@game.flow.loads.size} of {@game.town.house_count()}."
  "{map.draw(@game).join("\n")}\n{tally}"
}

fn Session.map_with_key(self) -> Text { "{map.key.join("\n")}\n\n{@drawn_map()}" }

// Why the player can't make this move, or none if it's legal.
fn objection(move: Move, game: Game) -> Text? {
  match move {
    :pass => none
    :bid(bid, second_choice) => {
      if game.refusal(bid) is some(refusal) { return explain(refusal, bid, game) }
      second = try second_choice
      explain(try game.refusal(second), second, game)
    }
    :lag(lag) => explain_lag(try game.lag_refusal(lag), lag, game)
  }
}

fn explain(refusal: Refusal, bid: Bid, game: Game) -> Text {
  pipe = bid.pipe
  match refusal {
    :taken(:you) => "You already have a pipe in {pipe.street}."
    :taken(owner) => "{owner.title} already has a pipe in {pipe.street}."
    :frozen(frost) => "{pipe.street} is under {frost.with_noun("layer", "layers")} of frost."
    :below_price => "A {pipe.gauge.name} pipe costs at least {pipe.gauge.price}."
    :unaffordable => "You can't afford {bid.price}, as you have only {game.coins(:you)}."
  }
}

fn explain_lag(refusal: LagRefusal, lag: Lag, game: Game) -> Text {
  match refusal {
    :no_pipe => "{lag.street} has no pipe to lag."
    :owned_by(owner) =>
      "The pipe in {lag.street} is {owner.title}'s, and you can lag only your own."
    :already_lagged => "Your pipe in {lag.street} is already lagged."
    :unaffordable => "Lagging costs {lagging_price}, and you have only {game.coins(:you)}."
  }
}

fn help_with_key() -> Text { "{help()}\n\n{map.key.join("\n")}" }

fn help() -> Text {
  (narrow, wide) = (Gauge.narrow, Gauge.wide)
  (mild, bare, lagged) = (Tariff.mild, Tariff.bare_in_snap, Tariff.lagged_in_snap)
  """
    You, Ember and Flint have {round_count} rounds to heat the town. The richest firm wins.

    Each round, each firm may make a sealed bid for one thawed street. The highest
    bid lays its pipe there, and a tie goes to whoever is earlier in the order.
    A narrow pipe costs {narrow.price} and carries {narrow.capacity} loads. A wide one costs {wide.price} and carries {wide.capacity}.

    You may end a bid with "or" and a second choice, which takes a size but no offer.
    If your bid loses, you lay that at its list price, unless a rival has just won
    its street. You need the coins for each choice, but not for both together.

    Then the firms take turns to send their {boiler_steam} loads of steam from the yard, by
    their cheapest paths. A house pays {Weather.mild.fare} for one load. Each pipe on the way
    costs {mild.pumping} for pumping, and a borrowed one also earns its owner a toll of {mild.toll}.
    In a cold snap a house pays {Weather.snap.fare}, but a bare pipe costs {bare.pumping} for pumping.

    In place of a bid, a firm may lag one of its own pipes for {lagging_price} coins. That works at
    once and for good. In a snap, a lagged pipe costs {lagged.pumping} for pumping, and its toll is {lagged.toll}.
    The map writes its owner in lower case.

    A pipe that carries steam thaws the streets around it, for your rivals too.
    If it's lagged, or in a snap, it melts one layer, and only in the streets that meet it.

      bid D3 E3            bid the price of a narrow pipe for that street
      bid D3 E3 wide 40    choose the size, the offer or both
      bid D3 E3 or D3 D4   name a second choice, to dig if the bid loses
      lag D3 D4            lag your pipe in that street
      pass                 dig nothing this round
      survey               see what each trench would earn and open up, and what to lag
      forecast             see which rounds are cold snaps
      map, ledger, help, quit
    """
}
