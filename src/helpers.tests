// Short ways for tests to write junctions, streets, pipes and towns, and to play a game.
import random
import ./auction { Bid, lowest_bid }
import ./estimates { Estimate, estimate_lags, estimate_trenches }
import ./firms { Firm }
import ./game { Game }
import ./grid { Junction, Street }
import ./moves { Moves }
import ./pipes { Gauge, Lag, Pipe }
import ./session { Session }
import ./town { Houses, Town }
import ./weather { Forecast }

pub fn at(name: Str) -> Junction { grid.parse_junction(name) else panic("no such junction") }

// Reads a name such as "A1-B1".
pub fn street(name: Str) -> Street {
  grid.street_between(at(name[..2]), at(name[3..])) else panic("no such street")
}

pub fn pipe(name: Str, owner: Firm, gauge: Gauge = :narrow) -> Pipe {
  Pipe { street: street(name), gauge, owner }
}

pub fn lagged(name: Str, owner: Firm) -> Pipe { Pipe { ..pipe(name, owner), is_lagged: true } }

pub fn bid(name: Str, firm: Firm, price: Int, gauge: Gauge = :narrow) -> Bid {
  Bid { pipe: pipe(name, firm, gauge), price }
}

pub fn lag(name: Str, firm: Firm) -> Lag { Lag { street: street(name), firm } }

// A town with only these houses. Its yard is at D3, as always.
pub fn town_with(blocks: [(Str, Houses)]) -> Town {
  var made = Town { houses: [0; grid.junction_count] }
  for (name, houses) in blocks { made.houses[at(name)] = houses }
  made
}

pub fn with_snaps(town: Town, snaps: [Int]) -> Town {
  Town { ..town, forecast: Forecast { snaps } }
}

// Pipes of every kind, in some `tenths` of the streets.
pub fn random_pipes(seed: Int, tenths: Int) -> List<Pipe> {
  var rng = random.new(seed), laid = List<Pipe>()
  for place in grid.streets {
    if rng.below(10) >= tenths { continue }
    laid.push(Pipe { street: place, gauge: Gauge.all[rng.below(2)], owner: Firm.all[rng.below(3)] })
  }

  laid.map(bare => Pipe { ..bare, is_lagged: rng.below(2) == 0 })
}

pub fn estimate_of(game: Game, planned: Pipe) -> Estimate {
  estimate_trenches(game, planned.owner).first_where(found => found.pipe == planned)
    else panic("it should have an estimate")
}

pub const all_pass: Moves = [:pass, :pass, :pass]

// These bids, with no second choice. The other firms pass.
pub fn bidding(bids: [Bid]) -> Moves {
  var moves = all_pass
  for made in bids { moves[Int(made.pipe.owner)] = :bid(made, none) }
  moves
}

// Plays a round in which each pipe's owner bids its list price.
pub fn dig(edit game: Game, laid: [Pipe]) { game.play_round(bidding(laid.map(lowest_bid))) }

// Everybody passes, until this round is the next to be played.
pub fn pass_until(edit game: Game, round: Int) {
  while game.round() < round { game.play_round(all_pass) }
}

// For each firm that can dig, the pipe that would earn it the most in this round.
pub fn best_earners(game: Game) -> List<Pipe> {
  Firm.all.filter_map(firm => estimate_trenches(game, firm).max_by(found => found.gain)?.pipe)
}

// Each of these firms lags or digs at random, though it mostly digs where that earns something.
pub fn play_at_random(edit game: Game, movers: [Firm], edit rng: random.Rng) {
  var moves = all_pass
  for firm in movers {
    if rng.below(5) == 0 and rng.choice(estimate_lags(game, firm)) is some(chosen) {
      moves[Int(firm)] = :lag(chosen.lag)
      continue
    }

    is_careless = rng.below(4) == 0
    choices = estimate_trenches(game, firm).filter(found => is_careless or found.gain > 0)
    if rng.choice(choices) is some(chosen) {
      moves[Int(firm)] = :bid(lowest_bid(chosen.pipe), none)
    }
  }

  game.play_round(moves)
}

// A new game in this town, and the answer to the last of these lines.
pub fn after_lines(lines: [Str], town_number: Int = 1) -> (Session, Text) {
  var session = Session.new(town_number), answer = ""
  for line in lines { answer = session.respond(line) }
  (session, answer)
}

pub fn survey_after(town_number: Int, passes: Int) -> Text {
  after_lines(List.filled(passes, "pass"[..]) + ["survey"], town_number).1
}
