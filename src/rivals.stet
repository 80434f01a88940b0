// How the computer's firms choose their moves. They see the same map and forecast as the player,
// and never anybody's move.
import random
import ./auction { Bid, lowest_bid }
import ./estimates { Estimate, LagEstimate, estimate_lags, estimate_trenches }
import ./firms { Firm }
import ./game { Game }
import ./moves { Move }
import ./pipes { Gauge, Pipe, Tariff, lagging_price, promised_lagging_price }
import ./rival_guesses { RivalGuess, others_guess, own_guess }

// Each of these is a percentage.
// - hope: how much of the future business the firm expects to get.
// - envy: how much of its competitors' gains it counts as its own loss.
// - standard: how good a trench has to be, next to the best, for the firm to consider it.
// - nerve: the most of a trench's worth that it adds to a bid that may be contested.
table Temper | hope: Int | envy: Int | standard: Int | nerve: Int {
  even       | 60        | 0         | 80            | 0
  eager      | 80        | 0         | 65            | 10
  grasping   | 60        | 15        | 80            | 20
}

table temper_of(firm: Firm) -> Temper {
  :you   => :even
  :ember => :eager
  :flint => :grasping
}

// What a rival rates a trench by. Gains are in coins, over all the rounds that are left.
data Appraisal {
  pipe: Pipe,
  winter_gain: Int,
  others_winter_gain: Int,
  traffic: Int,
  own_guess: RivalGuess?,
  others_guess: RivalGuess?,
}

// The rounds that it usually takes for the pipes to reach beyond a new one.
const traffic_delay = 3

// The firm's move for this round, which is a pass if nothing would pay for itself. Chance picks the
// street and the premium, since a sealed bid that could be worked out would always lose by a coin.
pub fn choose_move(game: Game, firm: Firm, edit rng: random.Rng) -> Move {
  // A rival never bids on a trench that it can't afford or legally dig, and lags by the same rules
  // as the player.
  claim game.allows_move(firm, result)

  // It lags nothing but the pipe that it expects more than the price back from.
  claim if result is :lag(lag) { best_lagging(game, firm, temper_of(firm))?.lag == lag }

  temper = temper_of(firm)
  choices = shortlist(game, firm, temper)
  if best_lagging(game, firm, temper) is some(best) {
    value = lagging_worth(best, temper, game.snaps_left())
    if choices.all(choice => worth(choice, temper, game.rounds_left()) < value) {
      return :lag(best.lag)
    }
  }

  if choices.is_empty() { return :pass }
  chosen = choices[rng.below(choices.size)]
  bid = lowest_bid(chosen.pipe)
  if not may_be_contested(game, chosen.pipe) { return :bid(bid, none) }

  most = max(worth(chosen, temper, game.rounds_left()) * temper.nerve / 100, 1)
  :bid(Bid { ..bid, price: min(bid.price + rng.between(1, most), game.coins(firm)) }, none)
}

fn best_lagging(game: Game, firm: Firm, temper: Temper) -> LagEstimate? {
  claim if result is some(best) { best.lag.firm == firm and game.allows_lag(best.lag) }

  // The firm itself has to get more than the price back, whatever it would cost the others.
  claim if result is some(best) { best.gain * game.snaps_left() > promised_lagging_price() }

  snaps = game.snaps_left()
  estimate_lags(game, firm)
    .filter(
      estimate => estimate.gain * snaps > lagging_price
        and lagging_worth(estimate, temper, snaps) > 0
    )
    .max_by(estimate => lagging_worth(estimate, temper, snaps))
}

// The coins that lagging should bring in over the remaining snaps, less its price.
fn lagging_worth(estimate: LagEstimate, temper: Temper, snaps: Int) -> Int {
  estimate.gain * snaps - estimate.others_gain * snaps * temper.envy / 100 - lagging_price
}

// A firm doesn't know its competitors' tempers, and takes them to be even.
fn may_be_contested(game: Game, pipe: Pipe) -> Bool {
  Firm.all.any(other => {
    other != pipe.owner
      and shortlist(game, other, :even).any(wanted => wanted.pipe.street == pipe.street)
  })
}

// The trenches that are nearly as good as the best, each with the gauge that suits it.
fn shortlist(game: Game, firm: Firm, temper: Temper) -> List<Appraisal> {
  claim every choice in result { choice.pipe.owner == firm and game.can_lay(choice.pipe) }

  // A trench that would only break even isn't worth digging.
  claim every choice in result { worth(choice, temper, game.rounds_left()) > 0 }

  rounds = game.rounds_left()
  rated = estimate_trenches(game, firm)
    .map(estimate => appraise(game, estimate))
    .map(trench => (trench, worth(trench, temper, rounds)))
  best = rated.map(((_, value)) => value).max() else return []
  rated
    .filter(((trench, value)) => {
      value > 0
        and value * 100 >= best * temper.standard
        and not rated.any(other => other.0.pipe.street == trench.pipe.street and other.1 > value)
    })
    .map(((trench, _)) => trench)
}

fn appraise(game: Game, estimate: Estimate) -> Appraisal {
  firm = estimate.pipe.owner
  Appraisal {
    pipe: estimate.pipe,
    winter_gain: estimate.winter_gain(game, firm),
    others_winter_gain: firm.competitors().sum(other => estimate.winter_gain(game, other)),
    traffic: estimate.traffic,
    own_guess: own_guess(game, estimate),
    others_guess: others_guess(game, estimate),
  }
}

// The coins that a trench should bring in over the remaining rounds, less its price.
fn worth(trench: Appraisal, temper: Temper, rounds: Int) -> Int {
  // A bare pipe's toll is the same in any weather.
  later_tolls = trench.traffic * Tariff.mild.toll * max(rounds - traffic_delay, 0)
  own = trench.winter_gain
    + (guess_worth(trench.own_guess, rounds) + later_tolls) * temper.hope / 100
  theirs = trench.others_winter_gain + guess_worth(trench.others_guess, rounds) * temper.hope / 100
  own - theirs * temper.envy / 100 - trench.pipe.gauge.price
}

// Reaching those houses takes another round and another pipe.
fn guess_worth(guess: RivalGuess?, rounds: Int) -> Int {
  found = guess else return 0
  max(found.gain * (rounds - 1) - Gauge.narrow.price, 0)
}
