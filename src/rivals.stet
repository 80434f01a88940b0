// How the computer's firms choose their bids. They see the same map and surveys as the player, and
// never anybody's bid.
import ./auction { Bid }
import ./firms { Firm }
import ./game { Game }
import ./pipes { Gauge }
import ./routes
import ./survey { Estimate, Lead, lowest_bid }

// Each of these is a percentage.
// - hope: how much of the future business the firm expects to get.
// - envy: how much of its competitors' gains it counts as its own loss.
// - nerve: how much of a trench's worth it adds to its bid when a competitor may want that street.
table Temper | hope: Int | envy: Int | nerve: Int {
  even       | 50        | 0         | 0
  eager      | 65        | 10        | 10
  grasping   | 45        | 45        | 20
}

table temper_of(firm: Firm) -> Temper {
  :you   => :even
  :ember => :eager
  :flint => :grasping
}

// The rounds that it usually takes for the pipes to reach beyond a new one.
const traffic_delay = 3

// The firm's bid for this round, or none if no trench would pay for itself.
pub fn choose_bid(game: Game, firm: Firm) -> Bid? {
  // A rival never bids on a trench that it can't afford or legally dig.
  claim if result is some(bid) { bid.pipe.owner == firm and game.allows(bid) }

  temper = temper_of(firm)
  best = try favorite(game, firm, temper)
  bid = lowest_bid(best.pipe)
  is_contested = Firm.all.any(other => {
    other != firm and favorite(game, other, :even)?.pipe.street == best.pipe.street
  })

  if not is_contested { return bid }

  premium = worth(best, temper, game.rounds_left()) * temper.nerve / 100
  Bid { ..bid, price: min(bid.price + premium, game.coins(firm)) }
}

fn favorite(game: Game, firm: Firm, temper: Temper) -> Estimate? {
  rounds = game.rounds_left()
  best = try survey.survey(game, firm).max_by(estimate => worth(estimate, temper, rounds))
  if worth(best, temper, rounds) > 0 { best } else { none }
}

// The coins that a trench should bring in over the remaining rounds, less its price.
fn worth(estimate: Estimate, temper: Temper, rounds: Int) -> Int {
  later_tolls = estimate.traffic * routes.toll * max(rounds - traffic_delay, 0)
  own = estimate.gain * rounds
    + (lead_worth(estimate.lead, rounds) + later_tolls) * temper.hope / 100
  theirs =
    estimate.others_gain * rounds + lead_worth(estimate.others_lead, rounds) * temper.hope / 100
  own - theirs * temper.envy / 100 - estimate.pipe.gauge.price
}

// Following a lead takes another round and another pipe.
fn lead_worth(lead: Lead?, rounds: Int) -> Int {
  found = lead else return 0
  max(found.gain * (rounds - 1) - Gauge.narrow.price, 0)
}
