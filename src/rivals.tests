import ./game { starting_coins }
import ./helpers {
  all_pass, at, bid, bidding, dig, estimate_of, lag, pass_until, pipe, town_with, with_snaps,
}
import ./moves { bids_in, lags_in }
import ./town { Houses, Town }

fn all_in(game: Game, name: Str, firm: Firm) -> Bid { bid(name, firm, game.coins(firm)) }

// Tries several rolls of the dice.
fn move_of(game: Game, firm: Firm) -> Move {
  var rng = random.new(each(0..5))
  choose_move(game, firm, edit rng)
}

fn bid_in(move: Move) -> Bid? {
  if move is :bid(made, _) { made } else { none }
}

fn bid_of(game: Game, firm: Firm) -> Bid? { bid_in(move_of(game, firm)) }

fn pipe_chosen(game: Game, firm: Firm) -> Pipe? { bid_of(game, firm)?.pipe }

test "a rival digs toward the most houses" {
  expect pipe_chosen(Game.new(town_with([("D2", 1), ("E3", 3)])), :ember) == pipe("D3-E3", :ember)
}

test "a rival digs a trench that earns nothing yet, for what it opens up" {
  expect pipe_chosen(Game.new(town_with([("F3", 3)])), :ember) == pipe("D3-E3", :ember)
}

test "a rival pays for a wide pipe when more houses lie beyond" {
  game = Game.new(town_with([("E3", 3), ("F3", 3), ("F2", 3), ("F4", 3), ("G3", 3)]))
  expect pipe_chosen(game, :ember) == pipe("D3-E3", :ember, :wide)
}

test "a rival raises its bid for a street that another firm wants" {
  expect bid_of(Game.new(town_with([("E3", 3)])), :ember) is some(made)
    and made.pipe == pipe("D3-E3", :ember)
    and made.price > Gauge.narrow.price
}

test "a rival bids the list price for a street that only it can afford" {
  var game = Game.new(town_with([("E3", 3)]))
  game.play_round(bidding([all_in(game, "C3-D3", :you), all_in(game, "D2-D3", :flint)]))
  expect bid_of(game, :ember) == lowest_bid(pipe("D3-E3", :ember))
}

test "a rival varies its street and its price" {
  game = Game.new(town_with([("C3", 3), ("E3", 3)]))
  var rng = random.new(1)
  bids = List.filled_by(20, _ => bid_in(choose_move(game, :ember, edit rng)))
  expect Set.of(bids.map(bid => bid?.pipe))
    == Set.of([some(pipe("C3-D3", :ember)), some(pipe("D3-E3", :ember))])
  expect bids.any(bid => bid?.price != bids[0]?.price)
}

// A narrow pipe that earns 5 in each of 10 rounds, and does nothing else.
fn plain_trench() -> Appraisal {
  Appraisal {
    pipe: pipe("D3-E3", :ember),
    winter_gain: 10 * 5,
    others_winter_gain: 0,
    traffic: 0,
    own_guess: none,
    others_guess: none,
  }
}

fn worth_to(firm: Firm, trench: Appraisal) -> Int { worth(trench, temper_of(firm), 10) }

test "Ember hopes for more than Flint from what a trench opens up" {
  plain = plain_trench()
  expect worth_to(each(Firm.ember, :flint), plain) == 10 * 5 - 20

  guess = RivalGuess { junction: at("F3"), houses: 3, gain: 18 }
  for promising in [Appraisal { ..plain, own_guess: guess }, Appraisal { ..plain, traffic: 4 }] {
    expect worth_to(:ember, promising) > worth_to(:flint, promising) > worth_to(:flint, plain)
  }
}

test "only Flint resents what a trench gives its competitors" {
  plain = plain_trench()
  guess = RivalGuess { junction: at("F3"), houses: 3, gain: 18 }
  for generous in [
    Appraisal { ..plain, others_winter_gain: 10 * 20 },
    Appraisal { ..plain, others_guess: guess },
  ] {
    expect worth_to(:ember, generous) == worth_to(:ember, plain)
    expect worth_to(:flint, generous) < worth_to(:flint, plain)
  }
}

test "only Flint resents what lagging gives its competitors" {
  generous = LagEstimate { lag: lag("D3-E3", :ember), gain: 4, others_gain: 20 }
  expect lagging_worth(generous, temper_of(:ember), 3) == 3 * 4 - 10
  expect lagging_worth(generous, temper_of(:flint), 3) < 0
}

test "Flint bids more than Ember for a contested street" {
  game = Game.new(town_with([("E3", 3)]))
  var rng = random.new(1)
  totals = [Firm.ember, :flint].map(rival => {
    List
      .filled_by(
        40,
        _ => bid_in(choose_move(game, rival, edit rng))?.price else panic("it should bid"),
      )
      .sum()
  })

  expect totals[1] > totals[0]
}

test "a rival passes when a pipe can't pay for itself before spring" {
  var game = Game.new(town_with([("E3", 1)]))
  pass_until(edit game, round: 12)
  expect move_of(game, :ember) == :pass
}

test "a rival rates a trench by the weather that's still to come" {
  // Ember would earn 13 a round from the house, or 17 in a snap, and the pipe costs 20.
  has_snap = each(true, false)
  var game = Game.new(with_snaps(town_with([("E3", 1)]), if has_snap { [12] } else { [] }))
  pass_until(edit game, round: 11)
  estimate = estimate_of(game, pipe("D3-E3", :ember))
  expect estimate.gain == 13
  expect worth(appraise(game, estimate), :eager, 2) == 13 + (if has_snap { 17 } else { 13 }) - 20
}

test "a rival that has spent everything passes" {
  var game = Game.new(town_with([("E3", 3)]))
  game.play_round(bidding([all_in(game, "C3-D3", :ember)]))
  expect move_of(game, :ember) == :pass
}

// The firm has a pipe to D4's three houses, and it's round 4. Lagging it would earn the firm 4 in
// each snap, and its competitors 2.
fn with_pipe_to_lag(firm: Firm, snaps: [Int], east: Houses = 0) -> Game {
  var game = Game.new(with_snaps(town_with([("D4", 3), ("E3", east)]), snaps))
  dig(edit game, [pipe("D3-D4", firm)])
  pass_until(edit game, round: 4)
  game
}

test "a rival lags only if the snaps that are left would bring back more than 10" {
  rival = each(Firm.ember, :flint)
  expect move_of(with_pipe_to_lag(rival, [4, 11, 12]), rival) == Move.lag(lag("D3-D4", rival))
  expect move_of(with_pipe_to_lag(rival, [3, 11, 12]), rival) == :pass
}

test "a rival doesn't lag just to break even" {
  // Ember goes first in round 2, so it would gain 2 in each of five snaps.
  var game = Game.new(with_snaps(town_with([("D4", 1)]), [8, 9, 10, 11, 12]))
  dig(edit game, [pipe("D3-D4", :ember)])
  expect estimate_lags(game, :ember).map(found => found.gain) == [2]
  expect move_of(game, :ember) == :pass
}

test "a rival digs or lags, whichever is worth more" {
  expect pipe_chosen(with_pipe_to_lag(:ember, [10, 11, 12], east: 3), :ember)
    == pipe("D3-E3", :ember)

  // Ember's wide pipe carries nine loads, and a trench to E3 would bring in 3 a round in tolls.
  var game = Game.new(with_snaps(town_with([("D4", 3), ("D5", 3), ("C4", 3), ("E3", 1)]), [
    6, 9, 10, 11, 12,
  ]))
  dig(edit game, [pipe("D3-D4", :ember, :wide)])
  dig(edit game, [pipe("D4-D5", :you), pipe("C4-D4", :flint)])
  game.play_round(all_pass)
  expect shortlist(game, :ember, :eager).any(choice => choice.pipe == pipe("D3-E3", :ember))
  expect move_of(game, :ember) == Move.lag(lag("D3-D4", :ember))
}

test "over a whole winter, every firm makes money and most houses get warm" {
  set_time_limit(120s)
  var game = Game.new(Town.generate(each(1..=3))), rng = random.new(1)
  while not game.is_over() {
    var moves = all_pass
    for firm in Firm.all { moves[Int(firm)] = choose_move(game, firm, edit rng) }
    expect bids_in(moves).all(made => game.refusal(made) is none)
    expect lags_in(moves).all(wanted => game.lag_refusal(wanted) is none)
    game.play_round(moves)
  }

  expect Firm.all.all(firm => game.coins(firm) > 2 * starting_coins)
  expect game.flow.loads.size > game.town.house_count() / 2
}
