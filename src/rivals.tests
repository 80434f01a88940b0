import ./game { starting_coins }
import ./helpers { at, pipe, town_with, with_snaps }
import ./town { Town }

fn all_in(game: Game, name: Str, firm: Firm) -> Bid {
  Bid { pipe: pipe(name, firm), price: game.coins(firm) }
}

// Tries several rolls of the dice.
fn bid_of(game: Game, firm: Firm) -> Bid? {
  var rng = random.new(each(0..5))
  choose_bid(game, firm, edit rng)
}

fn pipe_chosen(game: Game, firm: Firm) -> Pipe? { bid_of(game, firm)?.pipe }

test "a rival digs toward the most houses" {
  expect pipe_chosen(Game.new(town_with([("D2", 1), ("E3", 3)])), :ember) == pipe("D3-E3", :ember)
}

test "a rival digs a trench that earns nothing yet, for what it opens up" {
  expect pipe_chosen(Game.new(town_with([("F3", 3)])), :ember) == pipe("D3-E3", :ember)
}

test "a rival pays for a wide pipe when more houses lie beyond" {
  game = Game.new(town_with([("E3", 3), ("F3", 3), ("F2", 3), ("F4", 3), ("G3", 3)]))
  expect pipe_chosen(game, :ember) == pipe("D3-E3", :ember, :wide)
}

test "a rival raises its bid for a street that another firm wants" {
  expect bid_of(Game.new(town_with([("E3", 3)])), :ember) is some(bid)
    and bid.pipe == pipe("D3-E3", :ember)
    and bid.price > Gauge.narrow.price
}

test "a rival bids the list price for a street that only it can afford" {
  var game = Game.new(town_with([("E3", 3)]))
  game.play_round([all_in(game, "C3-D3", :you), all_in(game, "D2-D3", :flint)])
  expect bid_of(game, :ember) == lowest_bid(pipe("D3-E3", :ember))
}

test "a rival varies its street and its price" {
  game = Game.new(town_with([("C3", 3), ("E3", 3)]))
  var rng = random.new(1)
  bids = List.filled_by(20, _ => choose_bid(game, :ember, edit rng))
  expect Set.of(bids.map(bid => bid?.pipe))
    == Set.of([some(pipe("C3-D3", :ember)), some(pipe("D3-E3", :ember))])
  expect bids.any(bid => bid?.price != bids[0]?.price)
}

// A narrow pipe that earns 5 in each of 10 rounds, and does nothing else.
fn plain_estimate() -> Estimate {
  Estimate {
    pipe: pipe("D3-E3", :ember),
    gain: 5,
    others_gain: 0,
    winter_gain: 10 * 5,
    others_winter_gain: 0,
    thaws: 0,
    traffic: 0,
    lead: none,
    others_lead: none,
  }
}

fn worth_to(firm: Firm, estimate: Estimate) -> Int { worth(estimate, temper_of(firm), 10) }

test "Ember hopes for more than Flint from what a trench opens up" {
  plain = plain_estimate()
  expect worth_to(each(Firm.ember, :flint), plain) == 10 * 5 - 20

  lead = Lead { junction: at("F3"), houses: 3, gain: 18 }
  for promising in [Estimate { ..plain, lead }, Estimate { ..plain, traffic: 4 }] {
    expect worth_to(:ember, promising) > worth_to(:flint, promising) > worth_to(:flint, plain)
  }
}

test "only Flint resents what a trench gives its competitors" {
  plain = plain_estimate()
  others_lead = Lead { junction: at("F3"), houses: 3, gain: 18 }
  for generous in [
    Estimate { ..plain, others_winter_gain: 10 * 20 },
    Estimate { ..plain, others_lead },
  ] {
    expect worth_to(:ember, generous) == worth_to(:ember, plain)
    expect worth_to(:flint, generous) < worth_to(:flint, plain)
  }
}

test "Flint bids more than Ember for a contested street" {
  game = Game.new(town_with([("E3", 3)]))
  var rng = random.new(1)
  totals = [Firm.ember, :flint].map(rival => {
    List
      .filled_by(40, _ => choose_bid(game, rival, edit rng)?.price else panic("it should bid"))
      .sum()
  })

  expect totals[1] > totals[0]
}

test "a rival passes when a pipe can't pay for itself before spring" {
  var game = Game.new(town_with([("E3", 1)]))
  while game.rounds_left() > 1 { game.play_round([]) }
  expect bid_of(game, :ember) is none
}

test "a rival rates a trench by the weather that's still to come" {
  // Ember would earn 13 a round from the house, or 17 in a snap, and the pipe costs 20.
  has_snap = each(true, false)
  var game = Game.new(with_snaps(town_with([("E3", 1)]), if has_snap { [12] } else { [] }))
  while game.rounds_left() > 2 { game.play_round([]) }
  estimate = survey.survey(game, :ember).first_where(found => found.pipe == pipe("D3-E3", :ember))
    else panic("the survey should cover it")
  expect estimate.gain == 13
  expect worth(estimate, :eager, 2) == 13 + (if has_snap { 17 } else { 13 }) - 20
}

test "a rival that has spent everything passes" {
  var game = Game.new(town_with([("E3", 3)]))
  game.play_round([all_in(game, "C3-D3", :ember)])
  expect bid_of(game, :ember) is none
}

test "over a whole winter, every firm makes money and most houses get warm" {
  set_time_limit(120s)
  var game = Game.new(Town.generate(each(1..=3))), rng = random.new(1)
  while not game.is_over() {
    bids = Firm.all.filter_map(firm => choose_bid(game, firm, edit rng))
    expect bids.all(bid => game.refusal(bid) is none)
    game.play_round(bids)
  }

  expect Firm.all.all(firm => game.coins(firm) > 2 * starting_coins)
  expect game.flow.loads.size > game.town.house_count() / 2
}
