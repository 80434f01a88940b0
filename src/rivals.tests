import ./game { starting_coins }
import ./helpers { pipe, town_with }
import ./town { Town }

fn all_in(game: Game, name: Str, firm: Firm) -> Bid {
  Bid { pipe: pipe(name, firm), price: game.coins(firm) }
}

// Tries several rolls of the dice.
fn bid_of(game: Game, firm: Firm) -> Bid? {
  var rng = random.new(each(0..5))
  choose_bid(game, firm, edit rng)
}

fn pipe_chosen(game: Game, firm: Firm) -> Pipe? { bid_of(game, firm)?.pipe }

test "a rival digs toward the most houses" {
  expect pipe_chosen(Game.new(town_with([("D2", 1), ("E3", 3)])), :ember) == pipe("D3-E3", :ember)
}

test "a rival digs a trench that earns nothing yet, for what it opens up" {
  expect pipe_chosen(Game.new(town_with([("F3", 3)])), :ember) == pipe("D3-E3", :ember)
}

test "a rival pays for a wide pipe when more houses lie beyond" {
  game = Game.new(town_with([("E3", 3), ("F3", 3), ("F2", 3), ("F4", 3), ("G3", 3)]))
  expect pipe_chosen(game, :ember) == pipe("D3-E3", :ember, :wide)
}

test "a rival raises its bid for a street that another firm wants" {
  expect bid_of(Game.new(town_with([("E3", 3)])), :ember) is some(bid)
    and bid.pipe == pipe("D3-E3", :ember)
    and bid.price > Gauge.narrow.price
}

test "a rival bids the list price for a street that only it can afford" {
  var game = Game.new(town_with([("E3", 3)]))
  game.play_round([all_in(game, "C3-D3", :you), all_in(game, "D2-D3", :flint)])
  expect bid_of(game, :ember) == lowest_bid(pipe("D3-E3", :ember))
}

test "a rival varies its street and its price" {
  game = Game.new(town_with([("C3", 3), ("E3", 3)]))
  var rng = random.new(1)
  bids = List.filled_by(20, _ => choose_bid(game, :ember, edit rng))
  expect Set.of(bids.map(bid => bid?.pipe))
    == Set.of([some(pipe("C3-D3", :ember)), some(pipe("D3-E3", :ember))])
  expect bids.any(bid => bid?.price != bids[0]?.price)
}

test "a rival passes when a pipe can't pay for itself before spring" {
  var game = Game.new(town_with([("E3", 1)]))
  while game.rounds_left() > 1 { game.play_round([]) }
  expect bid_of(game, :ember) is none
}

test "a rival that has spent everything passes" {
  var game = Game.new(town_with([("E3", 3)]))
  game.play_round([all_in(game, "C3-D3", :ember)])
  expect bid_of(game, :ember) is none
}

test "over a whole winter, every firm makes money and most houses get warm" {
  set_time_limit(120s)
  var game = Game.new(Town.generate(each(1..=3))), rng = random.new(1)
  while not game.is_over() {
    bids = Firm.all.filter_map(firm => choose_bid(game, firm, edit rng))
    expect bids.all(bid => game.refusal(bid) is none)
    game.play_round(bids)
  }

  expect Firm.all.all(firm => game.coins(firm) > 2 * starting_coins)
  expect game.flow.loads.size > game.town.house_count() / 2
}
