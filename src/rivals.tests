import ./game { starting_coins }
import ./helpers { pipe, town_with }
import ./town { Town }

test "a rival digs toward the most houses, at the list price if nobody else wants the street" {
  game = Game.new(town_with([("F1", 1), ("G2", 3), ("A2", 3), ("C5", 3)]))
  expect choose_bid(game, :ember) == lowest_bid(pipe("F2-G2", :ember))
}

test "a rival digs a trench that earns nothing yet, for what it opens up" {
  game = Game.new(town_with([("F4", 3)]))
  expect choose_bid(game, :ember) == lowest_bid(pipe("F2-F3", :ember))
}

test "a rival pays for a wide pipe when more houses lie beyond" {
  game = Game.new(town_with([("F3", 3), ("F4", 3), ("A2", 3), ("C5", 3)]))
  expect choose_bid(game, :ember) == lowest_bid(pipe("F2-F3", :ember, :wide))
}

test "a rival raises its bid for a street that another firm wants" {
  game = Game.new(town_with([("G2", 3)]))
  expect choose_bid(game, :ember) is some(bid)
    and bid.pipe == pipe("F2-G2", :ember)
    and bid.price > Gauge.narrow.price
}

test "a rival passes when a pipe can't pay for itself before spring" {
  var game = Game.new(town_with([("G2", 1)]))
  while game.rounds_left() > 1 { game.play_round([]) }
  expect choose_bid(game, :ember) is none
}

test "a rival that has spent everything passes" {
  var game = Game.new(town_with([("G2", 3)]))
  game.play_round([Bid { pipe: pipe("F1-F2", :ember), price: game.coins(:ember) }])
  expect choose_bid(game, :ember) is none
}

test "over a whole winter, every firm makes money and most houses get warm" {
  set_time_limit(120s)
  var game = Game.new(Town.generate(each(1..=3)))
  while not game.is_over() {
    bids = Firm.all.filter_map(firm => choose_bid(game, firm))
    expect bids.all(bid => game.refusal(bid) is none)
    game.play_round(bids)
  }

  expect Firm.all.all(firm => game.coins(firm) > 2 * starting_coins)
  expect game.flow.loads.size > game.town.house_count() / 2
}
