import ./helpers { pipe, town_with }
import ./pipes { Gauge }

fn bid(name: Str, firm: Firm, price: Int, gauge: Gauge = :narrow) -> Bid {
  Bid { pipe: pipe(name, firm, gauge), price }
}

test "a bid is refused for frost, a pipe in the way, a low price or too few coins" {
  var game = Game.new(town_with([]))
  game.play_round([bid("C3-D3", :ember, 20)])

  expect game.refusal(bid("A4-A5", :you, 20)) == :frozen(4)
  expect game.refusal(bid("C3-D3", :you, 20)) == :taken(:ember)
  expect game.refusal(bid("D3-D4", :you, 19)) == :below_price
  expect game.refusal(bid("D3-D4", :you, 34, :wide)) == :below_price
  expect game.refusal(bid("D3-D4", :you, 61)) == :unaffordable
  expect game.refusal(bid("D3-D4", :you, each(20, 60))) is none
}

test "the winner pays its bid and collects tolls, and the loser pays nothing for bidding" {
  var game = Game.new(town_with([("C3", 2)]))
  game.play_round([bid("C3-D3", :you, 20), bid("C3-D3", :flint, 25)])

  expect game.pipes == [pipe("C3-D3", :flint)]
  expect Firm.all.map(firm => game.coins(firm)) == [60 + 10, 60 + 10, 60 - 25 + 6]
  expect game.leaders() == [:you, :ember]
}

test "your heat lets a rival dig" {
  var game = Game.new(town_with([("C3", 1)]))
  expect game.refusal(bid("C3-C4", :flint, 20)) == :frozen(2)

  game.play_round([bid("C3-D3", :you, 20)])
  expect game.refusal(bid("C3-C4", :flint, 20)) is none
}

test "winter ends after 12 rounds, and may end in a tie" {
  var game = Game.new(town_with([]))
  while not game.is_over() { game.play_round([]) }
  expect game.history.size == 12 and game.leaders() == Firm.all
}
