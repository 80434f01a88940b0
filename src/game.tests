import ./helpers { pipe, town_with }
import ./pipes { Gauge }

fn bid(name: Str, firm: Firm, price: Int, gauge: Gauge = :narrow) -> Bid {
  Bid { pipe: pipe(name, firm, gauge), price }
}

test "a bid is refused for frost, a pipe in the way, a low price or too few coins" {
  var game = Game.new(town_with([]))
  game.play_round([bid("B2-C2", :ember, 20)])

  expect game.refusal(bid("A4-A5", :you, 20)) == :frozen(3)
  expect game.refusal(bid("B2-C2", :you, 20)) == :taken(:ember)
  expect game.refusal(bid("B2-B3", :you, 19)) == :below_price
  expect game.refusal(bid("B2-B3", :you, 34, :wide)) == :below_price
  expect game.refusal(bid("B2-B3", :you, 61)) == :unaffordable
  expect game.refusal(bid("B2-B3", :you, each(20, 60))) is none
}

test "the winner pays its bid and collects tolls, and the loser pays nothing for bidding" {
  var game = Game.new(town_with([("C2", 2)]))
  game.play_round([bid("B2-C2", :you, 20), bid("B2-C2", :flint, 25)])

  expect game.pipes == [pipe("B2-C2", :flint)]
  expect Firm.all.map(firm => game.coins(firm)) == [60 + 2 * 6, 60, 60 - 25 + 2]
  expect game.leaders() == [:you]
}

test "your heat lets a rival dig" {
  var game = Game.new(town_with([("C2", 1)]))
  game.play_round([bid("B2-C2", :you, 20)])
  game.play_round([])
  expect game.refusal(bid("C3-C4", :flint, 20)) is some(:frozen(_))

  game.play_round([])
  expect game.refusal(bid("C3-C4", :flint, 20)) is none
}

test "winter ends after 15 rounds, and may end in a tie" {
  var game = Game.new(town_with([]))
  while not game.is_over() { game.play_round([]) }
  expect game.history.size == 15 and game.leaders() == Firm.all
}
