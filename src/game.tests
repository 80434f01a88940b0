import ./helpers {
  all_pass, bid, bidding, lag, lagged, pass_until, pipe, street, town_with, with_snaps,
}

test "a bid is refused for frost, a pipe in the way, a low price or too few coins" {
  var game = Game.new(town_with([]))
  game.play_round(bidding([bid("C3-D3", :ember, 20)]))

  expect game.refusal(bid("A4-A5", :you, 20)) == :frozen(4)
  expect game.refusal(bid("C3-D3", :you, 20)) == :taken(:ember)
  expect game.refusal(bid("D3-D4", :you, 19)) == :below_price
  expect game.refusal(bid("D3-D4", :you, 34, :wide)) == :below_price
  expect game.refusal(bid("D3-D4", :you, 61)) == :unaffordable
  expect game.refusal(bid("D3-D4", :you, each(20, 60))) is none
}

test "the winner pays its bid and collects tolls, and the loser pays nothing for bidding" {
  var game = Game.new(town_with([("C3", 2)]))
  game.play_round(bidding([bid("C3-D3", :you, 20), bid("C3-D3", :flint, 25)]))

  expect game.pipes == [pipe("C3-D3", :flint)]
  expect Firm.all.map(firm => game.coins(firm)) == [60 + 10, 60 + 10, 60 - 25 + 6]
  expect game.leaders() == [:you, :ember]
}

test "your heat lets a rival dig" {
  var game = Game.new(town_with([("C3", 1)]))
  expect game.refusal(bid("C3-C4", :flint, 20)) == :frozen(2)

  game.play_round(bidding([bid("C3-D3", :you, 20)]))
  expect game.refusal(bid("C3-C4", :flint, 20)) is none
}

test "winter ends after 12 rounds, and may end in a tie" {
  var game = Game.new(town_with([]))
  while not game.is_over() { game.play_round(all_pass) }
  expect game.history.size == 12 and game.leaders() == Firm.all
}

test "lagging is refused with no pipe, for another's, a second time or with too few coins" {
  var game = Game.new(town_with([]))
  game.play_round(bidding([bid("C3-D3", :ember, 51), bid("D3-D4", :you, 50)]))

  expect game.lag_refusal(lag("D3-E3", :you)) == :no_pipe
  expect game.lag_refusal(lag("C3-D3", :you)) == :owned_by(:ember)
  expect game.lag_refusal(lag("C3-D3", :ember)) == :unaffordable
  expect game.lag_refusal(lag("D3-D4", :you)) is none

  game.play_round([:lag(lag("D3-D4", :you)), :pass, :pass])
  expect game.coins(:you) == 0
  expect game.lag_refusal(lag("D3-D4", :you)) == :already_lagged
}

test "lagging costs 10, works in the same round and lasts" {
  var game = Game.new(with_snaps(town_with([("D4", 2), ("D5", 3)]), [4, 7]))
  game.play_round(bidding([bid("D3-D4", :you, 20)]))
  game.play_round(bidding([bid("D4-D5", :ember, 20)]))
  game.play_round(all_pass)

  before = Firm.all.map(firm => game.coins(firm))
  game.play_round([:lag(lag("D3-D4", :you)), :pass, :pass])
  expect game.pipes == [lagged("D3-D4", :you), pipe("D4-D5", :ember)]
  expect Firm.all.map(firm => game.coins(firm) - before[Int(firm)]) == [44 - 10, 33, 9]

  pass_until(edit game, round: 8)
  expect game.history[6].ledger == game.history[3].ledger
}

test "firms can lag and dig in one round, and a wide, idle pipe under frost can be lagged" {
  var game = Game.new(with_snaps(town_with([]), [3, 4]))
  game.play_round(bidding([bid("C3-D3", :ember, 20)]))
  game.play_round(all_pass)
  game.play_round(bidding([bid("D4-D5", :you, 35, :wide)]))
  expect game.ground.frost_at(street("D4-D5")) == 1

  lags = [lag("D4-D5", :you), lag("C3-D3", :ember)]
  expect lags.all(wanted => game.lag_refusal(wanted) is none)
  game.play_round([:lag(lags[0]), :lag(lags[1]), :bid(bid("D3-E3", :flint, 20), none)])
  expect game.pipes.map(laid => laid.is_lagged) == [true, true, false]
  expect Firm.all.map(firm => game.coins(firm)) == [15, 30, 40]
}

test "a lost bid's second choice is laid last, at its price, and works at once" {
  var game = Game.new(town_with([("D4", 1)]))
  game.play_round([
    :bid(bid("C3-D3", :you, 45), second_choice: bid("D3-D4", :you, 35, :wide)),
    :bid(bid("C3-D3", :ember, 46), none),
    :bid(bid("D3-E3", :flint, 20), none),
  ])

  expect game.pipes == [pipe("C3-D3", :ember), pipe("D3-E3", :flint), pipe("D3-D4", :you, :wide)]
  expect Firm.all.map(firm => game.coins(firm)) == [60 - 35 + 13, 60 - 46, 60 - 20]
  expect game.ground.is_thawed(street("D4-D5"))
}

test "a second choice is dug just when the bid loses and no rival wins its street" {
  var game = Game.new(town_with([]))
  pass_until(edit game, round: each(1, 2))  // You win ties in round 1, and lose them in 2.
  offer = each(20, 21, 22)
  second = each("C3-D3", "D3-E3", "D3-D4")
  has_won = offer == 22 or (offer == 21 and game.round() == 1)
  game.play_round([
    :bid(bid("C3-D3", :you, offer), second_choice: bid(second, :you, 35, :wide)),
    :bid(bid("C3-D3", :ember, 21), none),
    :bid(bid("D3-E3", :flint, 20), none),
  ])

  (embers, flints) = (pipe("C3-D3", :ember), pipe("D3-E3", :flint))
  if has_won {
    expect game.pipes == [pipe("C3-D3", :you), flints] and game.coins(:you) == 60 - offer
  } else if second == "D3-D4" {
    expect game.pipes == [embers, flints, pipe(second, :you, :wide)] and game.coins(:you) == 25
  } else {
    expect game.pipes == [embers, flints] and game.coins(:you) == 60
  }
}
