import ./helpers { pipe, town_with }

test "each rival's choice is played in every round of a real game" {
  set_time_limit(120s)
  town_number = 1
  var session = Session.new(town_number), rng = random.stream(town_number, 1)
  while not session.is_over() {
    chosen = [Firm.ember, :flint].map(rival => rivals.choose_move(session.game, rival, edit rng))

    _ = session.respond("pass")
    expect session.game.history.last()?.bids == chosen.filter_map(bid_in)
    expect session.game.history.last()?.lags == chosen.filter_map(lag_in)
  }

  // Rivals that never chose anything would pass the test above.
  for rival in [Firm.ember, :flint] {
    expect session.game.history.count(round => round.bids.any(bid => bid.pipe.owner == rival)) >= 6
  }

  expect session.game.history.any(round => not round.lags.is_empty())
}

test "the rivals bid the same whatever the player bids, or asks first" {
  var passive = Session.new(1), active = Session.new(1)
  _ = passive.respond("pass")
  for line in ["survey", "map", "ledger", "help", "dig", "bid a1 a2"] { _ = active.respond(line) }
  street = each("D2-D3", "C3-D3", "D3-E3", "D3-D4")
  _ = active.respond("bid {street} 60")

  yours = Bid { pipe: pipe(street, :you), price: 60 }
  expect active.game.history[0].bids == [yours][..] + passive.game.history[0].bids
}

// You and Ember each own a pipe, in a town with no houses to earn from.
fn with_pipe_and(coins: Int) -> Session {
  var session = Session { game: Game.new(town_with([])), rng: random.new(1) }
  session.game.play_round([
    Bid { pipe: pipe("D3-D4", :you), price: 60 - coins },
    Bid { pipe: pipe("C3-D3", :ember), price: 20 },
  ])
  session
}

test "lagging with 9 coins is refused, and doesn't use up the round" {
  var session = with_pipe_and(9)
  expect session.respond("lag d4-d3") == "Lagging costs 10, and you have only 9."
  expect session.game == with_pipe_and(9).game
}

test "lagging with 10 coins plays the round, and shows in the report, the map and the ledger" {
  var session = with_pipe_and(10)
  report = session.respond("lag d4-d3")
  expect report.starts_with("You lagged D3-D4 for 10.\n")
  expect report.contains("│y ") and report.contains("─E─")
  expect session.respond("l").lines()[3].words().list()[..4] == ["2", "0", "0", "10"]

  expect session.respond("lag D3 D4") == "Your pipe in D3-D4 is already lagged."
  expect session.respond("lag C3 D3")
    == "The pipe in C3-D3 is Ember's, and you can lag only your own."
  expect session.game.round() == 3 and session.game.coins(:you) == 0
}

test "the survey lists lagging under the trenches, even if there are none" {
  var session = Session { game: Game.new(town_with([("D4", 1)])), rng: random.new(1) }
  session.game.play_round([Bid { pipe: pipe("D3-D4", :you), price: 60 }])
  listing = session.respond("survey")
  expect listing.starts_with("No trench") and listing.contains("\nD3-D4     10   +1      +1\n")
}
