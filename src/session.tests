import ./helpers { pipe }

test "each rival's choice reaches the auction in every round of a real game" {
  set_time_limit(120s)
  town_number = 1
  var session = Session.new(town_number), rng = random.stream(town_number, 1)
  while not session.is_over() {
    chosen =
      [Firm.ember, :flint].filter_map(rival => { rivals.choose_bid(session.game, rival, edit rng) })

    _ = session.respond("pass")
    expect session.game.history.last()?.bids == chosen
  }

  // Rivals that never chose anything would pass the test above.
  for rival in [Firm.ember, :flint] {
    expect session.game.history.count(round => round.bids.any(bid => bid.pipe.owner == rival)) >= 6
  }
}

test "the rivals bid the same whatever the player bids, or asks first" {
  var passive = Session.new(1), active = Session.new(1)
  _ = passive.respond("pass")
  for line in ["survey", "map", "ledger", "help", "dig", "bid a1 a2"] { _ = active.respond(line) }
  street = each("D2-D3", "C3-D3", "D3-E3", "D3-D4")
  _ = active.respond("bid {street} 60")

  yours = Bid { pipe: pipe(street, :you), price: 60 }
  expect active.game.history[0].bids == [yours][..] + passive.game.history[0].bids
}
