import ./helpers { after_lines, bid, bidding, pipe, street, town_with }

fn latest_moves(session: Session) -> List<Move> {
  (session.game.history.last() else panic("no round has been played")).turns.map(turn => turn.move)
}

test "each rival's choice is played in every round of a real game" {
  set_time_limit(120s)
  town_number = 1
  var session = Session.new(town_number), rng = random.stream(town_number, 1)
  while not session.is_over() {
    chosen = [Firm.ember, :flint].map(rival => rivals.choose_move(session.game, rival, edit rng))

    _ = session.respond("pass")
    expect latest_moves(session) == [Move.pass][..] + chosen
  }

  // Rivals that never chose anything would pass the test above.
  for rival in [Firm.ember, :flint] {
    expect session.game.history.count(round => round.turn(rival).move is :bid(_, _)) >= 6
  }

  expect session.game.history.any(round => round.turns.any(turn => turn.move is :lag(_)))
}

test "the rivals bid the same whatever the player bids, or asks first" {
  var passive = Session.new(1), active = Session.new(1)
  _ = passive.respond("pass")
  for line in ["survey", "map", "ledger", "help", "dig", "bid a1 a2"] { _ = active.respond(line) }
  name = each("D2-D3", "C3-D3", "D3-E3", "D3-D4")
  _ = active.respond("bid {name} 60{each("", " or D3 E3")}")

  expect latest_moves(active)[0] is :bid(yours, _) and yours == bid(name, :you, 60)
  expect latest_moves(active)[1..] == latest_moves(passive)[1..]
}

// You and Ember each own a pipe, in a town with no houses to earn from.
fn with_pipe_and(coins: Int) -> Session {
  var session = Session { game: Game.new(town_with([])), rng: random.new(1) }
  session.game.play_round(bidding([bid("D3-D4", :you, 60 - coins), bid("C3-D3", :ember, 20)]))
  session
}

test "lagging with 9 coins is refused, and doesn't use up the round" {
  var session = with_pipe_and(9)
  expect session.respond("lag d4-d3") == "Lagging costs 10, and you have only 9."
  expect session.game == with_pipe_and(9).game
}

test "lagging with 10 coins plays the round, and shows in the report, the map and the ledger" {
  var session = with_pipe_and(10)
  report = session.respond("lag d4-d3")
  expect report.starts_with("You lagged D3-D4 for 10.\n")
  expect report.contains("│y ") and report.contains("─E─")
  expect session.respond("l").lines()[3].words().list()[..4] == ["2", "0", "0", "10"]

  expect session.respond("lag D3 D4") == "Your pipe in D3-D4 is already lagged."
  expect session.respond("lag C3 D3")
    == "The pipe in C3-D3 is Ember's, and you can lag only your own."
  expect session.game.round() == 3 and session.game.coins(:you) == 0
}

test "the survey lists lagging under the trenches, even if there are none" {
  var session = Session { game: Game.new(town_with([("D4", 1)])), rng: random.new(1) }
  session.game.play_round(bidding([bid("D3-D4", :you, 60)]))
  listing = session.respond("survey")
  expect listing.starts_with("No trench") and listing.contains("\nD3-D4     10   +1      +1\n")
}

// The last two columns of a round's report, for You, Ember and Flint.
fn earned_and_coins(report: Str) -> List<Text> {
  rows = report.lines()
  heading = rows.find_where(row => row.ends_with("Earned  Coins")) else panic("it has no table")
  rows[heading + 1..heading + 4].map(row => row.words().list().last_items(2).join(" "))
}

test "a lost bid's second choice is laid, earns, thaws and is paid for in that round" {
  var (session, report) = after_lines(["bid D2 D3 wide 40 or D3 D4"])
  expect report.lines()[..4] == [
    "You bid 40 for D2-D3, and lost.",
    "You laid a narrow pipe in D3-D4 for 20, as your second choice.",
    "Ember laid a wide pipe in D2-D3 for 60.",
    "Flint laid a wide pipe in D3-E3 for 35.",
  ]
  expect earned_and_coins(report) == ["26 66", "16 16", "10 35"]
  expect report.contains("│Y2↓") and session.game.pipes.last() == pipe("D3-D4", :you)
  expect session.game.ground.is_thawed(street("D4-D5"))
  expect session.respond("ledger").lines()[2].words().list()[..4] == ["1", "2", "26", "20"]
}

test "a bid that wins forgets its second choice, and needs no coins for both" {
  (session, report) = after_lines(["bid D3 D4 wide 45 or {each("C3 D3", "D3 D4")}"])
  expect report == after_lines(["bid D3 D4 wide 45"]).1
  expect session.game.pipe_in(street("C3-D3")) is none and session.game.coins(:you) == 41
}

test "a lost tie lays the second choice too" {
  (_, report) = after_lines(["bid D3 D4 wide 45", "B c3-d3 35 OR d5-d4 wide"])
  expect report.lines()[..4] == [
    "You bid 35 for C3-D3, and lost the tie.",
    "You laid a wide pipe in D4-D5 for 35, as your second choice.",
    "Ember lagged D2-D3 for 10.",
    "Flint laid a wide pipe in C3-D3 for 35.",
  ]
  expect earned_and_coins(report) == ["32 38", "32 38", "26 26"]
}

test "a won tie forgets the second choice" {
  var (session, _) = after_lines(["bid D2 D3 wide 60 or D3 D4"])
  expect session.game.pipe_in(street("D3-D4")) is none
  expect Firm.all.map(firm => session.game.coins(firm)) == [16, 70, 25]
  expect session.respond("bid D3 D4 or C3 D3") == "You can't afford 20, as you have only 16."
}

test "a second choice whose street a rival wins isn't dug or paid for" {
  (second, rival) = each(("D3-E3", "Flint"), ("D2-D3", "Ember"))
  (session, report) = after_lines(["bid D2 D3 or {second} wide"])
  expect report.lines()[1] == "Your second choice, {second}, went to {rival}."

  (plain, _) = after_lines(["bid D2 D3"])
  expect session.game.pipes == plain.game.pipes
  expect session.game.coins(:you) == plain.game.coins(:you)
}

test "a second choice lasts for only its own round" {
  (session, report) = after_lines(["bid D2 D3 wide 40 or D3 E3", "pass"])
  expect not report.contains("second choice")
  expect session.game.pipes.all(laid => laid.owner != :you)
}

test "a refusal or a mistake in either choice refuses the line, and changes nothing" {
  (line, answer) = each(
    ("bid D3 D4 or D4 D5", "D4-D5 is under 2 layers of frost."),
    ("bid D3 D4 19 or D4 D5", "A narrow pipe costs at least 20."),
    ("bid D3 D4 or", commands.Mistake.bad_second.message),
    ("bid D3 D4 or C3 D3 25", commands.Mistake.bad_second.message),
    ("bid D3 D4 or C3 D3 or D3 E3", commands.Mistake.bad_second.message),
    ("bid D3 D4 or C3 E3", commands.Mistake.no_street.message),
    ("lag D3 D4 or C3 D3", commands.Mistake.bad_lag.message),
  )

  (session, given) = after_lines([line])
  expect given == answer and session.game == Session.new(1).game
}

test "a second choice needs an empty street, and its own price in coins" {
  var session = with_pipe_and(34)
  expect session.respond("bid D3 E3 or C3 D3") == "Ember already has a pipe in C3-D3."
  expect session.respond("bid D3 E3 or D3 D4") == "You already have a pipe in D3-D4."
  expect session.respond("bid D3 E3 or D2 D3 wide") == "You can't afford 35, as you have only 34."
  expect session.game == with_pipe_and(34).game

  session = with_pipe_and(35)
  expect session.respond("bid D3 E3 35 or D2 D3 wide").starts_with("You laid")
}
