import ./helpers {
  all_pass, bid, bidding, dig, lag, pass_until, pipe, survey_after, town_with, with_snaps,
}

fn after_one_round(bids: [(Str, Firm, Int)]) -> Game {
  var game = Game.new(town_with([("C3", 3), ("B3", 2), ("E3", 1)]))
  game.play_round(bidding(bids.map(((name, firm, price)) => bid(name, firm, price))))
  game
}

test "a round's report has each bid and each account" {
  game = after_one_round([("C3-D3", :you, 22), ("C3-D3", :ember, 25)])
  expect latest_round(game) == """
    You bid 22 for C3-D3, and lost.
    Ember laid a narrow pipe in C3-D3 for 25.
    Flint passed.
    The round was mild.

           Warm houses  Sales  Pumping  Tolls out  Tolls in  Earned  Coins
    You              1     14        1          3         0      10     70
    Ember            1     14        1          0         6      19     54
    Flint            1     14        1          3         0      10     70
    """
}

test "a lost tie is called one" {
  game = after_one_round([("C3-D3", :you, 20), ("C3-D3", :flint, 20)])
  expect latest_round(game).contains("Flint bid 20 for C3-D3, and lost the tie.")
}

// Ember bids 25 for C3-D3, as Flint does, and has precedence over Flint.
fn after_second_choice(offer: Int, second: Str) -> Game {
  var game = Game.new(town_with([]))
  game.play_round([
    :bid(bid("C3-D3", :you, offer), second_choice: bid(second, :you, 35, :wide)),
    :bid(bid("C3-D3", :ember, 25), none),
    :bid(bid("C3-D3", :flint, 25), none),
  ])
  game
}

test "the report says what came of a lost bid's second choice, and the ledger what it cost" {
  (offer, second, outcome, cost) = each(
    (
      22,
      "D3-D4",
      "You bid 22 for C3-D3, and lost.\n"
        + "You laid a wide pipe in D3-D4 for 35, as your second choice.\n"
        + "Ember laid a narrow pipe in C3-D3 for 25.\n",
      "35",
    ),
    (
      22,
      "C3-D3",
      "You bid 22 for C3-D3, and lost.\n"
        + "Your second choice, C3-D3, went to Ember.\n"
        + "Ember laid a narrow pipe in C3-D3 for 25.\n",
      "0",
    ),
    (
      26,
      "D3-D4",
      "You laid a narrow pipe in C3-D3 for 26.\n" + "Ember bid 25 for C3-D3, and lost.\n",
      "26",
    ),
  )

  game = after_second_choice(offer, second)
  flints = if offer > 25 { "lost" } else { "lost the tie" }
  expect latest_round(game).starts_with("{outcome}Flint bid 25 for C3-D3, and {flints}.\nThe round")
  expect ledger(game).lines()[2].words().list()[..4] == ["1", "0", "0", cost]
}

test "the ledger adds up the rounds" {
  var game = after_one_round([("C3-D3", :ember, 25)])
  game.play_round(bidding([bid("D3-E3", :flint, 20)]))
  expect ledger(game) == """
              You                  Ember                  Flint
    Round    Warm  Earned  Spent    Warm  Earned  Spent    Warm  Earned  Spent
    1           1      10      0       1      19     25       1      10      0
    2           1      10      0       2      29      0       1      13     20
    Total       2      20      0       3      48     25       2      23     20
    """
}

test "the survey lists the useful trenches, best first" {
  expect trenches(after_one_round([])) == """
    Trench        Price  You  Rivals  Thaws  Traffic  Opens the way to
    C3-D3 narrow     20  +19     +20      7        1  2 houses at B3
    D3-E3 narrow     20   +3     +10      7        0
    You, Rivals: the change in this round's earnings, if nobody else digs.
    Thaws: more streets that its heat would thaw. Traffic: loads to expect later.
    """
  expect trenches(Game.new(town_with([("C3", 1), ("D4", 3)]))).lines()[1].starts_with("D3-D4")
  expect trenches(Game.new(town_with([("C3", 3), ("B3", 3)]))).contains("C3-D3 wide")
  expect trenches(Game.new(town_with([]))).starts_with("No trench")
}

test "the survey leaves out a trench that only leads somewhere, once it's too late to follow it" {
  var game = Game.new(town_with([("B3", 3)]))
  pass_until(edit game, round: 11)
  expect trenches(game).contains("C3-D3 narrow")

  game.play_round(all_pass)
  expect trenches(game).starts_with("No trench")
}

test "the survey offers no houses behind a street that stays frozen until spring" {
  var game = Game.new(town_with([("C3", 1), ("A3", 3)]))
  pass_until(edit game, round: 10)
  dig(edit game, [pipe("C3-D3", :you)])

  // B3-C3 can be dug now, but A3-B3 would still have two layers of frost in the last round.
  expect trenches(game).starts_with("No trench")
}

test "the last round's survey has only that round's earnings" {
  var game = Game.new(town_with([("C3", 3), ("B3", 3)]))
  pass_until(edit game, round: 12)
  expect trenches(game).lines().filter(line => line.starts_with("C3-D3"))
    == ["C3-D3 narrow     20  +19     +20      0        0"]
}

test "the survey leaves out a wide pipe that would only open more for a rival" {
  listing = survey_after(10, passes: 6)
  expect listing.contains("B1-B2 narrow") and not listing.contains("B1-B2 wide")
}

// It's round 4, so the order is You, Ember, Flint. D4 has two houses, and D5 has three.
fn two_pipes_south(snaps: [Int]) -> Game {
  var game = Game.new(with_snaps(town_with([("D4", 2), ("D5", 3)]), snaps))
  dig(edit game, [pipe("D3-D4", :you)])
  dig(edit game, [pipe("D4-D5", :ember)])
  game.play_round(all_pass)
  game
}

test "the survey shows what lagging would earn in a snap, whatever this round's weather" {
  expect lagging(two_pipes_south([3, each(4, 6), 11, 12])) == """
    Lag    Price  You  Rivals
    D3-D4     10   +7      +3
    You, Rivals: the change in this round's earnings, if it were a snap.
    Cold snaps left, counting this round: 3.
    """
}

test "the survey lists the best lagging first, and none that's idle or done" {
  var game = Game.new(town_with([("C3", 1), ("D4", 3)]))
  for name in ["C3-D3", "D3-E3", "D3-D4"] { dig(edit game, [pipe(name, :you)]) }
  expect streets_to_lag(game) == ["D3-D4", "C3-D3"]

  game.play_round([:lag(lag("D3-D4", :you)), :pass, :pass])
  expect streets_to_lag(game) == ["C3-D3"]
}

fn streets_to_lag(game: Game) -> List<Text> {
  lagging(game).lines().filter(line => line.has('-')).map(line => Text(line[..5]))
}

test "the survey lists no lagging that the player can't afford, but still counts the snaps" {
  var game = Game.new(with_snaps(town_with([("D4", 1)]), [11, 12]))
  game.play_round(bidding([bid("D3-D4", :you, 40)]))
  expect streets_to_lag(game) == ["D3-D4"]

  game.play_round(bidding([bid("D3-E3", :you, game.coins(:you))]))
  expect game.coins(:you) == 3
  expect lagging(game) == """
    No pipe that you could lag now would earn you more in a snap.
    Cold snaps left, counting this round: 2.
    """
}

test "the verdict names the richest firm, or all that tie" {
  expect verdict(after_one_round([("D2-D3", :ember, 20), ("D3-D4", :flint, 20)]))
    == "Spring has come. You win with 60 coins."
  expect verdict(after_one_round([("D2-D3", :you, 20), ("D3-D4", :flint, 20)]))
    == "Spring has come. Ember wins with 60 coins."
  expect verdict(after_one_round([("D2-D3", :ember, 20)]))
    == "Spring has come. It's a tie between You and Flint, with 60 coins."
}
