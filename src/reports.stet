// The tables and sentences that tell the player how things stand.
import unicode { Align }
import ./auction { Bid }
import ./estimates { LagEstimate }
import ./firms { Firm }
import ./game { Game, Round }
import ./grid { junction_name }
import ./pipes { lagging_price }
import ./survey { TrenchRow }
import ./survey_houses { OpenedHouses }

pub fn forecast(game: Game) -> Text {
  rounds = game.town.forecast.snaps.map(round => "{round}").join(", ")
  "Forecast: cold snaps in rounds {rounds}. The other rounds are mild."
}

// What came of each firm's move, and the round's ledger.
pub fn latest_round(game: Game) -> Text {
  round = game.history.last() else panic("a round has been played")
  heading: List<Text> = [
    "", "Warm houses", "Sales", "Pumping", "Tolls out", "Tolls in", "Earned", "Coins",
  ]
  rows = Firm.all.map(firm => {
    account = round.ledger.account(firm)
    row_of(firm.title, [
      account.warm_houses,
      account.sales,
      account.pumping,
      account.tolls_paid,
      account.tolls_received,
      account.earnings(),
      game.coins(firm),
    ])
  })

  Firm.all.map(firm => "{move_outcome(round, firm)}\n").join("")
    + "The round was {round.weather.description}.\n\n"
    + number_table([heading] + rows)
}

fn move_outcome(round: Round, firm: Firm) -> Text {
  turn = round.turn(firm)
  match turn.move {
    :pass => "{firm.title} passed."
    :lag(lag) => "{firm.title} lagged {lag.street} for {lagging_price}."
    :bid(bid, _) if turn.has_won() => "{describe_laying(bid)}."
    :bid(bid, none) => describe_loss(round, bid)
    :bid(bid, some(second)) => "{describe_loss(round, bid)}\n{second_choice_outcome(round, second)}"
  }
}

fn describe_loss(round: Round, bid: Bid) -> Text {
  street = bid.pipe.street
  winner = round.laid_in(street) else panic("every street that gets a bid has a winner")
  reason = if winner.price == bid.price { "lost the tie" } else { "lost" }
  "{bid.pipe.owner.title} bid {bid.price} for {street}, and {reason}."
}

fn second_choice_outcome(round: Round, second: Bid) -> Text {
  street = second.pipe.street
  laid = round.laid_in(street)
    else panic("a lost bid's second choice is dug unless a rival won its street")
  if laid == second { return "{describe_laying(second)}, as your second choice." }
  "Your second choice, {street}, went to {laid.pipe.owner.title}."
}

fn describe_laying(bid: Bid) -> Text {
  pipe = bid.pipe
  "{pipe.owner.title} laid a {pipe.gauge.name} pipe in {pipe.street} for {bid.price}"
}

// Each firm's warm houses, earnings and spending in every round so far.
pub fn ledger(game: Game) -> Text {
  var rows: List<List<Text>> = [
    [Text("")][..] + Firm.all.flat_map(firm => [Text(firm.title), "", ""]),
    [Text("Round")][..] + Firm.all.flat_map(_ => [Text("  Warm"), "Earned", "Spent"]),
  ]
  var totals = List.filled(3 * firms.firm_count, 0)
  for at, round in game.history {
    figures = Firm.all.flat_map(firm => {
      account = round.ledger.account(firm)
      [account.warm_houses, account.earnings(), round.turn(firm).spent()]
    })

    rows.push(row_of("{at + 1}", figures))
    for column, figure in figures { totals[column] += figure }
  }

  rows.push(row_of("Total", totals))
  number_table(rows)
}

pub fn trenches(game: Game) -> Text {
  useful = survey.trench_rows(game)
  if useful.is_empty() {
    return "No trench that you can afford would earn you anything now, or lead to houses."
  }

  heading: List<Text> = ["Trench", "Price", "You", "Rivals", "Thaws", "Traffic", "Opens the way to"]
  rows = useful.map(trench_cells)
  unicode.format_table([heading] + rows, [:left, :right, :right, :right, :right, :right])
    + "You, Rivals: the change in this round's earnings, if nobody else digs.\n"
    + "Thaws: more streets that its heat would thaw. Traffic: loads to expect later."
}

fn trench_cells(row: TrenchRow) -> List<Text> {
  TrenchRow { pipe, figures } = row
  [
    "{pipe.street} {pipe.gauge.name}",
    "{pipe.gauge.price}",
    signed(figures.gain),
    signed(figures.others_gain),
    "{figures.thaws}",
    "{figures.traffic}",
    figures.opened.map(describe_opened) else "",
  ]
}

fn describe_opened(opened: OpenedHouses) -> Text {
  "{opened.houses.with_noun("house", "houses")} at {junction_name(opened.junction)}"
}

pub fn lagging(game: Game) -> Text {
  snaps = "Cold snaps left, counting this round: {game.snaps_left()}."
  useful = survey.lagging_rows(game)
  if useful.is_empty() {
    return "No pipe that you could lag now would earn you more in a snap.\n{snaps}"
  }

  heading: List<Text> = ["Lag", "Price", "You", "Rivals"]
  rows = useful.map(lagging_cells)
  "{number_table([heading] + rows)}\n"
    + "You, Rivals: the change in this round's earnings, if it were a snap.\n{snaps}"
}

fn lagging_cells(estimate: LagEstimate) -> List<Text> {
  ["{estimate.lag.street}", "{lagging_price}", signed(estimate.gain), signed(estimate.others_gain)]
}

pub fn verdict(game: Game) -> Text {
  leaders = game.leaders()
  coins = game.coins(leaders[0]).with_noun("coin", "coins")
  outcome = match leaders {
    [:you] => "You win"
    [rival] => "{rival.title} wins"
    else => "It's a tie between {leaders.map(firm => firm.title).join(" and ")},"
  }

  "Spring has come. {outcome} with {coins}."
}

fn signed(number: Int) -> Text {
  if number > 0 { "+{number}" } else { "{number}" }
}

fn row_of(label: Str, figures: [Int]) -> List<Text> {
  [Text(label)][..] + figures.map(figure => "{figure}")
}

// The first column has labels, and the others have numbers.
fn number_table(rows: [List<Text>]) -> Text {
  alignments = List.filled_by(rows[0].size, column => if column == 0 { Align.left } else { :right })
  unicode.format_table(rows, alignments).trim_end()
}
