# Rival Steam Companies

A pipe-laying contest in a frozen town, played a line at a time in a terminal that shows UTF-8. You
and two computer firms, Ember and Flint, have 12 rounds and 60 coins each. The richest firm wins.
You can dig only in thawed ground, and the heat from your pipes thaws it for your rivals too.
Five rounds are cold snaps, which you can prepare for by lagging your pipes.

    stet build
    tmp/main             # a random town
    tmp/main --town 1    # the same town each time

In town 1, type `survey`, and then `bid D3 D4 wide 45`. This is part of what you'll see:

    You laid a wide pipe in D3-D4 for 45.
    Ember laid a wide pipe in D2-D3 for 60.
    Flint laid a wide pipe in D3-E3 for 35.
    The round was mild.

           Warm houses  Sales  Pumping  Tolls out  Tolls in  Earned  Coins
    You              2     28        2          0         0      26     41
    Ember            1     14        1          0         3      16     16
    Flint            1     14        1          3         0      10     35

    2  (o)   *4  (ooo)  *3    +   .... (EF)  .... (ooo)  *3    +    *4  (oo)
       *4         *4         *1          ║E2↑      *1         *4         *4
    3   +    *4   (o)   *1  (oo)  .... [###]══F═══  +    *1  (ooo)  *4   (o)
       *4         *4         *1          ║Y2↓      *1         *4         *4
    4 (oo)   *4  (ooo)  *3    +   .... (YY)  ....   +    *3    +    *4    +

`[###]` is the yard with all three boilers. `o` is a cold house, and a letter is a house that firm
warms. `....` and `:` are thawed streets, and `*3` is three layers of frost. `║Y2↓` is your wide
pipe, with two loads going south, and `║y2↓` is the same pipe once it's lagged. The commands are
`bid`, `pass`, `survey`, `forecast`, `map`, `ledger`, `help` and `quit`, or their first letters, and
`lag`. Both `map` and `help` give the map's key.

## A round
The forecast lists the cold snaps: round 3 or 4, 6 or 7, 9 or 10, and 11 and 12. The rest are mild.

1. **Bids.** Each firm may make a sealed bid for any one thawed, empty street. The highest bidder
   pays its bid and owns the pipe. A narrow pipe costs at least 20 and carries 5 loads, and a wide
   one costs at least 35 and carries 12. Every pipe is laid bare. In place of a bid, a firm may lag
   one of its own pipes for 10, as in `lag D3 D4`. That works in the same round, and lasts for good.

   Your bid may end with a second choice, as in `bid D2 D3 wide 40 or D3 D4`, which is narrow unless
   you add `wide`. If the bid loses, you lay that at its list price, as the round's last pipe. If a
   rival has won that street too, you lay nothing and pay nothing. Each choice has to be a legal bid
   by itself, so you don't need the coins for both. The rivals have no second choice.
2. **Steam.** Each boiler makes 12 loads. The firms take turns to send one to a cold house, each by
   its cheapest open path, for as long as that makes a profit. Each pipe on the way costs something
   for pumping, and a borrowed pipe also costs a toll, which goes to its owner.

   | | A house pays | Pumping | Toll |
   |-|-|-|-|
   | Mild, any pipe | 14 | 1 | 3 |
   | Snap, bare pipe | 20 | 3 | 3 |
   | Snap, lagged pipe | 20 | 1 | 4 |

3. **Thaw.** In a mild round, streets that meet the yard or a bare pipe with steam in it lose two
   layers of frost, and those one street further lose one. A lagged pipe with steam in it melts only
   one layer, in the streets that meet it. In a snap, the yard and all pipes are that weak. A street
   takes the strongest heat that reaches it. If none does, it gains a layer, up to four.

`survey` shows what each trench would earn in this round, and what it would open up, going by the
forecast. Under that, it shows what lagging each of your pipes would earn if this round were a snap.

## "Opens the way to"
This column of the survey names houses that a trench is needed to warm. It supposes this round's
order, and that nobody else digs or lags. A junction's *next pipe* is a narrow pipe of yours in an
empty street that meets it, and that could be dug in one of the next four rounds. It counts only in
weather that's still to come once its street has thawed. For each junction, and each kind of weather
that's still to come after this round, the survey counts the warm houses, whoever warms them:

- A is the most with the trench and at most one next pipe. The trench's heat counts in the thaw.
- B is the most without the trench or its heat, and with at most one next pipe, which isn't in the
  trench's street.
- C is the number with the trench alone, in this round's weather.

The trench opens the way to A less the larger of B and C. The column shows the largest such count,
and is blank if none is above zero. A tie goes to the first junction in reading order.

The rule has limits. It looks only one pipe ahead, gives no credit for reaching houses sooner, and
doesn't take off houses that go cold elsewhere.

A trench that you can afford is listed just when it earns you something now or names houses, though
a wide pipe is left out if it would only repeat the narrow one's figures. Rows go by You, and then
by houses named, most first.

## What's proved
- No pipe carries more than its capacity.
- At every junction, the steam that comes in by pipe or from the boilers equals the steam that goes
  out by pipe or into houses.
- Each load pays one toll for each pipe that it borrows, out of its firm's coins and into those of
  that pipe's owner. A firm starts with 60 coins, and they change by exactly its fares, pumping,
  tolls, lagging and the pipes that it lays. Tolls never change the three firms' total.
- No firm lays more than one pipe in a round, and it pays only for the one that it lays. Your second
  choice is laid just when your bid has lost and no rival has won its street. It costs its list
  price, and is the round's last pipe.
- A pipe is lagged only by its owner, only once, for 10 coins that it has, and never in a round in
  which that firm bids. New pipes are bare, and a lagged one stays lagged. Your lagging is refused
  only if the street has no bare pipe of yours, or you have under 10 coins.
- A round is a snap just when the town's forecast says so, and its fares, pumping, tolls and thaw
  are those of that weather.
- Every bid that a rival makes, and every bid of yours that's accepted, is for a thawed, empty
  street, covers the pipe's price, and is within the bidder's coins. So is a second choice that's
  accepted. No street gets two pipes, and nobody goes into debt.
- A rival's survey covers every pipe that it could legally lay or lag. It shortlists only trenches
  that it rates above their list price, but that it then bids from that shortlist is only tested. It
  lags a pipe only if it estimates more than 10 coins back over the snaps that are left.
- The houses that your survey names exist, and the trench alone would leave them cold in this round.
  In some weather that's still to come, they'd be cold if nobody dug. That no other next pipe would
  warm them, and that the survey finds and counts houses by its rule, is only tested.
- Your survey picks only pipes that you could lay, and that by its figures earn something or name
  houses. If it finds houses for any pipe that you could lay, that street has a row that names them,
  at the same price or less. Sorting and printing the rows is only tested.
- A pass, a legal bid or a legal lag plays exactly one round, and any other line leaves the game as
  it was. A bid with a second choice is legal just when each of the two is. Each rival is asked for
  its move in every round. That each firm's move then reaches the round unchanged is only tested.
- Every street that gets a bid goes to its highest bidder, and a tie to the firm that's earlier in
  the order, which rotates each round. The firms with the most coins win.
- Each load takes a path that was the cheapest open to its firm when it was sent. A pipe is open if
  it has room and no steam is coming the other way. No boiler sends more than it makes, and no house
  buys twice. No house stays cold that a firm with steam left could reach by open pipes at a profit,
  though moving earlier loads might warm more. Routing the steam always ends, and never crashes.
- Every street's frost melts or grows exactly as described above, whoever owns the pipes. After a
  round, a street is thawed only if it's at most one street away from a working pipe or the yard.

## Where the proofs stop
- They cover the game's state, from a command that has been read to the end of its round.
- They take the prices, capacities and other numbers from the code's own constants.
- Once its bids are in, a round is proved to end, but not that its sums of coins can't overflow.
  Surveys, choosing the rivals' moves and printing aren't proved to end or never to crash. The other
  rules are proved for the rounds and surveys that do finish, and any arithmetic or index that isn't
  proved safe is checked at run time.
- They suppose that memory doesn't run out, and rely on the claims of Stet's own libraries.

## What's only tested
- That the firms take turns at sending steam, and which of two equally cheap houses comes first.
- That the numbers are the ones given above, the frost at the start, and that there are 12 rounds.
- The rest of a survey's figures and rows. src/survey.tests compares the trench rows, their order
  and their houses with a model that tries every next pipe, in each round of 20 games.
  test/survey_time.py checks that three surveys take under a second each.
- That a town and its moves go on playing the same game. test/replays.py has 41 on record.
- The rivals' ratings and estimates, their count of the snaps that are left, and that they choose to
  bid or lag at all, and sensibly. Flint's rating of a trench counts harm to the others as a gain.
  test/rivals.py passes through 50 games, and checks that the rivals lag in most of them and that
  24 or more houses end up warm on average.
- Which reason a refusal gives, and that a bid is checked before its second choice.
- Making towns and giving them forecasts, reading commands, and all that's printed. test/audit.py
  plays 40 whole games against the built program, half of them with second choices. It checks
  capacity, junctions, tolls, auctions, second choices, lagging, the weather, frost, the ledger and
  the winner from the printed text, and that each rival bids in at least half of the rounds.
