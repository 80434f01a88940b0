# Rival Steam Companies

This is a pipe-laying contest in a frozen town, which you play by typing lines in a terminal. You
compete with two computer firms, Ember and Flint, to sell steam to the town's 42 houses. Each firm
starts with 60 coins, and the richest after 12 rounds wins. Firms that end with equal coins share
the win.

You can dig only in thawed ground, and the heat from your pipes thaws it for your rivals too. Any
firm can send steam through any pipe, but it pays a toll to the owner. Five rounds are cold snaps,
which you can prepare for by lagging (insulating) your pipes.

## Build it and play
You need the Stet toolchain, and a terminal that shows UTF-8. Run these in the project's folder:

    stet build
    tmp/main

That starts a game in a random town. To play the same town each time, give its number, as in
`tmp/main --town 1`. In each round, you may ask as many questions as you like, and then you make one
move. A mistake or a refused move doesn't use up the round.

| Type | To |
|-|-|
| `bid D3 D4` | Bid the list price of a narrow pipe, for the street from junction D3 to D4. |
| `bid D3 D4 wide 45` | Choose the pipe's size, your offer or both. |
| `bid D2 D3 or D3 D4` | Name a second choice, to dig if your bid loses. |
| `lag D3 D4` | Lag your pipe in that street. |
| `pass` | Make no bid in this round. |
| `survey` | See what each trench would earn and open up, and what to lag. |
| `forecast` | See which rounds are cold snaps. |
| `map` | See the town, with the map's key. |
| `ledger` | See each firm's warm houses, earnings and spending in every round so far. |
| `help` or `?` | See the rules, the commands and the map's key. |
| `quit` | Leave the game, as the end of the input also does. Nothing is saved. |

Every command but `lag` can be shortened to its first letter. The ledger's Total adds up Warm over
the rounds, as it does the other columns, so it can exceed 42.

### An example
This plays the first round in town 1, and leaves out the opening help:

    echo 'bid D3 D4 wide 45' | tmp/main --town 1 | tail -n 23

It prints:

    You laid a wide pipe in D3-D4 for 45.
    Ember laid a wide pipe in D2-D3 for 60.
    Flint laid a wide pipe in D3-E3 for 35.
    The round was mild.

           Warm houses  Sales  Pumping  Tolls out  Tolls in  Earned  Coins
    You              2     28        2          0         0      26     41
    Ember            1     14        1          0         3      16     16
    Flint            1     14        1          3         0      10     35

        A          B          C          D          E          F          G
    1  (o)   *4    +    *4  (oo)   *3  (oo)   *3    +    *4  (oo)   *4   (o)
       *4         *4         *3          :         *3         *4         *4
    2  (o)   *4  (ooo)  *3    +   .... (EF)  .... (ooo)  *3    +    *4  (oo)
       *4         *4         *1          ║E2↑      *1         *4         *4
    3   +    *4   (o)   *1  (oo)  .... [###]══F═══  +    *1  (ooo)  *4   (o)
       *4         *4         *1          ║Y2↓      *1         *4         *4
    4 (oo)   *4  (ooo)  *3    +   .... (YY)  ....   +    *3    +    *4    +
       *4         *4         *3          :         *3         *4         *4
    5   +    *4    +    *4  (oo)   *3   (o)   *3  (ooo)  *4  (ooo)  *4    +
    Warm houses: 4 of 42.

    Round 2 of 12 (order: Ember, Flint, You). You have 41 coins. It's mild. Bid or pass?

`[###]` is the yard, which has all three firms' boilers. `o` is a cold house, and a letter is a
house that the firm with that initial warms. `+` is a junction with no houses. `....` and `:` are
thawed streets, and `*3` is a street under three layers of frost. `║Y2↓` is your wide pipe, with two
loads going south, and it would be `║y2↓` once you had lagged it. A narrow pipe has a single line.

## A round
The forecast lists the cold snaps, which are round 3 or 4, 6 or 7, 9 or 10, and both 11 and 12. The
other rounds are mild. The firms have an order, which settles tied bids and says who sends steam
first. You are first in round 1, and after each round the first firm goes to the back.

1. **Bids.** Each firm may make a sealed bid for any one thawed, empty street, which needn't touch
   its own pipes. The highest bidder pays its bid and owns the pipe, and a lost bid costs nothing. A
   narrow pipe has a list price of 20 and carries 5 loads of steam, and a wide one has a list price
   of 35 and carries 12. No bid can be below the list price. Every pipe is laid bare, and works in
   the same round. In place of a bid, a firm may lag one of its own pipes for 10 coins. That too
   works in the same round, and it lasts for good.

   Your bid may end with a second choice, as in `bid D2 D3 wide 40 or D3 D4`, which is narrow unless
   you add `wide`. If the bid loses, you lay that at its list price, as the round's last pipe. If a
   rival has won that street too, you lay nothing and pay nothing. Each choice has to be a legal bid
   by itself, so you don't need the coins for both. The rivals have no second choice.
2. **Steam.** Each boiler makes 12 loads, and one load warms one house for the round. The firms take
   turns to send a load to a cold house, each by its cheapest open path, for as long as that makes a
   profit. Each pipe on the way costs something for pumping, and a borrowed pipe also costs a toll,
   which goes to its owner.

   | | A house pays | Pumping | Toll |
   |-|-|-|-|
   | Mild, any pipe | 14 | 1 | 3 |
   | Snap, bare pipe | 20 | 3 | 3 |
   | Snap, lagged pipe | 20 | 1 | 4 |

3. **Thaw.** In a mild round, streets that meet the yard or a bare pipe with steam in it lose two
   layers of frost, and those one street further lose one. A lagged pipe with steam in it melts only
   one layer, in the streets that meet it. In a snap, the yard and all pipes are that weak. A street
   takes the strongest heat that reaches it. If none does, it gains a layer, up to four.

## The survey
`survey` lists trenches that you could dig. You and Rivals are what each would change in this
round's earnings, if nobody else dug. Thaws counts the further streets that its heat would thaw,
going by the forecast, and Traffic is a guess at the further loads that it might carry later. Under
the trenches, the survey shows what lagging your pipes would earn if this round were a snap.

### "Opens the way to"
This column of the survey names houses that a trench is needed to warm. It supposes this round's
order, and that nobody else digs or lags. A junction's *next pipe* is a narrow pipe of yours in an
empty street that meets it, and that could be dug in one of the next four rounds. It counts only in
weather that's still to come once its street has thawed. For each junction, and each kind of weather
that's still to come after this round, the survey counts the warm houses, whoever warms them:

- A is the most with the trench and at most one next pipe. The trench's heat counts in the thaw.
- B is the most without the trench or its heat, and with at most one next pipe, which isn't in the
  trench's street.
- C is the number with the trench alone, in this round's weather.

The trench opens the way to A less the larger of B and C. The column shows the largest such count,
and is blank if none is above zero. A tie goes to the first junction in reading order.

The rule has limits. It looks only one pipe ahead, gives no credit for reaching houses sooner, and
doesn't take off houses that go cold elsewhere.

A trench that you can afford is listed just when it earns you something now or names houses, though
a wide pipe is left out if it would only repeat the narrow one's figures. Rows go by You, and then
by houses named, most first.

## What's proved
`stet prove` checks that these hold for every town and every move.

### Steam
- No pipe carries more than its capacity.
- At every junction, the steam that comes in by pipe or from the boilers equals the steam that goes
  out by pipe or into houses.
- Each load takes a path that was the cheapest open to its firm when it was sent. A pipe is open if
  it has room and no steam is coming the other way.
- No boiler sends more than it makes, and no house buys twice in a round.
- No house stays cold that a firm with steam left could reach by open pipes at a profit, though
  moving earlier loads might warm more.
- Routing the steam always ends, and never crashes.

### Coins
- Each load pays one toll for each pipe that it borrows, out of its firm's coins and into those of
  that pipe's owner. Tolls never change the three firms' total.
- The firms start with the same coins, which change by exactly their fares, pumping, tolls, lagging
  and the pipes that they lay. Nobody goes into debt.
- The firms with the most coins win.

### Moves
- A pass, a legal bid or a legal lag plays exactly one round, and any other line leaves the game as
  it was. Each rival is asked for its move, and the round has just the moves that the firms chose.
- Your bid is accepted just when it's for a thawed, empty street, covers the pipe's price, and is
  within your coins. With a second choice, it's accepted just when each of the two would be.
- Every street that gets a bid goes to its highest bidder, and a tie goes to the firm that's earlier
  in the order, which rotates each round.
- Your second choice is laid just when your bid has lost and no rival has won its street. It costs
  its list price, and is the round's last pipe.
- No firm lays more than one pipe in a round, and no street gets two pipes.
- A pipe is lagged only by its owner, only once, for 10 coins that it has, and never in a round in
  which that firm bids. Your lagging is refused for no other reason.
- New pipes are bare, and a lagged one stays lagged.

### Weather and frost
- A round is a snap just when the town's forecast says so, and its fares, pumping, tolls and thaw
  are those of that weather.
- Every street's frost melts or grows exactly as described above, whoever owns the pipes.
- Every pipe that carries steam melts frost under the streets that meet it. After a round, a street
  is thawed only if it's at most one street away from such a pipe or the yard.

### The rivals
- A rival bids and lags only by the same rules as you, so it never bids on a trench that it can't
  afford or legally dig.
- It makes an estimate for every pipe that it could legally lay or lag.
- It shortlists only trenches that it rates above their list price.
- It lags a pipe only if it estimates more than 10 coins back over the snaps that are left.

### Your survey
- It picks only pipes that you could lay, and that by its figures earn something or name houses.
- The houses that it names exist, and the trench alone would leave them cold in this round. In some
  weather that's still to come, they'd be cold if nobody dug.
- If it finds houses for any pipe that you could lay, it picks a pipe in that street that names
  them, at the same price or less.

## Where the proofs stop
- They cover the game's state, from a command that has been read to the end of its round.
- The claims spell out the price of lagging, the pumping, the tolls and the layers that melt, so a
  slip in those numbers would fail a proof. They take the others from the code's own constants, such
  as the pipes' prices and capacities, the fares, the boilers' steam and the starting coins.
- Once its moves are in, a round is proved to end, but not that its sums of coins can't overflow.
- Surveys, choosing the rivals' moves and printing aren't proved to end or never to crash. The rules
  above are proved for the rounds and surveys that do finish. Any arithmetic or index that isn't
  proved safe is checked as the program runs.
- They suppose that memory doesn't run out, and rely on the claims of Stet's own libraries.

## What's only tested
`stet test --scripts` checks the rest on examples. It runs the tests in src/, and then the scripts
in test/, which play the built program.

- **The numbers.** Tests check the numbers that the proofs take from the code, the frost at the
  start, the 12 rounds, and how a town gets its houses and its forecast.
- **Taking turns.** Tests check that the firms take turns at sending steam, and which of two equally
  cheap houses comes first.
- **Commands.** Tests check how a line is read, which reason a refusal gives, and that a bid is
  checked before its second choice.
- **The rivals' judgment.** Tests check their estimates, their ratings and their count of the snaps
  that are left. They also check that a rival bids from its shortlist, and that it chooses sensibly
  between bidding, lagging and passing. test/rivals.py passes through 50 games, and checks that the
  rivals lag in most of them and that 24 or more houses end up warm on average.
- **The survey's figures.** Tests check each column, the order of the rows and which pipes are
  listed for lagging. That includes finding and counting houses by the rule above, and that no other
  next pipe would warm them. src/survey.tests compares the trench rows with a slow model that tries
  every next pipe, in each round of 20 games. test/survey_time.py checks that three surveys take
  under a second each.
- **All that's printed.** test/audit.py plays 40 whole games, half of them with second choices. From
  the printed text, it checks capacity, junctions, tolls, auctions, second choices, lagging, the
  weather, frost, the ledger and the winner. It also checks that each rival bids in at least half of
  the rounds.
- **Replays.** test/replays.py has 41 games on record, and checks that each town and its moves still
  play the same game.
