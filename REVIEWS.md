# Reviews

## 2027-01-07, at 97bf129

### What was tried
- 600 whole games (towns 1 to 200, passing, following the survey, and moving at random), beside a
  separate model of the rules. Warm houses, earnings, coins and second choices agreed in every
  round. So did You, Rivals and Thaws in all 47,747 trench rows, and every lagging row.
- The ticket's six cases, misplaced and repeated `or`, a second choice on a contested street or on
  the bid's own, huge and negative offers, tabs, CR LF, extreme town numbers, input after the last
  round, and the program piped into itself. Nothing crashed, and a whole game takes under a second.

### Bugs
One was found. It's in the survey's advice, and no coins or steam go astray.

**1. The survey says that a trench "opens the way to" houses that are already warm, when the trench
would in fact leave them cold.**

Input: `tmp/main --town 29`, `pass` four times, and `survey`. The map has all three houses at E5
warm, as `(YEF)`, and the top row is:

    Trench        Price  You  Rivals  Thaws  Traffic  Opens the way to
    E4-F4 narrow     20   +9      +2      3        2  2 houses at E5

The right answer doesn't name E5. README.md says that this shows what a trench "would open up", and
this one opens nothing there. E5 has a working pipe, its houses stay warm in either weather if
nobody digs, and its other way in, D5-E5, is thawed and in the same table. E4-F4 only draws steam
away from it: after `bid E4 F4`, the map shows `(FFo)` at E5. The player is shown a loss as a gain.

It also lists trenches that are no use. In town 74, `pass` seven times, and `survey` ends with this,
though both houses at C1 are warm and stay so if nobody digs:

    B2-C2 narrow     20    0       0      0        0  1 house at C1

The row shouldn't be there, since NOTES.md says that a survey lists only trenches that would earn
something now or lead to houses.

In the 600 games, 387 of the 33,163 rows that named houses named a junction that would be all warm
without the trench, in every weather still to come. In 117 of them the trench earned nothing now.

### For the owner to decide
These follow NOTES.md, or could fairly be meant, but may cost or surprise a player.
- **The survey leaves out a trench that reaches houses itself, if it pays only in later weather.** In
  town 79, pass eight times. The survey lists E3-F3 for the two houses at F2, though it needs a
  second pipe, and omits E2-F2, which doesn't. `bid E2 F2` earns nothing in that mild round, and
  warms both in the snap that follows. Should it be listed?
- **Flint may dig at a loss, to hurt the others.** In town 192, pass throughout. In round 12 Flint
  pays 20 for C3-C4, which brings it 19 and costs the others 31. NOTES.md says that a rival digs only
  if it expects more than the list price back, which holds only if resentment counts as coins back.
- **The count of houses in "Opens the way to" can be too high.** In town 168, pass seven times.
  E3-E4 is said to open the way to 3 houses at C5, but no one further pipe would then warm more than
  2. Six rows in the 600 games were too high. Is that near enough for an estimate?
- **A second choice can still waste the round.** In town 1, `bid D2 D3 or D3 E3` loses both streets.
  `bid D2 D3 or D3 D2` is accepted with no warning, and can never be dug. Both are open questions in
  NOTES.md.

## 2027-01-07, at 732764a

### What was tried
This looked where the review above didn't. Its bug is still there, and isn't counted again.
- 1,800 whole games in other towns (201 to 800, passing, following the survey, and moving at
  random), beside a separate model. Every pipe's load and direction on the map agreed.
- Each survey's "Opens the way to", against trying every next pipe, with the trench and without it.
  Also the rows that a survey leaves out, and Traffic against its rule in NOTES.md.
- Tied finishes, replaying a random town by its number, and whether rivals' pipes get used (99% do).
- Play on a real terminal, Ctrl-C and Ctrl-D, half a line on a pipe, a 200 MB line, a BOM, odd dashes,
  spaces and numerals, bad options, unreadable input and a full output. None of these went wrong.

### Bugs
Two were found. Both are in the survey's advice, and no coins or steam go astray. The counts are out
of 97,761 rows that named houses. What follows if no rival digs was checked with the game's own
rounds, in a scratch test.

**1. The survey says that a trench "opens the way to" cold houses that it has nothing to do with.**
Unlike the bug above, these houses are cold, and stay just as easy to reach without the trench.

Input: `tmp/main --town 469`, `pass` seven times, and `survey`. It has this row:

    C1-D1 narrow     20    0       0      0        2  3 houses at F4

The right answer has no such row. C1-D1 earns nothing now, thaws nothing, and is on the far side of
the yard from F4. NOTES.md says that a survey lists only trenches that would earn something now or
lead to houses. If no rival digs, E4-F4 can be dug in round 9 and warms all three houses at F4,
whether you dug C1-D1 or passed. Taking the advice ends the game with 596 coins, and passing with 613.

It can fill most of a table. In town 269, `pass` four times, and `survey` begins:

    D2-E2 narrow     20   +6      -6      0        2  3 houses at C5
    E2-E3 narrow     20   +6     +18      0        2  3 houses at C5
    C2-D2 narrow     20   +3      -3      0        2  3 houses at C5

The next three rows name C5 too. None of the six should: C4-C5 thaws by the next round anyway, and
then warms all three houses, with any of these trenches or with none.

In 1,521 rows, from 739 of the games, the trench didn't let a next pipe reach the named houses any
sooner, warm more of them or earn more. In 469 of those rows it earned nothing now either.

**2. The survey counts too few houses, which can make a wide pipe seem necessary.**

Input: `tmp/main --town 776`, `pass` three times, and `survey`. It begins:

    C3-D3 wide       35  +16      -4      0        6  3 houses at B3
    C3-D3 narrow     20  +16      -4      0        1  1 house at B3

The narrow row should say 3 houses, since NOTES.md says that a survey "shows the most that could be
warmed". Go on with `bid C3 D3 70` and `bid B3 C3 70`, which lay narrow pipes. The map shows `(YYY)`
at B3, and no house has gone cold for them. All three are warmed if no rival digs, too. The player
is told that reaching two of them takes 15 more coins.

In 1,674 rows, from 803 of the games, one next pipe would warm more houses than the row said, even
after taking off any that it left cold elsewhere.

### For the owner to decide
- **The survey leaves out some trenches that do lead to houses.** In town 243, pass five times. B3-B4
  isn't listed, though it and then B2-B3 would warm two houses at B2 in mild rounds, if no rival
  digs. There were 531 such trenches. Four times the survey wrongly said that no trench would "lead
  to houses". Should it list them all?
- **Traffic supposes that steam runs away from the yard.** In town 215, pass twice. Steam would run
  west through D2-E2, but its Traffic of 3 comes from the houses on its east side. In town 268, pass
  twice. E3-E4 shows 0 because E3 has no steam, though E4 has. The rule in NOTES.md gives 4 there,
  and doesn't mention that exception. It affected 1,625 rows in rounds 1 to 8.
- **The map's key doesn't explain `:`.** It says to dig at `....`, but a thawed street that runs north
  to south is drawn as `:`, as are two of the four that can be dug in round 1.
- **The ledger's Total adds up the Warm column.** In town 3, pass throughout, and it gives you 80
  warm houses in a town of 42. Should it be blank, or say that it counts each round afresh?
