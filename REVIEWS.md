# Reviews

## 2027-01-07, at 97bf129

### What was tried
- 600 whole games (towns 1 to 200, passing, following the survey, and moving at random), beside a
  separate model of the rules. Warm houses, earnings, coins and second choices agreed in every
  round. So did You, Rivals and Thaws in all 47,747 trench rows, and every lagging row.
- The ticket's six cases, misplaced and repeated `or`, a second choice on a contested street or on
  the bid's own, huge and negative offers, tabs, CR LF, extreme town numbers, input after the last
  round, and the program piped into itself. Nothing crashed, and a whole game takes under a second.

### Bugs
One was found. It's in the survey's advice, and no coins or steam go astray.

**1. The survey says that a trench "opens the way to" houses that are already warm, when the trench
would in fact leave them cold.**

Input: `tmp/main --town 29`, `pass` four times, and `survey`. The map has all three houses at E5
warm, as `(YEF)`, and the top row is:

    Trench        Price  You  Rivals  Thaws  Traffic  Opens the way to
    E4-F4 narrow     20   +9      +2      3        2  2 houses at E5

The right answer doesn't name E5. README.md says that this shows what a trench "would open up", and
this one opens nothing there. E5 has a working pipe, its houses stay warm in either weather if
nobody digs, and its other way in, D5-E5, is thawed and in the same table. E4-F4 only draws steam
away from it: after `bid E4 F4`, the map shows `(FFo)` at E5. The player is shown a loss as a gain.

It also lists trenches that are no use. In town 74, `pass` seven times, and `survey` ends with this,
though both houses at C1 are warm and stay so if nobody digs:

    B2-C2 narrow     20    0       0      0        0  1 house at C1

The row shouldn't be there, since NOTES.md says that a survey lists only trenches that would earn
something now or lead to houses.

In the 600 games, 387 of the 33,163 rows that named houses named a junction that would be all warm
without the trench, in every weather still to come. In 117 of them the trench earned nothing now.

### For the owner to decide
These follow NOTES.md, or could fairly be meant, but may cost or surprise a player.
- **The survey leaves out a trench that reaches houses itself, if it pays only in later weather.** In
  town 79, pass eight times. The survey lists E3-F3 for the two houses at F2, though it needs a
  second pipe, and omits E2-F2, which doesn't. `bid E2 F2` earns nothing in that mild round, and
  warms both in the snap that follows. Should it be listed?
- **Flint may dig at a loss, to hurt the others.** In town 192, pass throughout. In round 12 Flint
  pays 20 for C3-C4, which brings it 19 and costs the others 31. NOTES.md says that a rival digs only
  if it expects more than the list price back, which holds only if resentment counts as coins back.
- **The count of houses in "Opens the way to" can be too high.** In town 168, pass seven times.
  E3-E4 is said to open the way to 3 houses at C5, but no one further pipe would then warm more than
  2. Six rows in the 600 games were too high. Is that near enough for an estimate?
- **A second choice can still waste the round.** In town 1, `bid D2 D3 or D3 E3` loses both streets.
  `bid D2 D3 or D3 D2` is accepted with no warning, and can never be dug. Both are open questions in
  NOTES.md.
