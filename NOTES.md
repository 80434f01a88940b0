# Notes

## Open questions about the spec
- **In what order do trenches go that earn the same and name as many houses?** Here it's reading
  order, by each street's northern or western end. So town 469, after seven passes, has D1-E1 above
  C2-D2. The ticket's first case names them the other way round, which is taken as a set of rows.

## Rules that must always hold
1. No pipe carries more than its capacity.
2. The steam that enters a junction equals the steam that leaves it.
3. In any weather, every toll that's paid is received by that pipe's owner.
4. Rivals never bid on a trench that they can't afford or legally dig.
5. Nobody lays a pipe in frozen ground or on top of another, or goes into debt.
6. In any weather, every working pipe thaws the ground around it, for everybody.
7. Steam takes the cheapest open path at that round's prices, and no boiler sends more than it makes.
8. A pipe is lagged only by its owner, only once, for 10 coins that it has, and never in a round in
   which that firm bids.
9. The forecast always comes true, in the prices and in the thaw.
10. You lay at most one pipe a round, and pay only for the one that you lay.
11. Your second choice is dug only when your bid has lost.
12. The survey names houses only when the trench is needed to warm them, and counts them by the rule
    in README.md.
13. The survey leaves out no trench that you can afford and that opens the way to houses.
14. The same town and moves play the same game as before.

## Other rules that a player would notice
- The firm with the most coins when winter ends wins. Warm houses count only through what they pay.
- A bid is a sealed offer for one street, one per firm per round. A lost bid costs nothing.
- A line with a second choice is read for mistakes first. Then each choice is checked as a bid, the
  first one first, against the town and your coins as they are before the round.
- A rival that wins the street of your second choice keeps it. You lay nothing and pay nothing, and
  the report says who took it.
- A second choice may name the bid's own street, though it can then never be dug.
- All three boilers share one yard in the middle of town.
- A trench needn't touch the digger's own pipes. Thawed ground is open to everybody.
- Each load takes its own firm's cheapest open path. Earlier loads aren't moved to make room, even
  if that would lower the round's total cost or warm another house.
- Of two paths that cost the same, a load takes the one that's found first, which depends on the
  order in which the pipes were laid. Lagging a pipe doesn't change that order.
- Five rounds are cold snaps: 3 or 4, 6 or 7, 9 or 10, 11 and 12. The town's number decides which.
- In a snap a house pays 20. A bare pipe then costs 3 for pumping and 3 in toll, and a lagged one 1
  and 4.
- A lagged working pipe melts one layer in the streets that meet it, and nothing further out. In a
  snap, so do the yard and all working pipes. A street takes the strongest heat that reaches it.
- Lagging can't be outbid, works in the same round and lasts for good. The pipe may be idle, or under
  frost. A refusal gives the first reason of these: no pipe, another firm's, already lagged, too
  few coins.
- The order of the firms rotates each round, starting with you. It settles tied bids, and says who
  sends steam first. A firm that loses its bid digs nothing that round, apart from your second
  choice.
- A pipe works in the round that it's laid. It can't be widened, sold or removed, and frost doesn't
  harm it.
- Steam goes one way through a pipe in a round, which is the way that the first load went.
- Houses have no loyalty: all steam is routed afresh each round, and unsold steam isn't kept. Of
  houses that cost the same to reach, a firm takes the first in reading order.
- Every town has 42 houses, with two at each of three junctions next to the yard. At the start, only
  the yard's four streets are thawed.
- Rivals never see a bid. They work out a trench's earnings and traffic as your survey does, but
  have a rougher guess at what it opens up: the cold houses that one more pipe could reach at a
  profit, with the steam and the room that are left over.
- Ember is the more hopeful about what a trench opens up. Flint resents its competitors' gains, and
  bids higher for a contested street.
- A rival digs only if it expects more than the list price back, and lags only if it expects more
  than 10 coins back for itself. It does whichever it rates higher, and digs if they're equal.
  Flint's resentment counts in lagging too. A rival ignores the thaw that lagging would cost.
- A rival works out a gain for each kind of weather, and adds those up by the forecast. It takes
  this round's order to hold until spring, though the rotating order changes the gain.
- Every column of a survey supposes that nobody else digs or lags.
- A survey looks at the next four rounds, with the forecast's weather and this round's order, and
  counts a street that could be dug in any of them. From round 9 on, it counts nothing that would
  thaw too late to be dug, so in round 12 it shows only earnings.
- A survey's look ahead follows the forecast in the steam as well as in the thaw, so a pipe that a
  snap's prices would leave idle thaws nothing in that snap.
- A survey doesn't ask whether you'd have the coins for a next pipe.
- A survey lists each pipe that you could lag now and that would then earn you more if this round
  were a snap. Pipes that gain the same are in the order in which they were laid.
- A survey's traffic is a guess: half of the cold houses that lie straight on from the yard, up to
  the pipe's spare room, both as in this round. It ignores full pipes upstream.
- A town's number also seeds the rivals, so the same commands replay the same game.
- A mistake or a refused bid or lag doesn't use up the round. The end of the input ends the game,
  and nothing is saved.
- Firms with equal coins at the end share the win.
