# Notes

## Open questions about the spec
SPEC.md is a brief, so these were decided here.
- **Who wins?** The firm with the most coins when winter ends. Warm houses count only through what
  they pay.
- **What is a bid?** A sealed offer for one street, one per firm per round. The highest offer for a
  street wins it, and the losers pay nothing.
- **Where does steam come from?** All three boilers share one yard in the middle of town. With a
  boiler in each corner, the firms kept to their own districts and almost never paid a toll.
- **Must a trench touch the digger's own pipes?** No. Thawed ground is open to everybody, which is
  what makes leaking heat a risk.
- **Cheapest for whom?** The firms take turns to send one load, each by its own cheapest open path.
  Earlier loads aren't moved to make room, so the round's total cost may not be the least possible.
  In about 3 rounds of 100 in computer play, a house stays cold only because an earlier load set a
  pipe's direction. Rerouting could warm it, but would change the earlier firm's path and tolls.
- **Who gets the toll when two paths cost the same?** The owners along the path that's found first,
  which depends on the order in which the pipes were laid. Loads could take turns instead.
- **How good must an estimate be?** A survey's traffic ignores full pipes upstream. A rival takes a
  trench's gain in this round to hold until spring, though the rotating order changes it: one house
  next to the yard pays the digger 13 or 3. Both could be modeled, for sharper rivals.

## Rules that must always hold
1. No pipe carries more than its capacity.
2. The steam that enters a junction equals the steam that leaves it.
3. Every toll that's paid is received by that pipe's owner.
4. Rivals never bid on a trench that they can't afford or legally dig.
5. Nobody lays a pipe in frozen ground or on top of another, or goes into debt.
6. Every working pipe thaws the ground around it, for everybody.
7. Steam takes the cheapest path that's open, and no boiler sends more than it makes.

## Other rules that a player would notice
- The order of the firms rotates each round, starting with you. It settles tied bids, and says who
  sends steam first. A firm that loses its bid digs nothing that round.
- A pipe works in the round that it's laid. It can't be widened, sold or removed, and frost doesn't
  harm it.
- Steam goes one way through a pipe in a round, which is the way that the first load went.
- Houses have no loyalty: all steam is routed afresh each round, and unsold steam isn't kept. Of
  houses that cost the same to reach, a firm takes the first in reading order.
- Every town has 42 houses, with two at each of three junctions next to the yard. At the start, only
  the yard's four streets are thawed.
- Rivals use the same survey as you, and never see a bid. Ember is the more hopeful about what a
  trench opens up. Flint resents its competitors' gains, and bids higher for a contested street.
- A rival passes unless it expects some trench to bring in more than its list price.
- A survey supposes that nobody else digs. It lists only trenches that you can afford and that would
  earn something now or lead to houses, and a wide pipe only where its row would show other
  figures than the narrow one's.
- A survey looks four rounds ahead, with the steam running as it would in this round. From round 9
  on, it counts nothing that would thaw too late to be dug, so in round 12 it shows only earnings.
- A survey's traffic is a guess: half of the cold houses that lie straight on from the yard, up to
  the pipe's spare room.
- A town's number also seeds the rivals, so the same commands replay the same game.
- A mistake or a refused bid doesn't use up the round. The end of the input ends the game, and
  nothing is saved.
- Firms with equal coins at the end share the win.
