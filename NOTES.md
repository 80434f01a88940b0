# Notes

## Rules that must always hold
1. No pipe carries more than its capacity.
2. The steam that enters a junction equals the steam that leaves it.
3. In any weather, every toll that's paid is received by that pipe's owner.
4. Rivals never bid on a trench that they can't afford or legally dig. Nobody lays a pipe in frozen
   ground or on top of another, or goes into debt.
5. In any weather, every working pipe thaws the ground around it, for everybody.
6. Steam takes the cheapest open path at that round's prices, and no boiler sends more than it makes.
7. A pipe is lagged only by its owner, only once, for 10 coins that it has, and never in a round in
   which that firm bids.
8. The forecast always comes true, in the prices and in the thaw.
9. You lay at most one pipe a round, and pay only for the one that you lay. It's your second choice
   only when your bid has lost.
10. The survey names houses only when the trench is needed to warm them, and counts them by the rule
    in README.md. It leaves out no trench that you can afford and that opens the way to houses.
11. A town and its moves always replay the same game, even after the program has been changed. The
    town's number decides its houses, its forecast and the rivals' dice.

## Other rules that a player would notice

### The town and the moves
- The yard is in the middle of town, and three of the junctions next to it have two houses each. At
  the start, only the yard's four streets are thawed.
- A pipe can't be widened, sold or removed, and frost doesn't harm it.
- A line with a second choice is read for mistakes first. Then each choice is checked as a bid, the
  first one first, against the town and your coins as they are before the round.
- A second choice may name the bid's own street, though it can then never be dug. If your bid loses
  and a rival wins the street of your second choice, the report says who took it.
- Lagging can't be outbid, and the pipe may be idle or under frost. A refusal gives the first of
  these reasons: no pipe, another firm's, already lagged, too few coins.

### Steam
- Houses have no loyalty: all steam is routed afresh each round, and unsold steam isn't kept. Warm
  houses count toward winning only through what they pay.
- Steam goes one way through a pipe in a round, which is the way that the first load went. Earlier
  loads aren't moved to make room, even if that would cost less in all or warm another house.
- Of houses that cost the same to reach, a firm takes the first in reading order. Of paths that cost
  the same, it takes the one that's found first, which depends on the order in which the pipes were
  laid. Lagging a pipe doesn't change that order.

### The survey
- Every column supposes that nobody else digs or lags, and that this round's order holds.
- It looks at the next four rounds, and counts a street that could be dug in any of them. From round
  9 on, it counts nothing that would thaw too late to be dug, so in round 12 it shows only earnings.
- It follows the forecast in the steam as well as in the thaw, so a pipe that a snap's prices would
  leave idle thaws nothing in that snap.
- It doesn't ask whether you'd have the coins for a next pipe.
- Trenches that earn the same and name as many houses go in reading order, by each street's northern
  or western end. Of two streets from one junction, the one that runs east is first.
- Traffic is a guess: half of the cold houses that lie straight on from the yard beyond the street,
  up to the pipe's spare room, both as in this round. It counts outward from the yard whichever way
  the steam runs, and is 0 if no steam would reach the street's end that's nearer the yard. It
  ignores full pipes upstream.
- It lists each pipe that you could lag now and that would then earn you more if this round were a
  snap, with the best first. Pipes that gain the same are in the order in which they were laid.

### The rivals
- Rivals never see a bid. They work out a trench's earnings and traffic as your survey does, but
  have a rougher guess at what it opens up: the cold houses that one more pipe could reach at a
  profit, with the steam and the room that are left over.
- A rival works out a gain for each kind of weather, and adds those up by the forecast. It takes
  this round's order to hold until spring, though the rotating order changes the gain.
- Ember is the more hopeful about what a trench opens up. Flint bids higher for a contested street.
  In rating a trench or a lagging, Flint counts part of the others' gain as its own loss, and part
  of their loss as its own gain.
- A rival digs only a trench that it rates above the list price. Flint's rating counts harm to the
  others too, so it may dig one that brings it less than that.
- A rival lags only if it rates that above 10 coins, and also expects more than 10 back for itself.
  It ignores the thaw that lagging would cost. It digs or lags, whichever it rates higher, and digs
  if they're equal.
