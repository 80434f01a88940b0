# Notes

## Open questions about the spec
SPEC.md is a brief, so these were decided here.
- **Who wins?** The firm with the most coins when winter ends. Warm houses count only through what
  they pay.
- **What is a bid?** A sealed offer for one street, one per firm per round. The highest offer for a
  street wins it, and the losers pay nothing.
- **Must a trench touch the digger's own pipes?** No. Thawed ground is open to everybody, which is
  what makes leaking heat a risk.
- **Cheapest for whom?** The firms take turns to send one load, each by its own cheapest open path.
  Earlier loads aren't moved to make room, so the round's total cost may not be the least possible.

## Rules that must always hold
1. No pipe carries more than its capacity.
2. The steam that enters a junction equals the steam that leaves it.
3. Every toll that's paid is received by that pipe's owner.
4. Rivals never bid on a trench that they can't afford or legally dig.
5. Nobody lays a pipe in frozen ground or on top of another, or goes into debt.
6. Every working pipe thaws the ground around it, for everybody.
7. Steam takes the cheapest path that's open, and no boiler sends more than it makes.
