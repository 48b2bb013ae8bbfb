# Notes

## Open questions
- **Do members need BGP?** The spec describes what a BGP route server does, but names no protocol.
  This one has a line protocol of its own, so a router needs an adapter to use it.
- **Who sets a member's policy?** Here the operator does, in a file that's read at the start.
- **Is changing a route a flap?** The spec penalizes routes that "vanish and return", so only a
  withdrawal costs anything. A route whose path or tags keep changing is never suppressed.

## Rules that must always hold
1. I'm never sent a path that already contains my network.
2. I'm never sent a route that its announcer withheld from me.
3. I get the best route that I'm allowed, by my own policy. Hiding the best one from me never hides
   the second best.
4. Replaying the updates that I was sent gives exactly my table, and each of them changes it.
5. A route that was withdrawn, or whose announcer has gone, doesn't stay in my table.
6. A route that keeps flapping is kept from me, and comes back by itself once it has settled. One
   withdrawal never suppresses a route.
7. Nobody else can announce or withdraw routes in my name.
