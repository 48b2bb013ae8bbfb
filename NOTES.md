# Notes

## Open question
- **Should the room count a fixed cost for each member?** One that's far behind takes up to about
  0.25 MB more than is counted for it. README.md's sizing covers that, by adding 2 MB for each member,
  but rule 9 doesn't. With 60 members all behind at 257 MB, the common room fills up to 6% early, and
  the parts are kept. Counting it would make rule 9 exact, and every server's room a little smaller.

## Rules that must always hold
1. I'm never sent a path that already contains my network.
2. I'm never sent a route that its announcer withheld from me, and it doesn't show in the lines
   that I'm sent, or in their order. It may show through timing, `server-full`, or a penalty that it
   earned while withheld, and in no other way. That holds when its announcer leaves or is removed too.
   Where a departure overlaps another, or other changes, how they interleave counts as timing.
3. I get the best route that I'm allowed, by my own policy. Hiding the best one from me never hides
   the second best.
4. Across any reloads, replaying the updates that I was sent gives exactly my table, by my current
   policy, and each of them changes it.
5. A route that was withdrawn, or whose announcer has gone, doesn't stay in my table. Whatever other
   members send, withdrawing, withholding, leaving and joining keep working.
6. A route that keeps vanishing and returning, by withdrawals or by tags, is kept from me, and comes
   back by itself once it has settled. One flap never suppresses a route.
7. Nobody else can announce or withdraw routes in my name.
8. A route that's newly withheld from me goes at once, whatever its penalty, however full the server
   is, and even if its announcer is behind. There's one limit: if the announcer is owed over 10,000
   replies, its later lines may wait until it reads, and the route stays until then or until its
   session ends.
9. No other member can use up my part of the room, and a route that fits there or in the common room
   is never refused as `server-full`. That holds with any damping, and whether members announce
   together or in turn. There are two limits:
   - Withdrawing or replacing scattered large routes can leave freed memory in pieces. The parts are
     then kept, and the common room fills early, even if nobody is behind.
   - Members that are behind can keep replaced routes alive. The common room then fills early too,
     and as a last resort any new or changed route is refused, even within its member's part.
10. A reload takes effect wholly or not at all. After `reloaded`, nobody has a session or a route that
    the new files forbid, and if my entry in the config, my token and my table are as they were, I
    keep my session and am sent nothing. After a failure, nothing has changed.
11. The `chosen` line of a `why` is the route that my updates so far give me for that block, even while
    routes change or a reload is under way. There's none just when I have no route. Asking changes no
    route, penalty or table.

## Other rules

### Lines
- An address with no prefix length is a block of one address. A block with bits set after its prefix,
  an unknown tag and an empty line are bad lines, which end the session.
- A route's labels are sorted and sent once each. A block is sent in its standard spelling.
- A table is listed by address, with IPv4 first, and a block before those inside it.
- An announcement or a withdrawal takes effect when it arrives, within rule 8's limit, even if its
  member is behind or has only just been welcomed. Replies come in the order of their lines.
- A member that's behind is sent only the net change to a block, so it may never hear of a route that
  came and went. Updates for different blocks come in no promised order.
- While a reload is under way, `why` judges by the asker's new policy, unless that would choose another
  route than the one that the asker still has. Then the whole reply is by its former policy.

### Sessions
- A member in the config that has no token can't sign in. A token for anyone else stops the server
  from starting, and in a tokens file it fails a reload. A token in TOKENS works again if its member
  is removed and then put back.
- A second session for a member is refused, and the first carries on. A member that reconnects waits
  up to 10 seconds for its old routes to be withdrawn, and is then told to try later.
- A connection has 10 seconds in all to say hello. A member whose socket stays full for 60 seconds is
  disconnected, with no `bye`, even if it's reading a trickle. So is one whose hold time runs out
  while its socket is full.
- Any input restarts the hold time, even part of a line, or input that the server has no room to read
  yet. Reading updates doesn't.
- After a bad line, or when a member closes its side, its session and its routes last until its
  earlier lines have been answered.
- Departing members' routes are withdrawn in turns, so a small member doesn't wait for a large one.
  It may wait while the large one's blocks are sorted, which takes about half a second for a million.

### Penalties
- A penalty belongs to one announcer's route to one block, and outlasts the session. It's rounded to
  a whole number at each flap, and forgotten once it has faded to 100.
- A route that's replaced by a refused one is penalized as if it were withdrawn. Withdrawing a route
  that was just narrowed is a second flap, and a suppressed route's flaps count too.
- A suppressed route returns up to a second after its time, or later if very many are due at once.
  Until then, `why` gives it as `damped` with `seconds:0`. Those that return in the same second go in
  address order.

### Reloads
- A SIGHUP that comes while the server is starting causes a reload once it has started.
- A reload's `refused` lines come before its `refresh`, and both come between the replies to the
  member's earlier lines and those to its later ones. `refresh` is sent just before `reloaded`, which
  also waits for the routes of any member that was already departing.
- A route outside its member's new `may_announce` is dropped with no flap, even if the same reload
  ends that member's session for its token, or the member withdraws it before the reload gets to it.
- A session that a reload ends may first be sent lines that were already on their way, and a `table`
  in progress stops with no `end`. Its member can sign in again without waiting for it to read them.
- A config is too large to reload if it can't be read beside the old one, if it leaves no room, or if
  it takes over a twentieth of the room away and what the server holds then overflows the whole new
  room. So a config may start a server and yet be too large to reload.
- A reload that swaps one member for another counts as adding one.

### Room
- While the common room is full, what a member frees is kept for it, even if that's more than a part.
  An announcement that doesn't fit in the common room comes wholly out of its member's part.
- The common room also counts as full while measured memory leaves no more than the parts free.
- If a reload leaves a member's part smaller than what it has used, it has none left, but can still
  use again what it frees.

### Pauses, with a million routes
- Each join and each `table` holds every session up for up to about a second.
- Once a third of a member's blocks have been forgotten or dropped, the rest are moved to free that
  memory. That holds every session up for about half a second.
- Finding the penalties that are due takes about 20 ms for each million routes that their announcers
  have. It's done once a minute, and in any second in which one is due.
