# Reviews

## 2027-01-07, at 1c683c2

I played members against the built server over real sockets, and found three bugs. Unless a case says
otherwise, every member may announce anything, has no policy, and reads what it's sent.

### Bugs, worst first

**1. One member that announces the same routes twice can freeze the whole server until a restart.**

Input: `STET_MEMORY=64M`, and members 1 to 4, of which 1, 2 and 3 are connected. Each syncs after each
step, and member 1 after every 200 lines.
1. Member 2 announces `203.0.113.0/24 2`.
2. Member 1 announces 1,700 different /24s, each as `BLOCK 1 label:0 label:1 … label:399`. None is
   refused.
3. Member 1 sends the same 1,700 lines again.
4. Member 2 sends `withdraw 203.0.113.0/24`. Then members 1 and 2 close their connections.

Right answer: step 3 changes nothing, since "a replacement costs only what it adds", and the server
refuses routes "rather than run out of memory" (README.md). Member 3 ends with an empty table
(rule 5), and members can join. That's what happens if step 3 is left out.

What it did: step 3 took the process from 32 to 53 MB, and member 1's connection was dropped with no
`bye`. So was member 2's, at its `withdraw`. The log has panics, "the shared state can't grow". 100
seconds later **member 3 was still getting `synced`, with all 1,701 routes in its table**, though
both announcers had gone. Members 1 and 2 got `bye try-later`, member 4's connection was reset, and a
reload that removed member 1 printed `reload failed: "the work panicked"`.

Other forms, in which member 1 announces until it's first refused, and then repeats those that were kept:
- With the path `1` and then 2,000 times `3`, the same happens at 64M (2,873 routes) and at 512M
  (23,040). Member 2 then sends `announce 203.0.113.0/24 2 not:3`. It's disconnected, and **member 3
  keeps the withheld route** (rule 8). A SIGHUP prints no line at all. After nine minutes at 64M,
  it still hadn't, and upkeep was panicking once a second.
- With 100 labels such as `label:community-7`, nothing panics, but member 2 is refused new routes as
  `server-full` with its part unused, though nobody is behind (rule 9).
- With 30 labels or fewer I saw no harm, but memory still grew, as from 305 to 560 MB at 1G.

**2. A server that's sized as README.md says refuses routes when its members all announce at once,**
as they do after a restart.

Input: 20 members, all connected. Each sends 20,000 lines of `announce BLOCK ASN` for blocks of its
own, and then `sync`, at the same time as the others, and reads as fast as it can. README.md's sizing
gives 400,000 × (730 + 6 + 20 × 128) bytes, doubled, and 2 MB for each member: `STET_MEMORY=2555M`.

Right answer: no refusals. By README.md's count the routes fit in the common room, which allows for
every member to fall behind on every route. No route is replaced, so it isn't the last resort that
README.md describes. Nor does "measured memory leave no more than the parts free" (NOTES.md): the
process peaked at 813 and 858 MB, in a room of 1,788 MB whose parts are 447 MB.

What it did: it refused 26,982 routes as `server-full` in one run, and 18,453 in another. Nothing
tells their members when to try again. With 30 members of 10,000 routes at 2679M it refused 26,506,
and with 10 of 20,000 at 790M it refused some in three runs of four. It refused none when the members
took turns, or with a quarter more memory, or with 50 members of 2,000 routes.

**3. The server sends lines of over 4096 bytes.** This is minor, unless a client trusts the limit, in
which case any other member can break its session.

Input: member 1 sends `announce 1.2.3.4 1 3 3 3 …`, padded to 4096 bytes. Member 2 asks `why 1.2.3.4`.

Right answer: "A line has at most 4096 bytes", says README.md of the protocol. Or else it should say
that this is only for what members send, and give the server's own limit.

What it did: member 2 got an update of 4,099 bytes, and a `chosen` line of 4,118.

### Known gaps, for the owner to decide

README.md gives each of these. I tried them, and they could hurt a member.
- **A route can vanish and return for ever with no penalty, by its path.** Member 1 switched a block
  between `1` and `1 2` 100 times. Member 2 got 100 updates, and nothing was suppressed. SPEC.md says
  that routes that repeatedly vanish and return collect a penalty.
- **One slow member lets another use up everyone's part.** At 64M, member 1 announced the 1,700 routes
  of bug 1, member 3 stopped reading, and member 1 changed their paths. Member 2's first route was
  then refused as `server-full`.
- **A config with `reuse_at` near `suppress_above` is accepted, and then parts aren't safe.** At 70M
  with `reuse_at` 1900, three members filled the room and flapped their routes by tags. The fourth was
  refused 1,922 of 2,300 routes. With the default damping it was refused none.

### What I tried, and found nothing wrong with
- 15,000 random announcements, withdrawals and reloads, with tags, policies, extreme preferences and
  suppression. After each, every member's updates, `table` and `why` matched a model in Python.
- Odd spellings of blocks, IPv4-mapped blocks, a line that paused for 130 seconds, and the time at
  which a suppressed route returns.
- Reloads of 35 odd configs and tokens files: misspelled or repeated keys, empty, cut short, missing,
  and a token given twice. Policy reloads and departures on a full server.
- A million routes, with a join, `table`, `why`, a reload, a reconnection, and one member that keeps
  asking for `table`. Filling and emptying the room ten times.
- Wrong tokens, a second session, and a member that closes or half closes while another's routes churn.

## 2027-01-07, second review, at c93b9ea

I looked where the first review didn't, again on the built server, and found two more bugs. The code
hasn't changed since that review. The members are as above, `hold_seconds` is 600, and there's no
memory limit unless one is given.

### Bugs, worst first

**1. When many members connect and announce the same blocks, as after a restart, the server takes
minutes, and a member can keep a withheld route for all that time.**

Input: members 1 to 302.
1. Member 302 connects, and announces `203.0.113.0/24 302`.
2. Members 1 to 301 connect. Member 301 reads that route, and from then on only reads.
3. Straight away, members 1 to 300 each send `announce BLOCK ASN 65000` for the same 300 /24s, and
   then `sync`. They send at the same time, and read as fast as they can.
4. Five seconds later, member 302 sends `announce 203.0.113.0/24 302 not:301`.

Right answer: member 301 is sent `withdraw 203.0.113.0/24` at once (rule 8), and announcements take
effect when they arrive (NOTES.md). If everyone waits for 15 seconds before step 3, the withdrawal
takes at most 0.2 seconds, and the last `synced` comes after 31 to 56 seconds.

What it did: **the last `synced` took 240 to 264 seconds**, in five runs. In half of the runs with
200 or 300 announcers, member 301 also got its withdrawal only when all that was over: **after 248
seconds** with 300, and after 62 to 69 with 200. In the rest it came at once. In some runs, including
the one of 248 seconds, each announcer also added one block of its own.

| Announcers | Shared blocks | Last `synced` | The same, after the wait | Longest wait for the withdrawal |
|-|-|-|-|-|
| 200 | 300 | 67 to 80 s | 12 s | 69 s |
| 100 | 2,000 | 68 s | 21 s | 61 s |
| 50 | 20,000 | 91 s | 49 s | 3 s |

Policies make it worse. With 100 announcers of 1,000 blocks, it took 31 seconds with no policy, 79 with
ten `through` rules each, and over five minutes with fifty.

The server library may hold off new callers. I count this all the same, since these members had been
welcomed and sent routes, and nothing told them or the operator that their tables were out of date.

**2. When an announcer leaves, the routes that it withheld from a member show in that member's lines,**
well enough to count them.

Input: member 1 announces `192.0.2.0/24 1`, then 5,000 other blocks with `not:2`, and then
`198.51.100.0/24 1`. Members 1 and 2 sync, and member 1 closes its connection.

Right answer: member 2 gets what it gets without the 5,000, which is `withdraw 192.0.2.0/24` and then
`withdraw 198.51.100.0/24`. A withheld route "doesn't show in the lines that I'm sent, or in their
order" (rule 2).

What it did: it sent the two in the opposite order. Each order was the same in five runs of five.

Other forms:
- **The order gives the number.** Member 1 announces blocks in address order: 5,000 that member 2 may
  hear of, each followed by K with `not:2`. It then leaves. Member 2's withdrawals come in ascending
  runs, whose lengths had a greatest common divisor of exactly 500 / (K + 1), for K of 0, 1, 4, 9 and
  19. So member 2 can work out how many routes were kept from it, without using a clock.
- **The lines differ too.** Member 1 announces `192.0.2.0/24 1`, and member 2 `192.0.2.0/24 2 9`. A
  reload removes both, and member 3 gets just `withdraw 192.0.2.0/24`. If member 2 had gone on to announce
  5,000 blocks with `not:3`, member 3 first gets `announce 192.0.2.0/24 2 9`. That's three runs each.

README.md's proof of this is about one change at a time, and it doesn't say that it leaves out how a
departure's changes are grouped.

### Known gaps, for the owner to decide

NOTES.md gives the first two.
- **A member that's owed over 10,000 replies can't withhold a route.** Member 2 had 400,000 updates
  unread, and sent 25,000 lines that were refused, and then a `not:3`. Member 3 kept that route for 59
  seconds, until member 2 was disconnected.
- **A member with no routes can be refused as `too-many-blocks`.** With `max_blocks` 100, member 1
  announced and withdrew 100 blocks, and its next block was refused. By the default damping that lasts
  about 50 minutes, and nothing says when to try again. A member that renumbers would meet this.
- **`sha256:HEX` in TOKENS is taken as the token itself,** with no warning. The real token then gets
  `bye bad-token`, and the hash signs in. README.md offers hashes only for the tokens file.

### What I tried, and found nothing wrong with
- Reloading files that were replaced by a rename, or reached through a link or a linked folder that was
  switched. Sixty reloads of a 100,000-block policy for a member that wasn't reading, at 128M.
- 19 odd tokens files and TOKENS values, 26 odd policy rules, and 19 odd announcements.
- A member that floods the server with lines while its own socket is full.
- Filling the room at 64M with repeated labels and tags, long paths and long labels. Twelve members
  filling and leaving it in turn. A full server whose members all stall in `table`, through
  withdrawals and a reload.
- 500,000 IPv6 blocks in each of three patterns. Thirty members joining a million routes at once, and
  then a shutdown.
