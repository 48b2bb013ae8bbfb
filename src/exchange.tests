import ./damping { Damping }
import ./explanation { Standing }
import ./member { Member }
import ./policy { Rule }
import ./samples { offer }
import ./sets { BlockSet }

const first = "10.1.0.0/16"
const second = "10.2.0.0/16"

// An exchange in which member 1 announces, with a quota of one block, and member 9 listens.
type Bench { exchange: Exchange, tx: Tx, now: MonotonicTime }

fn ten_members() -> List<Member> {
  List.filled_by(10, at => Member { ..samples.member(Asn(at + 1)).value, max_blocks: 1 })
}

fn Bench.new(room_size: Size = 1 << 30) -> Bench {
  var exchange = Exchange(samples.roster(ten_members()), room_size)
  for asn in [1, 9] { expect exchange.join(Asn(asn), "token") is :joined(_) }
  Bench { exchange, tx: Tx.for_test(), now: Clock.monotonic() }
}

fn Bench.announce(
  edit self,
  block: Str,
  path: List<Asn> = [1],
  only: List<Asn> = [],
  never_to: List<Asn> = [],
  memory: Memory = :ample,
) -> Outcome {
  @exchange.note_memory(memory)
  @exchange.announce(edit @tx, 1, samples.block(block), offer(path, only, never_to), @now)
}

fn Bench.withdraw(edit self, block: Str) {
  @exchange.withdraw(edit @tx, 1, samples.block(block), @now)
}

fn Bench.wait(edit self, time: Duration) {
  @now += time
  for (asn, block) in @exchange.due_reviews(@now) { @exchange.review(edit @tx, asn, block, @now) }
  @exchange.schedule_reviews(@now)
}

fn Bench.catch_up(edit self) {
  for asn in @exchange.tables.connected_members() {
    _ = @exchange.take_updates(asn, @exchange.tables.stale_blocks(asn))
  }
}

// Whether member 9 has a route to the block, once it has taken its updates.
fn Bench.is_heard(edit self, block: Str) -> Bool {
  _ = @exchange.take_updates(9, [samples.block(block)])
  @exchange.tables.route_of(9, samples.block(block)) is not none
}

test "a member at its quota may replace a route, but not add one" {
  var bench = Bench()
  expect bench.announce(first) is :accepted and bench.announce(first, [1, 5]) is :accepted
  expect bench.announce(second) == :refused(:too_many_blocks)
  expect bench.is_heard(first) and not bench.is_heard(second)
}

test "a withdrawn block counts toward the quota until its penalty is forgotten" {
  var bench = Bench()
  expect bench.announce(first) is :accepted
  bench.withdraw(first)
  bench.wait(49m)
  expect bench.announce(second) == :refused(:too_many_blocks)
  bench.wait(1m)
  expect bench.announce(second) is :accepted
}

test "memory is reserved for a block until its penalty is forgotten" {
  var bench = Bench()
  expect bench.announce(first) is :accepted and bench.announce(first, [1, 5]) is :accepted
  bench.withdraw(first)
  bench.catch_up()
  expect bench.exchange.reserve() == 10 * bytes_per_stale_block
  bench.wait(50m)
  expect bench.exchange.reserve() == 0
}

test "memory that a feed already has isn't reserved again, even once its block is forgotten" {
  var bench = Bench()
  expect bench.announce(first) is :accepted
  expect bench.exchange.reserve() == 8 * 128 + 2 * 64
  bench.withdraw(first)
  bench.wait(50m)
  expect bench.announce(second, only: [70]) is :accepted
  expect bench.exchange.reserve() == 10 * 128 + 2 * 64
  bench.catch_up()
  expect bench.exchange.reserve() == 10 * 128
}

test "a server that's out of memory takes no new or changed route" {
  var bench = Bench()
  expect bench.announce(first, memory: :exhausted) == :refused(:server_full)
  expect bench.announce(first) is :accepted
  expect bench.announce(first, memory: :exhausted) is :accepted and bench.is_heard(first)
  expect bench.announce(first, [1, 5], memory: :exhausted) == :refused(:server_full)
  expect not bench.is_heard(first)
}

test "a server that's low on memory takes just the routes that fit in their members' parts" {
  (room_size, outcome) = each((80_640, Outcome.accepted), (80_600, Outcome.refused(:server_full)))
  var bench = Bench(Size(room_size))  // The route takes 2016 bytes, and a part is a fortieth.
  expect bench.announce(first, memory: :low) == outcome
  expect bench.announce(first) is :accepted
}

test "a route that's newly withheld goes at once, even if its tag doesn't fit" {
  var bench = Bench(room_size: 2688)  // The route fills the common room, and a part is 67.
  expect bench.announce(first) is :accepted
  expect bench.announce(first, never_to: List.filled(11, Asn(70))) is :accepted
    and bench.is_heard(first)
  (tag_count, outcome) = each((11, Outcome.accepted), (12, Outcome.refused(:server_full)))
  expect bench.announce(first, never_to: List.filled(tag_count, Asn(9))) == outcome
  expect not bench.is_heard(first)
}

test "changing a path, or withdrawing a route that's gone, costs nothing" {
  var bench = Bench()
  for hop in 2..8 { expect bench.announce(first, [1, Asn(hop)]) is :accepted }
  for _ in 0..8 { bench.withdraw(first) }
  expect bench.announce(first) is :accepted
}

test "a further narrowing is free only while the first one's penalty lasts" {
  (pause, points) = each((49m, 1104), (50m, 2000))
  var bench = Bench()
  expect bench.announce(first) is :accepted and bench.announce(first, never_to: [2]) is :accepted
  bench.now += pause  // Upkeep may be late, so there's no review.
  expect bench.announce(first, never_to: [2, 3]) is :accepted
  bench.withdraw(first)
  expect bench.exchange.entry(1, samples.block(first)).penalty?.points == points
}

test "a route that's withdrawn while it's suppressed doesn't come back" {
  var bench = Bench()
  for _ in 0..5 {
    _ = bench.announce(first)
    bench.withdraw(first)
  }

  bench.wait(1h)
  expect not bench.is_heard(first)
  expect bench.announce(first) is :accepted and bench.is_heard(first)
}

test "a member can't join again until its departure has taken its routes, suppressed or not" {
  var bench = Bench()
  for _ in 0..each(0, 3) {
    _ = bench.announce(first)
    bench.withdraw(first)
  }

  _ = bench.announce(first)
  bench.exchange.leave(edit bench.tx, 1)
  expect bench.exchange.join(1, "token") is :still_departing
  bench.exchange.finish_departure(edit bench.tx, 1, bench.now)
  expect bench.exchange.join(1, "token") is :joined(_)
  expect not bench.is_heard(first)
  bench.wait(2h)
  expect not bench.is_heard(first)
}

table Network | asn: Asn {
  announcer   | 1
  listener    | 9
  stranger    | 70
}

type Networks = List<Network> where it.size <= 2
type Move = plain | tagged(Networks, Networks) | refused | withdrawal | reconnection

fn Bench.make(edit self, move: Move) {
  match move {
    :plain => _ = @announce(first)
    :tagged(only, never_to) =>
      _ = @announce(first, [1], only.map(each => each.asn), never_to.map(each => each.asn))
    :refused => _ = @announce(first, [2])
    :withdrawal => @withdraw(first)
    :reconnection => {
      @exchange.leave(edit @tx, 1)
      @exchange.finish_departure(edit @tx, 1, @now)
      expect @exchange.join(1, "token") is :joined(_)
    }
  }
}

test "however a route vanishes, after the third time it stays away until it has settled" (
  moves: List<Move>,
) {
  var bench = Bench(), losses = 0
  for move in moves.repeat(4) {
    was_heard = bench.is_heard(first)
    bench.make(move)
    if was_heard and not bench.is_heard(first) { losses += 1 }
    expect losses < 3 or not bench.is_heard(first)
  }

  bench.make(:plain)
  bench.wait(1h)
  expect bench.is_heard(first)
}

// Switches to these members, and returns the objection, if any.
fn Bench.switch_to(
  edit self,
  take members: List<Member>,
  room_size: Size? = none,
  revoked: [Asn] = [],
  damping: Damping = Damping {},
) -> Objection? {
  size = room_size else @exchange.room.size
  @exchange.switch_to(edit @tx, samples.roster(members, damping), size, revoked)
}

test "a reload may not change the damping" {
  var bench = Bench()
  expect bench.switch_to([], damping: Damping { half_life_seconds: 60 }) == :damping_changed
  expect bench.exchange.tables.has_feed(1)
}

test "a full server takes no new member, even in place of another" {
  var bench = Bench(room_size: 2688)  // The route fills the common room.
  expect bench.announce(first) is :accepted
  newcomer = samples.member(11).value
  expect bench.switch_to(ten_members() + [newcomer]) == :no_room_to_add
  expect bench.announce(first, [1, 5]) is :accepted
  expect bench.switch_to(ten_members()[..9] + [newcomer]) == :no_room_to_add
  expect bench.announce(first) is :accepted
  expect bench.switch_to(ten_members()[..9] + [newcomer]) is none
}

test "a config is too large if it leaves no room, or takes much of what routes are using" {
  var bench = Bench(room_size: 2688)
  expect bench.switch_to(ten_members(), room_size: 0) == :config_too_large
  expect bench.announce(first) is :accepted
  expect bench.switch_to(ten_members(), room_size: 2015) == :config_too_large
  for room_size in [2016, 1950] {
    expect bench.switch_to(ten_members(), Size(room_size)) is none and bench.is_heard(first)
    bench.exchange.finish_reload(edit bench.tx)
  }
}

test "a connection that a reload has dismissed doesn't end its member's next session" {
  var bench = Bench()
  :joined(ticket) = bench.exchange.join(2, "old") else panic("it's the first session")
  expect bench.switch_to(ten_members(), revoked: [2]) is none
  bench.exchange.finish_departure(edit bench.tx, 2, bench.now)
  :joined(next) = bench.exchange.join(2, "new") else panic("its departure is over")
  expect bench.exchange.seats.check(ticket) fails :bad_token
  bench.exchange.end_session(edit bench.tx, ticket)
  expect bench.exchange.seats.is_current(next) and bench.exchange.tables.has_feed(2)
}

// The ten members, with these ones allowed to announce nothing.
fn silencing(silenced: [Asn]) -> List<Member> {
  ten_members().map(member => {
    if silenced.has(member.asn) { Member { ..member, may_announce: BlockSet([]) } } else { member }
  })
}

test "a forbidden route is no flap, even if it goes before the reload gets to it" {
  var bench = Bench()
  expect bench.announce(first) is :accepted
  expect bench.switch_to(silencing([1])) is none
  bench.make(each(Move.plain, Move.refused, Move.withdrawal, Move.reconnection))
  expect bench.exchange.entry(1, samples.block(first)).is_empty()
}

// What member 9 is told of a block, which has no update waiting.
fn Bench.standings(edit self, block: Str) -> List<Standing> {
  answer = @exchange.answer_why(9, samples.block(block), @now)
  expect answer.update is none
  answer.findings.map(finding => finding.standing)
}

// Starts a reload that gives member 9 a policy that rejects every route.
fn Bench.start_rejecting(edit self) {
  members = ten_members().map(member => {
    if member.asn == 9 { Member { ..member, policy: [Rule { then: :reject }] } } else { member }
  })

  expect @switch_to(members) is none
}

test "asking why doesn't apply a new policy to the member's table ahead of the reload" {
  var bench = Bench()
  expect bench.announce(first) is :accepted and bench.is_heard(first)
  bench.start_rejecting()
  expect bench.standings(first) == [:eligible(100)]
  bench.exchange.finish_rescan(edit bench.tx, 9)
  expect not bench.is_heard(first) and bench.standings(first) == [:rejected]
}

test "a withheld route doesn't show in which policy explains a block during a reload" {
  var bench = Bench()
  for _ in 0..3 {
    _ = bench.announce(first)
    bench.withdraw(first)
  }

  expect bench.announce(first) is :suppressed(_) and not bench.is_heard(first)
  if each(false, true) {
    _ = bench.exchange.join(2, "token")
    secret = offer([2], never_to: [9])
    _ = bench.exchange.announce(edit bench.tx, 2, samples.block(first), secret, bench.now)
  }

  bench.start_rejecting()
  bench.exchange.rejudge(edit bench.tx, 9, bench.exchange.tables.blocks_of(9))
  expect bench.standings(first) == [:rejected]
}
