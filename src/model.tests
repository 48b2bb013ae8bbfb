// Compares the exchange with a slow, plain model that's written from the spec and README.md. The
// two share only the text of the protocol's lines.
import json
import random
import shared_state { Tx }
import ./damping { Damping }
import ./exchange { Exchange }
import ./member { Member }
import ./protocol
import ./route { Asn }

const blocks: List<Str> = ["10.0.0.0/8", "10.1.0.0/16", "2001:db8::/32"]
const member_count = 4

// `preference` says the same in code.
const policies: List<Str> = [
  `[]`,
  `[{"through": [7], "then": "reject"}]`,
  `[{"from": [4], "then": {"prefer": 200}}, {"label": "backup", "then": {"prefer": 50}}]`,
  `[{"within": ["10.0.0.0/8"], "longer_than": 8, "origin": [1, 2], "then": "reject"}]`,
]

data Announcement { path: List<Int>, only: Int?, never_to: Int?, is_backup: Bool }

fn Announcement.public_text(self) -> Text {
  @path.map(asn => "{asn}").join(" ") + if @is_backup { " label:backup" } else { "" }
}

fn Announcement.line(self, block: Str) -> Text {
  var line = "announce {block} {@public_text()}"
  if @only is some(asn) { line.add(" only:{asn}") }
  if @never_to is some(asn) { line.add(" not:{asn}") }
  line
}

data ModelRoute {
  announcer: Int,
  block: Text,
  announcement: Announcement? = none,
  penalty: F64 = 0,
  is_suppressed: Bool = false,
}

data Model { routes: List<ModelRoute> = [] }

fn Model.route(edit self, announcer: Int, block: Str) -> edit ModelRoute {
  at = @routes.find_where(each => each.announcer == announcer and each.block == block)
  if at is none { @routes.push(ModelRoute { announcer, block }) }
  @routes[at else (@routes.size - 1)]
}

fn ModelRoute.withdraw(edit self) {
  if @announcement.take() is none { return }
  @penalty = min(@penalty.round() + 1000, 12_000)
  if @penalty > 2000 { @is_suppressed = true }
}

fn Model.pass_half_life(edit self) {
  for edit route in @routes {
    route.penalty /= 2
    if route.penalty <= 750 { route.is_suppressed = false }
    if route.penalty <= 100 { route.penalty = 0 }
  }
}

// Returns none if the member may not have the route, or doesn't want it.
fn preference(asn: Int, block: Str, announcement: Announcement) -> Int? {
  path = announcement.path
  if path.has(asn) or announcement.never_to == asn or (announcement.only else asn) != asn {
    return none
  }

  match asn {
    2 if path.has(7) => none
    3 if path[0] == 4 => 200
    3 if announcement.is_backup => 50
    4 if block == "10.1.0.0/16" and path[path.size - 1] <= 2 => none
    else => 100
  }
}

fn Model.table_of(self, asn: Int) -> Map<Text, Text> {
  var table = Map<Text, Text>()
  for block in blocks {
    usable = @routes
      .filter(route => route.block == block and not route.is_suppressed)
      .filter_map(route => route.announcement)
      .filter(each => preference(asn, block, each) is not none)
    best =
      usable.min_by(each => (-(preference(asn, block, each) else 0), each.path.size, each.path[0]))
    if best is some(found) { table[block] = found.public_text() }
  }

  table
}

// The real exchange, and the table that each connected member has made by replaying its updates.
type World {
  model: Model = Model {},
  exchange: Exchange,
  tx: Tx,
  now: MonotonicTime,
  replayed: Map<Int, Map<Text, Text>> = Map(),
}

fn member_of(asn: Int) -> Member {
  json.decode_strict<Member>(
    "\{\"asn\": {asn}, \"may_announce\": [\"0.0.0.0/0\", \"::/0\"], \"policy\": {policies[asn - 1]}}"
  )
}

fn World.send(edit self, asn: Int, line: Str) {
  match protocol.parse_command(line) {
    some(:announce(block, offer)) =>
      _ = @exchange.announce(edit @tx, member_of(asn), block, offer, @now)
    some(:withdraw(block)) => @exchange.withdraw(edit @tx, Asn(asn), block, @now)
    else => panic("the test sent a bad line")
  }
}

fn World.announce(edit self, edit rng: random.Rng, asn: Int, block: Str) {
  var path: List<Int> = [if rng.below(10) == 0 { 6 } else { asn }]
  for _ in 0..rng.below(3) { path.push(1 + rng.below(8)) }
  announcement = Announcement {
    path,
    only: if rng.below(5) == 0 { 1 + rng.below(member_count) } else { none },
    never_to: if rng.below(3) == 0 { 1 + rng.below(member_count) } else { none },
    is_backup: rng.below(3) == 0,
  }

  @send(asn, announcement.line(block))
  edit route = @model.route(asn, block)
  if path[0] == asn { route.announcement = announcement } else { route.withdraw() }
}

fn World.leave(edit self, asn: Int) {
  @exchange.leave(edit @tx, Asn(asn))
  for block in @exchange.announced_blocks(Asn(asn)) {
    @exchange.withdraw(edit @tx, Asn(asn), block, @now)
  }

  @exchange.finish_departure(edit @tx, Asn(asn), @now)
  @replayed.swap_remove(asn)
  for block in blocks { @model.route(asn, block).withdraw() }
}

// Has a member read the updates for at most `limit` blocks. Each has to change its table.
fn World.read_updates(edit self, asn: Int, limit: Size) {
  stale = @exchange.tables.stale_blocks(Asn(asn))
  for update in @exchange.take_updates(Asn(asn), stale.first_items(limit)) {
    words = protocol.update_line(update).words().map(word => copy word)
    if words[0] == "withdraw" {
      expect @replayed[asn].swap_remove(words[1]) is not none
    } else {
      route = words[2..].join(" ")
      expect @replayed[asn].put(words[1], route) != route
    }
  }

  if limit >= stale.size { expect @replayed[asn] == @model.table_of(asn) }
}

test "each member's updates add up to the model's table for it" (seed: u64) {
  var rng = random.new(seed)
  var world = World { exchange: Exchange(Damping {}), tx: Tx.for_test(), now: Clock.monotonic() }
  for _ in 0..300 {
    asn = 1 + rng.below(member_count)
    block = blocks[rng.below(blocks.size)]
    if not world.replayed.has(asn) {
      expect world.exchange.join(member_of(asn)) is :joined
      world.replayed[asn] = Map()
    }

    match rng.below(50) {
      0 => world.leave(asn)
      1 => {
        world.now += 15m
        world.exchange.review_penalties(edit world.tx, world.now)
        world.model.pass_half_life()
      }
      2..=21 => world.announce(edit rng, asn, block)
      22..=29 => {
        world.send(asn, "withdraw {block}")
        world.model.route(asn, block).withdraw()
      }
      30..=35 => world.read_updates(asn, 1)
      else => world.read_updates(asn, blocks.size)
    }
  }
}
