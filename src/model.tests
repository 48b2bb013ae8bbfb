// Compares the exchange with a slow, plain model that's written from the spec and README.md. The
// two share only the damping settings and the text of the protocol's lines.
import json
import random
import shared_state { Tx }
import ./damping { Damping }
import ./exchange { Exchange }
import ./member { Member }
import ./protocol
import ./route { Asn }
import ./samples
import ./seats { Ticket }
import ./setup { Roster }
import ./tables { Update }

const blocks: List<Str> = ["10.0.0.0/8", "10.1.0.0/16", "11.0.0.0/8", "2001:db8::/32"]
const max_members = 4
const tagged_count = max_members + 1  // Tags name the members, and one other network.

// `ruling` says the same in code.
const policies: List<Str> = [
  `[]`,
  `[{"through": [7], "then": "reject"}]`,
  `[{"from": [4], "then": {"prefer": 200}}, {"label": "backup", "then": {"prefer": 50}}]`,
  `[{"within": ["10.0.0.0/8"], "longer_than": 8, "origin": [1, 2], "then": "reject"}]`,
]

// `Terms.allows` and `Terms.quota` say the same in code.
const limits: List<Str> = [
  `"may_announce": ["0.0.0.0/0", "::/0"]`,
  `"may_announce": ["0.0.0.0/0", "::/0"], "max_blocks": 2`,
  `"may_announce": ["10.0.0.0/15", "2001:db8::/32"]`,
  `"may_announce": ["10.0.0.0/8", "2001:db8::/33"], "max_blocks": 1`,
]

// A member's entry in the config, as places in those two lists.
data Terms { policy: Int, limit: Int }

fn Terms.allows(self, block: Str) -> Bool {
  match @limit {
    2 => block == "10.1.0.0/16" or block == "2001:db8::/32"
    3 => block.starts_with("10.")
    else => true
  }
}

fn Terms.quota(self) -> Int {
  match @limit {
    1 => 2
    3 => 1
    else => 1_000_000
  }
}

// The defaults, and settings under which the second flap suppresses a route.
const dampings: List<Damping> = [
  Damping {},
  Damping { half_life_seconds: 70, suppress_above: 1000, reuse_at: 400, max_penalty: 2500 },
]

data Announcement { path: List<Int>, only: List<Int>, never_to: List<Int>, is_backup: Bool }

fn Announcement.lets_in(self, asn: Int) -> Bool {
  not @never_to.has(asn) and (@only.is_empty() or @only.has(asn))
}

fn Announcement.public_text(self) -> Text {
  @path.map(asn => "{asn}").join(" ") + if @is_backup { " label:backup" } else { "" }
}

fn Announcement.line(self, block: Str) -> Text {
  var line = "announce {block} {@public_text()}"
  for asn in @only { line.add(" only:{asn}") }
  for asn in @never_to { line.add(" not:{asn}") }
  line
}

data ModelRoute {
  announcer: Int,
  block: Text,
  announcement: Announcement? = none,
  penalty: F64 = 0,  // as of `charged_at`
  charged_at: Int = 0,
  was_charged_for_narrowing: Bool = false,
  has_widened_since: Bool = false,
  is_suppressed: Bool = false,
}

fn ModelRoute.counts_toward_quota(self) -> Bool { @announcement is not none or @penalty > 0 }

fn Announcement.size(self, member_count: Int) -> Int {
  networks = @path + @only + @never_to
  730
    + 128 * member_count
    + 6 * networks.size
    + if @is_backup { 48 + "backup".size * 3 / 2 } else { 0 }
}

fn ModelRoute.size(self, member_count: Int) -> Int {
  @announcement?.size(member_count) else if @penalty > 0 { 480 + 128 * member_count } else { 0 }
}

// Its times are in seconds.
data Model {
  damping: Damping,
  members: Map<Int, Terms>,
  room_size: Int,
  now: Int = 0,
  routes: List<ModelRoute> = [],
  common_routes: List<ModelRoute> = [],   // the routes when they last all fitted in the common room
  used_at_reload: Map<Int, Int> = Map(),  // of each part, if there's been a reload since then
}

fn Model.size_held_by(self, routes: [ModelRoute], asn: Int) -> Int {
  routes.sum(route => if route.announcer == asn { route.size(@members.size) } else { 0 })
}

fn Model.common_room_left(self) -> Int {
  @room_size / 4 * 3 - @routes.sum(route => route.size(@members.size))
}

fn Model.part_used(self, asn: Int) -> Int {
  @size_held_by(@routes, asn) - @size_held_by(@common_routes, asn)
}

fn Model.renew_parts_if_all_fits(edit self) {
  if @common_room_left() < 0 { return }
  @common_routes = @routes
  @used_at_reload = Map()
}

fn Model.has_room(self, asn: Int, growth: Int) -> Bool {
  part = max(@room_size / 4 / @members.size, @used_at_reload.get(asn) else 0)
  growth <= @common_room_left() or @part_used(asn) + growth <= part
}

fn Model.route(edit self, announcer: Int, block: Str) -> edit ModelRoute {
  at = @routes.find_where(each => each.announcer == announcer and each.block == block)
  if at is none { @routes.push(ModelRoute { announcer, block }) }
  @routes[at else (@routes.size - 1)]
}

fn ModelRoute.penalty_at(self, time: Int, damping: Damping) -> F64 {
  @penalty * F64(0.5).pow(F64(time - @charged_at) / F64(damping.half_life_seconds))
}

fn ModelRoute.settle(edit self, now: Int, damping: Damping) {
  left = @penalty_at(now, damping)
  if left <= F64(damping.reuse_at) { @is_suppressed = false }
  if left <= 100 { @penalty = 0 }
}

fn ModelRoute.charge(edit self, now: Int, damping: Damping, is_for_narrowing: Bool) {
  @penalty = min(@penalty_at(now, damping).round() + 1000, F64(damping.max_penalty))
  @charged_at = now
  @was_charged_for_narrowing = is_for_narrowing
  @has_widened_since = false
  if @penalty > F64(damping.suppress_above) { @is_suppressed = true }
}

// One network that no tag names stands for all the rest.
fn ModelRoute.retag(edit self, later: Announcement, now: Int, damping: Damping) {
  earlier = @announcement else return
  networks = List.filled_by(tagged_count + 1, i => i + 1).filter(asn => asn != @announcer)
  narrows = networks.any(asn => earlier.lets_in(asn) and not later.lets_in(asn))
  widens = networks.any(asn => later.lets_in(asn) and not earlier.lets_in(asn))
  is_free = not widens and @penalty > 0 and @was_charged_for_narrowing and not @has_widened_since
  if widens { @has_widened_since = true }
  if narrows and not is_free { @charge(now, damping, is_for_narrowing: true) }
}

fn Model.withdraw(edit self, asn: Int, block: Str) {
  (now, damping) = (@now, @damping)
  edit route = @route(asn, block)
  if route.announcement.take() is none { return }
  route.settle(now, damping)
  route.charge(now, damping, is_for_narrowing: false)
}

fn Model.refusal(self, asn: Int, block: Str, announcement: Announcement, has_memory: Bool) -> Str? {
  terms = @members[asn]
  held = @routes.filter(route => route.announcer == asn and route.counts_toward_quota())
  earlier = held.first_where(route => route.block == block)
  if announcement.path[0] != asn { return "wrong-first-network" }
  if not terms.allows(block) { return "block-not-allowed" }
  if earlier is none and held.size >= terms.quota() { return "too-many-blocks" }
  growth = announcement.size(@members.size) - (earlier?.size(@members.size) else 0)
  if not @has_room(asn, growth) { return "server-full" }
  if not has_memory and earlier?.announcement != announcement { return "server-full" }
  none
}

// Returns the reply.
fn Model.announce(
  edit self,
  asn: Int,
  block: Str,
  announcement: Announcement,
  has_memory: Bool,
) -> Text {
  if @refusal(asn, block, announcement, has_memory) is some(reason) {
    reply = "refused {block} {reason}\n"
    @withdraw(asn, block)
    return reply
  }

  (now, damping) = (@now, @damping)
  edit route = @route(asn, block)
  route.settle(now, damping)
  route.retag(announcement, now, damping)
  route.announcement = announcement
  if not route.is_suppressed { return "" }
  "suppressed {block} {route.seconds_until_reuse(now, damping)}\n"
}

fn ModelRoute.seconds_until_reuse(self, now: Int, damping: Damping) -> Int {
  var wait = 0
  while @penalty_at(now + wait, damping) > F64(damping.reuse_at) { wait += 1 }
  wait
}

// Returns the preference, or none for a rejection, and the place of the deciding rule.
fn ruling(policy: Int, block: Str, announcement: Announcement) -> (Int?, Str) {
  path = announcement.path
  match policy {
    1 if path.has(7) => (none, "1")
    2 if path[0] == 4 => (200, "1")
    2 if announcement.is_backup => (50, "2")
    3 if block == "10.1.0.0/16" and path[path.size - 1] <= 2 => (none, "1")
    else => (100, "none")
  }
}

// Returns none if the member may not have the route, or doesn't want it.
fn Model.preference(self, asn: Int, block: Str, announcement: Announcement) -> Int? {
  if announcement.path.has(asn) or not announcement.lets_in(asn) { return none }
  ruling(@members[asn].policy, block, announcement).0
}

// The lines that answer a member's `why`, by one of the policies.
fn Model.why(self, asn: Int, policy: Int, block: Str) -> List<Text> {
  var contenders = List<(Int, Int, Text)>(), rejected = List<Text>(), damped = List<Text>()
  for route in @routes.filter(each => each.block == block).sorted_by(each => each.announcer) {
    announcement = route.announcement else continue
    if announcement.path.has(asn) or not announcement.lets_in(asn) { continue }
    text = "{block} {announcement.public_text()}"
    match ruling(policy, block, announcement) {
      (none, rule) => rejected.push("rejected {text} rule:{rule}\n")
      (some(_), _) if route.is_suppressed =>
        damped.push("damped {text} seconds:{route.seconds_until_reuse(@now, @damping)}\n")
      (some(preference), rule) => contenders.push(
        (-preference, announcement.path.size, "{text} prefer:{preference} rule:{rule}\n")
      )
    }
  }

  var lines = List<Text>()
  for (_, _, text) in contenders.sorted_by(each => (each.0, each.1)) {
    lines.push(if lines.is_empty() { "chosen {text}" } else { "beaten {text}" })
  }

  lines + rejected + damped
}

fn Model.table_of(self, asn: Int) -> Map<Text, Text> {
  var table = Map<Text, Text>()
  for block in blocks {
    usable = @routes
      .filter(route => route.block == block and not route.is_suppressed)
      .filter_map(route => route.announcement)
      .filter(each => @preference(asn, block, each) is not none)
    best =
      usable.min_by(each => (-(@preference(asn, block, each) else 0), each.path.size, each.path[0]))
    if best is some(found) { table[block] = found.public_text() }
  }

  table
}

// Returns the lines that each member would be sent about its own routes, or none if it fails.
fn Model.reload(edit self, members: Map<Int, Terms>, room_size: Int) -> Map<Int, List<Text>>? {
  var next = Model { ..self, members, room_size }
  if members.any((asn, _) => not @members.has(asn)) and next.common_room_left() < 0 { return none }

  var notices = Map<Int, List<Text>>()
  for asn, terms in members {
    next.used_at_reload[asn] = next.part_used(asn)
    edit lines = notices.get_or_insert(asn, [])
    for block in blocks {
      if not terms.allows(block) and next.route(asn, block).announcement.take() is not none {
        lines.push("refused {block} block-not-allowed\n")
      }
    }

    earlier = @members.get(asn) else continue
    if terms.quota() > earlier.quota()
        or (terms.limit < 2 and earlier.limit >= 2)
        or blocks.any(block => terms.allows(block) and not earlier.allows(block)) {
      lines.push("refresh\n")
    }
  }

  self = next
  notices
}

// The real exchange, and the table that each connected member has made by replaying its updates.
type World {
  model: Model,
  exchange: Exchange,
  tx: Tx,
  now: MonotonicTime,
  replayed: Map<Int, Map<Text, Text>> = Map(),
  tickets: Map<Int, Ticket> = Map(),
  departing: Set<Int> = Set(),
  // former policies, until the new ones have been applied in full
  unscanned: Map<Int, Int> = Map(),
}

fn roster_of(members: Map<Int, Terms>, damping: Damping) -> Frozen<Roster> {
  listed = members.map(
    (asn, terms) => json.decode_strict<Member>(
      "\{\"asn\": {asn}, {limits[terms.limit]}, \"policy\": {policies[terms.policy]}}"
    )
  )

  samples.roster(listed, damping)
}

// Returns the reply.
fn World.send(edit self, asn: Int, line: Str, has_memory: Bool = true) -> Text {
  match protocol.parse_command(line) {
    some(:announce(block, offer)) => {
      if not has_memory { @exchange.note_memory(:exhausted) }
      outcome = @exchange.announce(edit @tx, Asn(asn), block, offer, @now)
      if not has_memory { @exchange.note_memory(:ample) }
      protocol.outcome_line(block, outcome)
    }
    some(:withdraw(block)) => {
      @exchange.withdraw(edit @tx, Asn(asn), block, @now)
      ""
    }
    else => panic("the test sent a bad line")
  }
}

// Usually none, and otherwise up to three, which may repeat.
fn some_networks(edit rng: random.Rng, one_in: Int) -> List<Int> {
  count = if rng.below(one_in) == 0 { 1 + rng.below(3) } else { 0 }
  List.filled_by(count, _ => 1 + rng.below(tagged_count))
}

fn World.announce(edit self, edit rng: random.Rng, asn: Int, block: Str) {
  var path: List<Int> = [if rng.below(10) == 0 { 6 } else { asn }]
  for _ in 0..rng.below(3) { path.push(1 + rng.below(8)) }
  announcement = Announcement {
    path,
    only: some_networks(edit rng, one_in: 5),
    never_to: some_networks(edit rng, one_in: 3),
    is_backup: rng.below(3) == 0,
  }

  has_memory = rng.below(15) > 0
  expect @send(asn, announcement.line(block), has_memory)
    == @model.announce(asn, block, announcement, has_memory)
}

fn World.withdraw(edit self, asn: Int, block: Str) {
  expect @send(asn, "withdraw {block}") == ""
  @model.withdraw(asn, block)
}

fn World.leave(edit self, asn: Int) {
  @exchange.end_session(edit @tx, @tickets[asn])
  @replayed.swap_remove(asn)
  @unscanned.swap_remove(asn)
  @departing.add(asn)
}

// Does one step of upkeep's work for a departing member, while the others carry on.
fn World.clear_away(edit self, edit rng: random.Rng, asn: Int) {
  expect not @model.members.has(asn) or @exchange.join(Asn(asn), "token") is :still_departing
  if rng.below(2) == 0 and @exchange.announced_blocks(Asn(asn)).first() is some(block) {
    return @withdraw(asn, "{block}")
  }

  @exchange.finish_departure(edit @tx, Asn(asn), @now)
  @departing.swap_remove(asn)
  for block in blocks { @model.withdraw(asn, block) }
}

// Reloads with some entries changed, removed or added, and some tokens revoked. The rescans and the
// departures are left to be done among the members' other steps.
fn World.reload(edit self, edit rng: random.Rng, room_size: Int) {
  var members = Map<Int, Terms>(), revoked = List<Asn>()
  for asn in 1..=max_members {
    drawn = Terms { policy: rng.below(policies.size), limit: rng.below(limits.size) }
    if rng.below(12) == 0 { continue }
    members[asn] = if rng.below(2) == 0 { drawn } else { @model.members.get(asn) else drawn }
    if rng.below(12) == 0 { revoked.push(Asn(asn)) }
  }

  objection =
    @exchange.switch_to(edit @tx, roster_of(members, @model.damping), Size(room_size), revoked)
  earlier = copy @model.members
  notices = @model.reload(members, room_size) else {
    expect objection == :no_room_to_add
    return
  }

  aftermath = @exchange.aftermath else panic("the reload has begun")
  for asn in @replayed.keys() {
    if members.has(asn) and not revoked.has(Asn(asn)) {
      if members[asn].policy != earlier[asn].policy { @unscanned[asn] = earlier[asn].policy }
      continue
    }

    expect not @exchange.seats.is_current(@tickets[asn])
    @leave(asn)
  }

  for asn in aftermath.restricted + aftermath.departing {
    @exchange.drop_forbidden(edit @tx, asn, @exchange.announced_blocks(asn), @now)
  }

  @exchange.finish_reload(edit @tx)
  for asn in @replayed.keys() {
    lines = @exchange.take_notices(Asn(asn)).map(notice => protocol.notice_line(notice))
    expect lines.sorted() == notices[asn].sorted()
  }
}

// Does one step of applying a member's new policy.
fn World.rescan(edit self, edit rng: random.Rng, asn: Int, block: Str) {
  if rng.below(2) == 0 {
    return @exchange.rejudge(edit @tx, Asn(asn), [samples.block(block)])
  }

  @exchange.finish_rescan(edit @tx, Asn(asn))
  @unscanned.swap_remove(asn)
}

// Whole half-lives land exactly on the limits. Upkeep may be late, so a review needn't follow.
fn World.pass_time(edit self, edit rng: random.Rng) {
  half_life = @model.damping.half_life_seconds
  seconds = if rng.below(3) == 0 { half_life } else { rng.below(half_life) }
  @now += Duration.from_seconds(seconds)
  @model.now += seconds
  if rng.below(4) == 0 { return }

  for (asn, block) in @exchange.due_reviews(@now) { @exchange.review(edit @tx, asn, block, @now) }
  @exchange.schedule_reviews(@now)
  @exchange.compact()
  expect @exchange.memory_to_compact() is none
  expect not @exchange.has_due_review(@now)
  for edit route in @model.routes { route.settle(@model.now, @model.damping) }
}

// What `table` would list for a member now.
fn World.listing(self, asn: Int) -> List<Text> {
  tables = @exchange.tables
  tables.blocks_of(Asn(asn)).filter_map(block => {
    protocol.table_line(block, (try tables.route_of(Asn(asn), block)).value)
  })
}

// Each update has to change the member's table.
fn World.replay(edit self, asn: Int, update: Update) {
  words = protocol.update_line(update).words().map(word => copy word)
  if words[0] == "withdraw" {
    expect @replayed[asn].swap_remove(words[1]) is not none
  } else {
    route = words[2..].join(" ")
    expect @replayed[asn].put(words[1], route) != route
  }
}

// The route in a reply's `chosen` line.
fn chosen_in(lines: [Text]) -> Text? {
  words = (try lines.first_where(line => line.starts_with("chosen "))).words().list()
  words[2..words.size - 2].join(" ")
}

// Has a member ask about a block, however far behind it is.
fn World.ask_why(edit self, asn: Int, name: Str) {
  block = samples.block(name)
  was_waiting = @exchange.tables.stale_blocks(Asn(asn)).has(block)
  answer = @exchange.answer_why(Asn(asn), block, @now)
  if answer.update is some(update) {
    expect was_waiting
    @replay(asn, update)
  }

  var lines = List<Text>()
  for at, finding in answer.findings { lines.push(protocol.finding_line(block, finding, at == 0)) }
  route = @replayed[asn].get(name)
  expect chosen_in(lines) == route

  current = @model.why(asn, @model.members[asn].policy, name)
  expect lines
    == if chosen_in(current) == route { current } else { @model.why(asn, @unscanned[asn], name) }
}

// Has a member read the updates for at most `limit` blocks.
fn World.read_updates(edit self, asn: Int, limit: Size) {
  stale = @exchange.tables.stale_blocks(Asn(asn))
  for update in @exchange.take_updates(Asn(asn), stale.first_items(limit)) { @replay(asn, update) }

  expect @listing(asn)
    == blocks.filter_map(block => "route {block} {try @replayed[asn].get(block)}\n")
  if limit >= stale.size and not @unscanned.has(asn) {
    expect @replayed[asn] == @model.table_of(asn)
  }
}

test "each member's updates add up to the model's table for it, and it's told why" (seed: u64) {
  var rng = random.new(seed)
  damping = dampings[rng.below(dampings.size)]
  room_size = each(6000, 12_000, 1_000_000)
  has_reloads = each(false, true)
  asks_why = each(false, true)  // Asking takes updates, so members fall further behind without it.
  members =
    Map.of_pairs(List.filled_by(max_members, at => (at + 1, Terms { policy: at, limit: at })))
  var world = World {
    model: Model { damping, members, room_size },
    exchange: Exchange(roster_of(members, damping), Size(room_size)),
    tx: Tx.for_test(),
    now: Clock.monotonic(),
  }

  for _ in 0..400 {
    world.model.renew_parts_if_all_fits()
    asn = 1 + rng.below(max_members)
    block = blocks[rng.below(blocks.size)]
    if world.departing.has(asn) {
      world.clear_away(edit rng, asn)
      continue
    }

    if not world.model.members.has(asn) { continue }
    if not world.replayed.has(asn) {
      :joined(ticket) = world.exchange.join(Asn(asn), "token") else panic("it has no session")
      world.tickets[asn] = ticket
      world.replayed[asn] = Map()
    }

    if asks_why and rng.below(3) == 0 { world.ask_why(asn, blocks[rng.below(blocks.size)]) }
    match rng.below(50) {
      0 => world.leave(asn)
      1..=2 => world.pass_time(edit rng)
      3..=22 => world.announce(edit rng, asn, block)
      23..=30 => world.withdraw(asn, block)
      31..=36 => world.read_updates(asn, 1)
      37..=45 if world.unscanned.has(asn) => world.rescan(edit rng, asn, block)
      46..=48 if has_reloads and world.unscanned.is_empty() =>
        world.reload(edit rng, room_size - room_size / 100 * 4 * rng.below(2))
      else => world.read_updates(asn, blocks.size)
    }
  }
}
