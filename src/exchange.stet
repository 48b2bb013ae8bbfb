// The state that all sessions share: the config, what each member has announced, and who is
// connected.
part exchange/why, exchange/config_switch

import shared_state { SharedState, Table, Tx, Visitor }
import tasks
import ./choice { is_withheld }
import ./damping { Penalty, Retagging }
import ./explanation {
  Announced, Finding, chosen_route, explain, explains_the_choice, has_no_announcer_twice,
  may_be_shown, withheld_routes_are_unexplained,
}
import ./room { Room, spares_others }
import ./route { Asn, Block, Offer }
import ./seats { Notice, Seats, Ticket }
import ./setup { Roster }
import ./spare { bytes_per_rebuilt_row, is_oversized, rebuilt }
import ./tables { Tables, Update, look_alike, policies_to_explain_are_the_same }

// Long work is done in changes of this many blocks, so that other sessions can run in between.
pub const batch_size = 500

// Woken whenever a session may have something to send: an update, a notice or a dismissal.
pub const session_news = tasks.Notify.new()

// Woken whenever a member's departure starts or finishes.
pub const departures_changed = tasks.Notify.new()

pub shared port Shared = SharedState<Exchange>

// One member's route to one block. It outlives a withdrawal, and the session, until its penalty is
// forgotten.
type Entry { offer: Offer? = none, penalty: Penalty? = none }

fn Entry.is_empty(self) -> Bool { @offer is none and @penalty is none }

fn Entry.blocks(self) -> Int {
  if @is_empty() { 0 } else { 1 }
}

fn Entry.cost(self, room: Room) -> Int {
  if @is_empty() { 0 } else { room.cost(@offer) }
}

fn Entry.usable_offer(self) -> Offer? {
  if @penalty?.suppressed_until is none { @offer } else { none }
}

fn Entry.penalty_as_of(self, now: MonotonicTime) -> Penalty? { (try @penalty).as_of(now) }

// Whether its suppression has ended, or its penalty has faded, since it was last looked at.
fn Entry.is_due(self, now: MonotonicTime) -> Bool {
  @penalty is some(penalty) and penalty.next_deadline() <= now
}

// Whether `b` is withheld from a network that `a` isn't. No line has room to name every network.
spec fn shuts_out(a: Offer, b: Offer, announcer: Asn) -> Bool {
  (a.audience.only.size == 0 and b.audience.only.size > 0) or any asn: Asn {
    asn != announcer and is_withheld(b, asn) and not is_withheld(a, asn)
  }
}

fn Entry.retagging(self, later: Offer, announcer: Asn) -> Retagging {
  claim result.narrows == (@offer is some(earlier) and shuts_out(earlier, later, announcer))
  claim result.widens == (@offer is some(earlier) and shuts_out(later, earlier, announcer))

  earlier = @offer else return Retagging {}
  Retagging {
    narrows: earlier.audience.reaches_beyond(later.audience.value, announcer),
    widens: later.audience.reaches_beyond(earlier.audience.value, announcer),
  }
}

// The entries are searched for those that are due, and not queued, so that a flap takes no memory.
type Announcer {
  entries: Table<Block, Entry> = Table(),
  most_entries: Size = 0,                                     // since that table was built
  review_at: MonotonicTime = MonotonicTime.distant_future(),  // None is due before this.
}

fn Announcer.is_oversized(self) -> Bool { is_oversized(@entries.size(), @most_entries) }

fn Announcer.due_blocks(self, now: MonotonicTime) -> List<Block> {
  claim every block: Block {
    result.has(block) == (@entries.get(block) is some(entry) and entry.is_due(now))
  }

  @entries.keys_where((_, entry) => entry.is_due(now))
}

// When its first entry is due, or else `limit`, which saves looking at the many later ones.
fn Announcer.next_review(self, limit: MonotonicTime) -> MonotonicTime {
  claim every block: Block {
    if @entries.get(block)?.penalty is some(penalty) { result <= penalty.next_deadline() }
  }

  blocks = @due_blocks(limit)
  var first = limit
  for at, block in blocks {
    invariant first <= limit
    invariant every each in blocks[..at] {
      if @entries.get(each)?.penalty is some(penalty) { first <= penalty.next_deadline() }
    }

    if @entries.at(block).penalty is some(penalty) { first = min(first, penalty.next_deadline()) }
  }

  first
}

pub type Exchange {
  pub readonly roster: Frozen<Roster>,
  pub readonly room: Room,
  pub readonly tables: Tables = Tables(),
  pub readonly seats: Seats = Seats(),
  announcers: Table<Asn, Announcer> = Table(),
  departing: Table<Asn, ()> = Table(),  // members whose ended sessions' routes are being withdrawn
  // The blocks that were forgotten while a member was behind on them, until nobody is behind.
  forgotten_count: Int = 0,
  pub readonly aftermath: Frozen<Aftermath>? = none,  // of the reload that's under way
}
  // Only members are connected, and each is served by its entry in the current config.
  claim every asn: Asn {
    not @tables.has_feed(asn) or @tables.member_of(asn) == @roster.members.get(asn)?.value
  }
  // Every route is in its own announcer's name.
  claim every asn: Asn {
    every block: Block {
      if entry_in(@announcers, asn, block).offer is some(offer) { offer.route.path[0] == asn }
    }
  }
  // Members choose from exactly the routes that are announced and aren't suppressed.
  claim every block: Block {
    every offer: Offer {
      @tables.has_offer(block, offer)
        == entry_in(@announcers, offer.route.path[0], block).is_offering(offer)
    }
  }
  // Every penalty is due a review by the time that its suppression ends or it's forgotten.
  claim are_reviewed_in_time(@announcers)
  // No route outlasts its announcer's departure.
  claim every asn: Asn {
    every block: Block {
      entry_in(@announcers, asn, block).offer is none
        or @tables.has_feed(asn)
        or @departing.has(asn)
    }
  }
  // So clearing a departed member's routes can't take those of its next session.
  claim every asn: Asn { not (@tables.has_feed(asn) and @departing.has(asn)) }

spec fn are_reviewed_in_time(announcers: Table<Asn, Announcer>) -> Bool {
  every asn: Asn {
    every block: Block {
      if entry_in(announcers, asn, block).penalty is some(penalty) {
        announcers.get(asn)?.review_at is some(due) and due <= penalty.next_deadline()
      }
    }
  }
}

spec fn have_same_entries(a: Table<Asn, Announcer>, b: Table<Asn, Announcer>) -> Bool {
  every asn: Asn {
    every block: Block { identical(entry_in(a, asn, block), entry_in(b, asn, block)) }
  }
}

spec fn Entry.is_offering(self, offer: Offer) -> Bool {
  @offer == offer and not (@penalty is some(penalty) and penalty.suppressed_until is not none)
}

// Whether the two have the same members, routes and penalties, apart from one member's route to one
// block and its penalty, and `a` has used no more of anyone else's part of the room than `b` has.
spec fn differ_only_at(a: Exchange, b: Exchange, asn: Asn, block: Block) -> Bool {
  identical(a.roster, b.roster)
    and have_same_members(a, b)
    and spares_others(a.room, b.room, asn)
    and every each_block: Block {
      every offer: Offer {
        (each_block == block and offer.route.path[0] == asn)
          or a.tables.has_offer(each_block, offer) == b.tables.has_offer(each_block, offer)
      }
    }
    and every each_asn: Asn {
      every each_block: Block {
        (each_asn == asn and each_block == block)
          or a.entry(each_asn, each_block) == b.entry(each_asn, each_block)
      }
    }
}

spec fn Exchange.has_no_offer_from(self, asn: Asn, block: Block) -> Bool {
  every offer: Offer {
    offer.route.path[0] != asn or not @tables.has_offer(block, offer)
  }
}

spec fn Exchange.has_no_routes_from(self, asn: Asn) -> Bool {
  every block: Block {
    @entry(asn, block).offer is none and @has_no_offer_from(asn, block)
  }
}

// Whether the two have the same members connected, and the same ones departing.
spec fn have_same_members(a: Exchange, b: Exchange) -> Bool {
  every asn: Asn {
    a.tables.has_feed(asn) == b.tables.has_feed(asn)
      and a.departing.has(asn) == b.departing.has(asn)
  }
}

// Whether `after` has `before`'s route to a block withdrawn, and penalized if there was one, unless
// a reload had forbidden it.
spec fn is_withdrawn(
  after: Exchange,
  before: Exchange,
  asn: Asn,
  block: Block,
  now: MonotonicTime,
) -> Bool {
  earlier = before.entry(asn, block)
  after.entry(asn, block).offer is none
    and after.entry(asn, block).penalty
      == if earlier.offer is none or before.roster.forbids(asn, block) {
        earlier.penalty
      } else {
        before.roster.damping.penalize(earlier.penalty, :withdrawal, now)
      }
}

fn Exchange.visit_tables(edit self, edit visitor: Visitor) {
  @tables.visit_tables(edit visitor)
  visit_announcers(edit @announcers, edit visitor)
  @seats.visit_tables(edit visitor)
  @departing.visit(edit visitor)
  @room.visit_tables(edit visitor)
}

fn visit_announcers(edit announcers: Table<Asn, Announcer>, edit visitor: Visitor) {
  claim have_same_entries(announcers, old announcers)
  claim every asn: Asn {
    announcers.get(asn)?.review_at == (old announcers).get(asn)?.review_at
  }

  announcers.visit_with_rows(edit visitor, Announcer.visit_tables)
}

fn Announcer.visit_tables(edit self, edit visitor: Visitor) { @entries.visit(edit visitor) }

pub fn Exchange.new(take roster: Frozen<Roster>, room_size: Size) -> Exchange {
  Exchange { room: Room(room_size, roster.members.size), roster }
}

pub fn new(take roster: Frozen<Roster>, room_size: Size) -> SharedState<Exchange> {
  shared_state.new(Exchange(roster, room_size), Exchange.visit_tables)
}

pub type Admission = joined(Ticket) | already_connected | still_departing

pub fn Exchange.join(edit self, asn: Asn, token: Str) -> Admission {
  require @roster.members.has(asn)
  claim identical(@announcers, old @announcers) and identical(@room, old @room)
  claim (result is :joined(_)) == not ((old @tables).has_feed(asn) or (old @departing).has(asn))
  claim if result is :joined(ticket) { ticket.asn == asn }
  claim if result is :joined(_) {
    @tables.has_feed(asn)
      and @tables.member_of(asn) == @roster.member(asn)
      and @has_no_routes_from(asn)
  }

  if @tables.has_feed(asn) { return :already_connected }
  if @departing.has(asn) { return :still_departing }
  @tables.open_feed(@roster.members[asn])
  :joined(@seats.occupy(asn, token))
}

// Ends a session whose connection has closed, unless a reload has ended it already.
pub fn Exchange.end_session(edit self, edit tx: Tx, ticket: Ticket) {
  // So an old connection can't take its member's newer session with it.
  claim if (old @seats).is_current(ticket) {
    @departing.has(ticket.asn)
  } else {
    have_same_members(self, old self)
  }

  if @seats.is_current(ticket) { @leave(edit tx, ticket.asn) }
  @seats.vacate(ticket)
}

// Disconnects a member. Its routes may be many, so they're left for upkeep to withdraw.
fn Exchange.leave(edit self, edit tx: Tx, asn: Asn) {
  claim @departing.has(asn)
  claim identical(@announcers, old @announcers) and identical(@room, old @room)

  // Nobody else is disconnected, or has its routes cleared away.
  claim every other: Asn {
    other == asn
      or (@tables.has_feed(other) == (old @tables).has_feed(other)
        and @departing.has(other) == (old @departing).has(other))
  }

  @tables.close_feed(asn)
  if not @tables.is_anyone_behind() { @forgotten_count = 0 }
  @departing.put(asn, ())
  tx.wake_all(departures_changed)
}

pub fn Exchange.departing_members(self) -> List<Asn> { @departing.keys() }

pub fn Exchange.announced_blocks(self, asn: Asn) -> List<Block> {
  claim every block: Block { result.has(block) or @entry(asn, block).offer is none }

  announcer = @announcers.get(asn) else return []
  blocks = announcer.entries.keys_where((_, entry) => entry.offer is not none)
  prove every block: Block {
    if announcer.entries.get(block) is some(entry) and entry.offer is not none { blocks.has(block) }
  }

  blocks
}

// Withdraws whatever is left of a departing member's routes, and lets it join again.
pub fn Exchange.finish_departure(edit self, edit tx: Tx, asn: Asn, now: MonotonicTime) {
  require @departing.has(asn)
  claim @has_no_routes_from(asn) and not @departing.has(asn)
  claim every block: Block { is_withdrawn(self, old self, asn, block, now) }
  claim every other: Asn {
    every block: Block {
      other == asn or @entry(other, block) == (old self).entry(other, block)
    }
  }

  blocks = @announced_blocks(asn)
  for at, block in blocks {
    invariant every each: Block {
      @entry(asn, each) == (old self).entry(asn, each)
        or is_withdrawn(self, old self, asn, each, now)
    }

    invariant every each: Block { @entry(asn, each).offer is none or blocks[at..].has(each) }

    @withdraw(edit tx, asn, block, now)
  }

  @departing.remove(asn)
  tx.wake_all(departures_changed)
}

// The further memory that the feeds would need if every member fell behind on every block. It has
// to be kept free, since withdrawals and joins make feeds grow too, and a server that had run out
// couldn't even end a session.
pub fn Exchange.memory_to_reserve(self) -> Int {
  @tables.growth_left(@room.member_count, @room.block_count, @forgotten_count)
}

// Memory is low if, besides that reserve, less of it is free than the members' parts add up to.
pub fn Exchange.note_memory(edit self, is_low: Bool) { @room.note_memory(is_low) }

// A withdrawn block keeps its room, so its row among the offers is still counted.
fn Exchange.has_oversized_offers(self) -> Bool {
  is_oversized(@room.block_count, @tables.most_blocks)
}

// The memory that `compact` needs while it runs, or none if it has nothing to do.
pub fn Exchange.memory_to_compact(self) -> Int? {
  var sizes =
    @announcers.keys_where((_, announcer) => announcer.is_oversized()).map(asn => @block_count(asn))
  if @has_oversized_offers() { sizes.push(@room.block_count) }
  if sizes.is_empty() { none } else { sizes.sum() * bytes_per_rebuilt_row }
}

// Frees the memory that tables have kept for blocks that the room no longer counts.
pub fn Exchange.compact(edit self) {
  claim have_same_members(self, old self) and identical(@room, old @room)
  claim have_same_entries(@announcers, old @announcers)

  if @has_oversized_offers() { @tables.compact_offers() }
  compact_announcers(edit @announcers)
}

fn compact_announcers(edit announcers: Table<Asn, Announcer>) {
  claim have_same_entries(announcers, old announcers)
  claim every asn: Asn {
    announcers.get(asn)?.review_at == (old announcers).get(asn)?.review_at
  }

  for asn in announcers.keys_where((_, announcer) => announcer.is_oversized()) {
    invariant have_same_entries(announcers, old announcers)
    invariant every each: Asn {
      announcers.get(each)?.review_at == (old announcers).get(each)?.review_at
    }

    edit announcer = announcers.at_to_edit(asn)
    announcer.entries = rebuilt(announcer.entries)
    announcer.most_entries = announcer.entries.size()
  }
}

pub type Refusal = wrong_first_network | block_not_allowed | too_many_blocks | server_full

// A suppressed route is kept, and is offered after that long, unless it flaps again.
pub type Outcome = accepted | suppressed(Duration) | refused(Refusal)

// Replaces the member's route to a block. A refused announcement withdraws the earlier one, which
// the member no longer stands by, and which may have had a wider audience. Without `has_memory`,
// any change is refused as a last resort, even if it fits in the member's part.
pub fn Exchange.announce(
  edit self,
  edit tx: Tx,
  asn: Asn,
  block: Block,
  offer: Offer,
  now: MonotonicTime,
  has_memory: Bool = true,
) -> Outcome {
  require @tables.has_feed(asn)
  claim differ_only_at(self, old self, asn, block)
  claim if result is :accepted {
    @tables.has_offer(block, offer)
  } else {
    @has_no_offer_from(asn, block)
  }

  // It's refused if there's a reason to, and only for a reason that's true.
  claim match result {
    :refused(reason) => (old self).has_grounds(reason, asn, block, offer, has_memory)
    else => every reason: Refusal {
      not (old self).has_grounds(reason, asn, block, offer, has_memory)
    }
  }

  // The penalty follows the tags, and the outcome says whether the route is then suppressed.
  claim if result is :refused(_) {
    is_withdrawn(self, old self, asn, block, now)
  } else {
    earlier = (old self).entry(asn, block)
    @entry(asn, block).offer == offer
      and @entry(asn, block).penalty == @roster.damping.after_announcement(
        earlier.penalty_as_of(now),
        earlier.retagging(offer, asn),
        now,
      )
      and if @entry(asn, block).penalty?.suppressed_until is some(end) {
        result == :suppressed(end - now)
      } else {
        result is :accepted
      }
  }

  // Announcing a withdrawn route again, or changing only the path or the labels, is free.
  claim if result is not :refused(_) {
    earlier = (old self).entry(asn, block)
    (earlier.offer is some(replaced) and replaced.audience != offer.audience)
      or @entry(asn, block).penalty == earlier.penalty_as_of(now)
  }

  // No announcement gets a route out of a suppression, or suppresses one that had no penalty.
  claim if (old self).entry(asn, block).penalty?.suppressed_until is some(end) and now < end {
    @entry(asn, block).penalty?.suppressed_until is not none
  }

  claim if (old self).entry(asn, block).penalty is none {
    @entry(asn, block).penalty?.suppressed_until is none
  }

  // Tags never take a route from a network at no cost.
  claim every other: Asn {
    if (old self).entry(asn, block).offer is some(replaced)
        and not @roster.forbids(asn, block)
        and other != asn
        and is_withheld(offer, other)
        and not is_withheld(replaced, other) {
      @entry(asn, block).penalty is not none
    }
  }

  // Whatever it sends, a member gets no block that isn't its to announce, and no more than its
  // quota.
  claim @roster.member(asn).may_announce.holds(block) or @entry(asn, block).offer is none
  claim @block_count(asn) <= max((old self).block_count(asn), @roster.member(asn).max_blocks)

  if @refusal(asn, block, offer, has_memory) is some(reason) {
    @withdraw(edit tx, asn, block, now)
    return :refused(reason)
  }

  earlier = @entry(asn, block)
  change = earlier.retagging(offer, asn)
  penalty = @roster.damping.after_announcement(earlier.penalty_as_of(now), change, now)
  @store(edit tx, asn, block, Entry { offer, penalty })
  if penalty?.suppressed_until is some(end) { :suppressed(end - now) } else { :accepted }
}

spec fn Exchange.has_grounds(
  self,
  reason: Refusal,
  asn: Asn,
  block: Block,
  offer: Offer,
  has_memory: Bool,
) -> Bool {
  earlier = @entry(asn, block)
  match reason {
    :wrong_first_network => offer.route.path[0] != asn
    :block_not_allowed => not @roster.member(asn).may_announce.holds(block)
    :too_many_blocks => earlier.offer is none
      and earlier.penalty is none
      and @block_count(asn) >= @roster.member(asn).max_blocks
    :server_full => {
      growth = @room.cost(offer) - earlier.cost(@room)
      (not @room.fits_in_common(growth) and growth > @room.part_left(asn))
        or (not has_memory and earlier.offer != offer)
    }
  }
}

// The blocks for which a member has a route or a penalty.
fn Exchange.block_count(self, asn: Asn) -> Int { @announcers.get(asn)?.entries.size() else 0 }

fn Exchange.refusal(self, asn: Asn, block: Block, offer: Offer, has_memory: Bool) -> Refusal? {
  if offer.route.announcer() != asn { return :wrong_first_network }
  if not @roster.member(asn).may_announce.has(block) { return :block_not_allowed }

  earlier = @entry(asn, block)
  if earlier.is_empty() and @block_count(asn) >= @roster.member(asn).max_blocks {
    return :too_many_blocks
  }

  if not @room.fits(asn, @room.cost(offer) - earlier.cost(@room)) { return :server_full }
  if not has_memory and earlier.offer != offer { return :server_full }
  none
}

pub fn Exchange.withdraw(edit self, edit tx: Tx, asn: Asn, block: Block, now: MonotonicTime) {
  claim differ_only_at(self, old self, asn, block)
  claim @has_no_offer_from(asn, block) and is_withdrawn(self, old self, asn, block, now)

  earlier = @entry(asn, block)
  if earlier.offer is none { return }

  // A route that a reload has forbidden is no flap, even if it goes before the reload gets to it.
  penalty = if @roster.forbids(asn, block) {
    earlier.penalty
  } else {
    @roster.damping.penalize(earlier.penalty, :withdrawal, now)
  }

  @store(edit tx, asn, block, Entry { penalty })
}

fn Exchange.members_to_review(self, now: MonotonicTime) -> List<Asn> {
  claim every asn: Asn {
    every block: Block { result.has(asn) or not @entry(asn, block).is_due(now) }
  }

  @announcers.keys_where((_, announcer) => announcer.review_at <= now)
}

pub fn Exchange.has_due_review(self, now: MonotonicTime) -> Bool {
  claim result or every asn: Asn {
    every block: Block { not @entry(asn, block).is_due(now) }
  }

  not @members_to_review(now).is_empty()
}

// The routes whose suppressions are over, or whose penalties have faded.
pub fn Exchange.due_reviews(self, now: MonotonicTime) -> List<(Asn, Block)> {
  claim every asn: Asn {
    every block: Block {
      result.has((asn, block)) or not @entry(asn, block).is_due(now)
    }
  }

  members = @members_to_review(now)
  var due = List<(Asn, Block)>()
  for at, asn in members {
    invariant every each: Asn {
      every block: Block {
        if members[..at].has(each) and @entry(each, block).is_due(now) { due.has((each, block)) }
      }
    }

    found = @announcers.at(asn).due_blocks(now).map(block => (asn, block))
    prove every block: Block {
      found.has((asn, block)) or not @entry(asn, block).is_due(now)
    }

    due += found
  }

  due
}

// Ends the route's suppression if that's over, and forgets its penalty if that has faded.
pub fn Exchange.review(edit self, edit tx: Tx, asn: Asn, block: Block, now: MonotonicTime) {
  claim differ_only_at(self, old self, asn, block) and not @entry(asn, block).is_due(now)

  // It changes no announcement, and ends no suppression early.
  claim @entry(asn, block).offer == (old self).entry(asn, block).offer
    and @entry(asn, block).penalty == (old self).entry(asn, block).penalty_as_of(now)

  entry = @entry(asn, block)
  @store(edit tx, asn, block, Entry { offer: entry.offer, penalty: entry.penalty_as_of(now) })
}

// Puts off the next search of each member's entries until one of them is due, for up to a minute.
pub fn Exchange.schedule_reviews(edit self, now: MonotonicTime) {
  claim identical(self, Exchange { ..old self, announcers: @announcers })
  claim have_same_entries(@announcers, old @announcers)

  postpone_reviews(edit @announcers, @members_to_review(now), now + 1m)
}

fn postpone_reviews(edit announcers: Table<Asn, Announcer>, members: [Asn], limit: MonotonicTime) {
  proved require are_reviewed_in_time(announcers)
  claim have_same_entries(announcers, old announcers) and are_reviewed_in_time(announcers)

  for asn in members {
    invariant have_same_entries(announcers, old announcers) and are_reviewed_in_time(announcers)

    edit announcer = announcers.at_to_edit(asn)
    announcer.review_at = announcer.next_review(limit)
  }
}

// Once the reviews that are due have been done, each announced route is in use, unless it has more
// of its suppression to serve.
pub proof fn settled_routes_are_back(
  exchange: Exchange,
  now: MonotonicTime,
  asn: Asn,
  block: Block,
) {
  require not exchange.has_due_review(now) or not exchange.entry(asn, block).is_due(now)
  claim if exchange.entry(asn, block).offer is some(offer) {
    exchange.tables.has_offer(block, offer)
      or (exchange.entry(asn, block).penalty?.suppressed_until is some(end) and now < end)
  }
}

fn Exchange.entry(self, asn: Asn, block: Block) -> Entry { entry_in(@announcers, asn, block) }

fn entry_in(announcers: Table<Asn, Announcer>, asn: Asn, block: Block) -> Entry {
  announcer = announcers.get(asn) else return Entry {}
  announcer.entries.get(block) else Entry {}
}

// Every change of an entry goes through here, which keeps the tables, the reviews and the room in
// step.
fn Exchange.store(edit self, edit tx: Tx, asn: Asn, block: Block, take entry: Entry) {
  proved require if entry.offer is some(offer) { offer.route.path[0] == asn }
  proved require entry.offer is none or @tables.has_feed(asn) or @departing.has(asn)
  claim differ_only_at(self, old self, asn, block)
  claim @entry(asn, block).offer == (old entry).offer
    and @entry(asn, block).penalty == (old entry).penalty
  claim @block_count(asn)
    <= (old self).block_count(asn) + if (old self).entry(asn, block).is_empty() { 1 } else { 0 }

  earlier = @entry(asn, block)

  // An equal offer is a second copy, and the tables would go on holding the first.
  if entry.offer == earlier.offer { entry.offer = earlier.offer }
  @room.record(asn, entry.cost(@room) - earlier.cost(@room), entry.blocks() - earlier.blocks())
  if entry.usable_offer() != earlier.usable_offer() {
    @tables.set_offer(asn, block, entry.usable_offer())
    tx.wake_all(session_news)
  }

  if entry.is_empty() and @tables.is_anyone_behind_on(block) { @forgotten_count += 1 }

  edit announcer = @announcers.get_or_insert(asn, Announcer {})
  if entry.penalty is some(penalty) {
    announcer.review_at = min(announcer.review_at, penalty.next_deadline())
  }

  if entry.is_empty() {
    announcer.entries.remove(block)
  } else {
    announcer.entries.put(block, entry)
    announcer.most_entries = max(announcer.most_entries, announcer.entries.size())
  }
}

// Brings a member up to date on these blocks. The caller has to send the updates, in order.
pub fn Exchange.take_updates(edit self, asn: Asn, blocks: [Block]) -> List<Update> {
  claim @tables.sent_to(asn) == (old @tables).sent_to(asn) + result
  claim identical(@announcers, old @announcers)

  var updates = List<Update>()
  for block in blocks {
    invariant every each: Asn { @tables.has_feed(each) == (old @tables).has_feed(each) }

    if @tables.take_update(asn, block) is some(update) { updates.push(update) }
  }

  if not @tables.is_anyone_behind() { @forgotten_count = 0 }
  updates
}
