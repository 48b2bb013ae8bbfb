// The state that all sessions share: what each member has announced, and who is connected.
import shared_state { SharedState, Table, Tx, Visitor }
import tasks
import ./member { Member }
import ./route { Asn, Block, Offer }
import ./tables { Tables, Update }

// Long work is done in changes of this many blocks, so that other sessions can run in between.
pub const batch_size = 500

pub const offers_changed = tasks.Notify.new()
pub const departures_changed = tasks.Notify.new()

pub shared port Shared = SharedState<Exchange>

type Announcer { entries: Table<Block, Offer> = Table() }

pub type Exchange {
  pub readonly tables: Tables = Tables(),
  announcers: Table<Asn, Announcer> = Table(),
  departing: Table<Asn, ()> = Table(),  // members whose ended sessions' routes are being withdrawn
}

fn Exchange.visit_tables(edit self, edit visitor: Visitor) {
  @tables.visit_tables(edit visitor)
  @announcers.visit_with_rows(edit visitor, Announcer.visit_tables)
  @departing.visit(edit visitor)
}

fn Announcer.visit_tables(edit self, edit visitor: Visitor) { @entries.visit(edit visitor) }

pub fn new() -> SharedState<Exchange> { shared_state.new(Exchange {}, Exchange.visit_tables) }

pub type Admission = joined | already_connected | still_departing

pub fn Exchange.join(edit self, member: Member) -> Admission {
  if @tables.has_feed(member.asn) { return :already_connected }
  if @departing.has(member.asn) { return :still_departing }
  @tables.open_feed(member)
  :joined
}

// Ends a member's session. Its routes may be many, so they're left for upkeep to withdraw.
pub fn Exchange.leave(edit self, edit tx: Tx, asn: Asn) {
  @tables.close_feed(asn)
  @departing.put(asn, ())
  tx.wake_all(departures_changed)
}

pub fn Exchange.departing_members(self) -> List<Asn> { @departing.keys() }

pub fn Exchange.announced_blocks(self, asn: Asn) -> List<Block> {
  announcer = @announcers.get(asn) else return []
  announcer.entries.keys()
}

// Lets a member join again, once its last session's routes have all been withdrawn.
pub fn Exchange.finish_departure(edit self, edit tx: Tx, asn: Asn) {
  @departing.remove(asn)
  tx.wake_all(departures_changed)
}

pub type Refusal = wrong_first_network
pub type Outcome = accepted | refused(Refusal)

// Replaces the member's route to a block. A refused announcement withdraws the earlier one, which
// the member no longer stands by, and which may have had a wider audience.
pub fn Exchange.announce(
  edit self,
  edit tx: Tx,
  member: Member,
  block: Block,
  offer: Offer,
) -> Outcome {
  if offer.route.announcer() != member.asn {
    @withdraw(edit tx, member.asn, block)
    return :refused(:wrong_first_network)
  }

  if @entry(member.asn, block) != offer { @store(edit tx, member.asn, block, offer) }
  :accepted
}

pub fn Exchange.withdraw(edit self, edit tx: Tx, asn: Asn, block: Block) {
  if @entry(asn, block) is not none { @store(edit tx, asn, block, none) }
}

fn Exchange.entry(self, asn: Asn, block: Block) -> Offer? {
  (try @announcers.get(asn)).entries.get(block)
}

fn Exchange.store(edit self, edit tx: Tx, asn: Asn, block: Block, offer: Offer?) {
  edit entries = @announcers.get_or_insert(asn, Announcer {}).entries
  if offer is some(announced) { entries.put(block, announced) } else { entries.remove(block) }
  @tables.set_offer(asn, block, offer)
  tx.wake_all(offers_changed)
}

// Brings a member up to date on these blocks. The caller has to send the updates, in order.
pub fn Exchange.take_updates(edit self, asn: Asn, blocks: [Block]) -> List<Update> {
  var updates = List<Update>()
  for block in blocks {
    if @tables.take_update(asn, block) is some(update) { updates.push(update) }
  }

  updates
}
