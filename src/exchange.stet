// The state that all sessions share: the config, what each member has announced, and who is
// connected. This file has the state, the rules that it always keeps and the one way to change an
// entry. Each of its jobs is a part in exchange/.
part exchange/entries, exchange/joining, exchange/announcing, exchange/reviews, exchange/reserve
part exchange/compacting, exchange/why, exchange/config_switch

import shared_state { SharedState, Table, Tx, Visitor }
import tasks
import server/config
import ./choice { is_withheld }
import ./damping { Penalty, Retagging }
import ./explanation {
  Announced, Finding, chosen_route, explain, explains_the_choice, has_no_announcer_twice,
  may_be_shown, withheld_routes_are_unexplained,
}
import ./metered { Metered, bytes_per_rebuilt_row, bytes_per_stale_row }
import ./room { Memory, Room, bytes_per_stale_block, spares_others }
import ./route { Asn, Block, Offer }
import ./seats { Notice, Seats, Ticket }
import ./setup { Roster }
import ./tables { Tables, Update, look_alike, policies_to_explain_are_the_same }

// Long work is done in changes of this many blocks, so that other sessions can run in between.
pub const batch_size = 500

// Woken whenever a session may have something to send: an update, a notice or a dismissal.
pub const session_news = tasks.Notify.new()

// Woken whenever a member's departure starts or finishes.
pub const departures_changed = tasks.Notify.new()

pub shared port Shared = SharedState<Exchange>

pub type Exchange {
  pub readonly roster: Frozen<Roster>,
  pub readonly room: Room,
  pub readonly tables: Tables = Tables(),
  pub readonly seats: Seats = Seats(),
  announcers: Table<Asn, Announcer> = Table(),
  departing: Table<Asn, ()> = Table(),  // members whose ended sessions' routes are being withdrawn
  pub readonly aftermath: Frozen<Aftermath>? = none,  // of the reload that's under way
}
  // Only members are connected, and each is served by its entry in the current config.
  claim every asn: Asn {
    not @tables.has_feed(asn) or @tables.member_of(asn) == @roster.members.get(asn)?.value
  }
  // Every route is in its own announcer's name.
  claim every asn: Asn {
    every block: Block {
      if entry_in(@announcers, asn, block).offer is some(offer) { offer.route.path[0] == asn }
    }
  }
  // Members choose from exactly the routes that are announced and aren't suppressed.
  claim every block: Block {
    every offer: Offer {
      @tables.has_offer(block, offer)
        == entry_in(@announcers, offer.route.path[0], block).is_offering(offer)
    }
  }
  // Every penalty is due a review by the time that its suppression ends or it's forgotten.
  claim are_reviewed_in_time(@announcers)
  // No route outlasts its announcer's departure.
  claim every asn: Asn {
    every block: Block {
      entry_in(@announcers, asn, block).offer is none
        or @tables.has_feed(asn)
        or @departing.has(asn)
    }
  }
  // So clearing a departed member's routes can't take those of its next session.
  claim every asn: Asn { not (@tables.has_feed(asn) and @departing.has(asn)) }

// Whether the two have the same members, routes and penalties, apart from one member's route to one
// block and its penalty, and `a` has used no more of anyone else's part of the room than `b` has.
spec fn differ_only_at(a: Exchange, b: Exchange, asn: Asn, block: Block) -> Bool {
  identical(a.roster, b.roster)
    and have_same_members(a, b)
    and spares_others(a.room, b.room, asn)
    and every each_block: Block {
      every offer: Offer {
        (each_block == block and offer.route.path[0] == asn)
          or a.tables.has_offer(each_block, offer) == b.tables.has_offer(each_block, offer)
      }
    }
    and every each_asn: Asn {
      every each_block: Block {
        (each_asn == asn and each_block == block)
          or a.entry(each_asn, each_block) == b.entry(each_asn, each_block)
      }
    }
}

spec fn Exchange.has_no_offer_from(self, asn: Asn, block: Block) -> Bool {
  every offer: Offer {
    offer.route.path[0] != asn or not @tables.has_offer(block, offer)
  }
}

// Whether the two have the same members connected, and the same ones departing.
spec fn have_same_members(a: Exchange, b: Exchange) -> Bool {
  every asn: Asn {
    a.tables.has_feed(asn) == b.tables.has_feed(asn)
      and a.departing.has(asn) == b.departing.has(asn)
  }
}

fn Exchange.visit_tables(edit self, edit visitor: Visitor) {
  @tables.visit_tables(edit visitor)
  visit_announcers(edit @announcers, edit visitor)
  @seats.visit_tables(edit visitor)
  @departing.visit(edit visitor)
  @room.visit_tables(edit visitor)
}

pub fn Exchange.new(take roster: Frozen<Roster>, room_size: Size) -> Exchange {
  Exchange { room: Room(room_size, roster.members.size), roster }
}

pub fn new(take roster: Frozen<Roster>, room_size: Size) -> SharedState<Exchange> {
  shared_state.new(Exchange(roster, room_size), Exchange.visit_tables)
}

fn Exchange.entry(self, asn: Asn, block: Block) -> Entry { entry_in(@announcers, asn, block) }

// The blocks for which a member has a route or a penalty.
fn Exchange.block_count(self, asn: Asn) -> Int { @announcers.get(asn)?.entries.rows.size() else 0 }

// Every change of an entry goes through here, which keeps the tables, the reviews and the room in
// step.
fn Exchange.store(edit self, edit tx: Tx, asn: Asn, block: Block, take entry: Entry) {
  proved require if entry.offer is some(offer) { offer.route.path[0] == asn }
  proved require entry.offer is none or @tables.has_feed(asn) or @departing.has(asn)
  claim differ_only_at(self, old self, asn, block)
  claim @entry(asn, block).offer == (old entry).offer
    and @entry(asn, block).penalty == (old entry).penalty
  claim @block_count(asn)
    <= (old self).block_count(asn) + if (old self).entry(asn, block).is_empty() { 1 } else { 0 }

  earlier = @entry(asn, block)

  // An equal offer is a second copy, and the tables would go on holding the first.
  if entry.offer == earlier.offer { entry.offer = earlier.offer }
  @room.record(asn, entry.cost(@room) - earlier.cost(@room), entry.blocks() - earlier.blocks())
  if entry.usable_offer() != earlier.usable_offer() {
    @tables.set_offer(asn, block, entry.usable_offer())
    tx.wake_all(session_news)
  }

  if entry.is_empty() { @tables.note_forgotten(block) }

  edit announcer = @announcers.get_or_insert(asn, Announcer {})
  if entry.penalty is some(penalty) {
    announcer.review_at = min(announcer.review_at, penalty.next_deadline())
  }

  if entry.is_empty() {
    announcer.entries.remove(block)
  } else {
    announcer.entries.put(block, entry)
  }
}

// Brings a member up to date on these blocks. The caller has to send the updates, in order.
pub fn Exchange.take_updates(edit self, asn: Asn, blocks: [Block]) -> List<Update> {
  claim @tables.sent_to(asn) == (old @tables).sent_to(asn) + result
  claim identical(@announcers, old @announcers)

  var updates = List<Update>()
  for block in blocks {
    invariant every each: Asn { @tables.has_feed(each) == (old @tables).has_feed(each) }

    if @tables.take_update(asn, block) is some(update) { updates.push(update) }
  }

  updates
}
