// What each member has announced, and its penalties.
part of exchange

// One member's route to one block. It outlives a withdrawal, and the session, until its penalty is
// forgotten.
type Entry { offer: Offer? = none, penalty: Penalty? = none }

fn Entry.is_empty(self) -> Bool { @offer is none and @penalty is none }

fn Entry.blocks(self) -> Int {
  if @is_empty() { 0 } else { 1 }
}

fn Entry.cost(self, room: Room) -> Int {
  if @is_empty() { 0 } else { room.cost(@offer) }
}

fn Entry.usable_offer(self) -> Offer? {
  if @penalty?.suppressed_until is none { @offer } else { none }
}

fn Entry.penalty_as_of(self, now: MonotonicTime) -> Penalty? { (try @penalty).as_of(now) }

spec fn Entry.is_offering(self, offer: Offer) -> Bool {
  @offer == offer and not (@penalty is some(penalty) and penalty.suppressed_until is not none)
}

// The entries are searched for those that are due, and not queued, so that a flap takes no memory.
type Announcer {
  entries: Metered<Block, Entry> = Metered(),
  review_at: MonotonicTime = MonotonicTime.distant_future(),  // None is due before this.
}

fn entry_in(announcers: Table<Asn, Announcer>, asn: Asn, block: Block) -> Entry {
  announcer = announcers.get(asn) else return Entry {}
  announcer.entries.rows.get(block) else Entry {}
}

spec fn have_same_entries(a: Table<Asn, Announcer>, b: Table<Asn, Announcer>) -> Bool {
  every asn: Asn {
    every block: Block { identical(entry_in(a, asn, block), entry_in(b, asn, block)) }
  }
}

// Whether the two differ only in how they're stored.
spec fn have_same_contents(a: Table<Asn, Announcer>, b: Table<Asn, Announcer>) -> Bool {
  have_same_entries(a, b) and every asn: Asn { a.get(asn)?.review_at == b.get(asn)?.review_at }
}

fn visit_announcers(edit announcers: Table<Asn, Announcer>, edit visitor: Visitor) {
  claim have_same_contents(announcers, old announcers)

  announcers.visit_with_rows(edit visitor, Announcer.visit_tables)
}

fn Announcer.visit_tables(edit self, edit visitor: Visitor) { @entries.visit(edit visitor) }
