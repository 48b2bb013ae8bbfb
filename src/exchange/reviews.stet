// Finds the penalties that are due, and ends their suppressions or forgets them.
part of exchange

spec fn are_reviewed_in_time(announcers: Table<Asn, Announcer>) -> Bool {
  every asn: Asn {
    every block: Block {
      if entry_in(announcers, asn, block).penalty is some(penalty) {
        announcers.get(asn)?.review_at is some(due) and due <= penalty.next_deadline()
      }
    }
  }
}

// Whether its suppression has ended, or its penalty has faded, since it was last looked at.
fn Entry.is_due(self, now: MonotonicTime) -> Bool {
  @penalty is some(penalty) and penalty.next_deadline() <= now
}

fn Announcer.due_blocks(self, now: MonotonicTime) -> List<Block> {
  claim every block: Block {
    result.has(block) == (@entries.rows.get(block) is some(entry) and entry.is_due(now))
  }

  @entries.rows.keys_where((_, entry) => entry.is_due(now))
}

// When its first entry is due, or else `limit`, which saves looking at the many later ones.
fn Announcer.next_review(self, limit: MonotonicTime) -> MonotonicTime {
  claim every block: Block {
    if @entries.rows.get(block)?.penalty is some(penalty) { result <= penalty.next_deadline() }
  }

  blocks = @due_blocks(limit)
  var first = limit
  for at, block in blocks {
    invariant first <= limit
    invariant every each in blocks[..at] {
      if @entries.rows.get(each)?.penalty is some(penalty) { first <= penalty.next_deadline() }
    }

    if @entries.rows.at(block).penalty is some(penalty) {
      first = min(first, penalty.next_deadline())
    }
  }

  first
}

fn Exchange.members_to_review(self, now: MonotonicTime) -> List<Asn> {
  claim every asn: Asn {
    every block: Block { result.has(asn) or not @entry(asn, block).is_due(now) }
  }

  @announcers.keys_where((_, announcer) => announcer.review_at <= now)
}

pub fn Exchange.has_due_review(self, now: MonotonicTime) -> Bool {
  claim result or every asn: Asn {
    every block: Block { not @entry(asn, block).is_due(now) }
  }

  not @members_to_review(now).is_empty()
}

// The routes whose suppressions are over, or whose penalties have faded.
pub fn Exchange.due_reviews(self, now: MonotonicTime) -> List<(Asn, Block)> {
  claim every asn: Asn {
    every block: Block {
      result.has((asn, block)) or not @entry(asn, block).is_due(now)
    }
  }

  members = @members_to_review(now)
  var due = List<(Asn, Block)>()
  for at, asn in members {
    invariant every each: Asn {
      every block: Block {
        if members[..at].has(each) and @entry(each, block).is_due(now) { due.has((each, block)) }
      }
    }

    found = @announcers.at(asn).due_blocks(now).map(block => (asn, block))
    prove every block: Block {
      found.has((asn, block)) or not @entry(asn, block).is_due(now)
    }

    due += found
  }

  due
}

// Ends the route's suppression if that's over, and forgets its penalty if that has faded.
pub fn Exchange.review(edit self, edit tx: Tx, asn: Asn, block: Block, now: MonotonicTime) {
  claim differ_only_at(self, old self, asn, block) and not @entry(asn, block).is_due(now)

  // It changes no announcement, and ends no suppression early.
  claim @entry(asn, block).offer == (old self).entry(asn, block).offer
    and @entry(asn, block).penalty == (old self).entry(asn, block).penalty_as_of(now)

  entry = @entry(asn, block)
  @store(edit tx, asn, block, Entry { offer: entry.offer, penalty: entry.penalty_as_of(now) })
}

// Puts off the next search of each member's entries until one of them is due, for up to a minute.
pub fn Exchange.schedule_reviews(edit self, now: MonotonicTime) {
  claim identical(self, Exchange { ..old self, announcers: @announcers })
  claim have_same_entries(@announcers, old @announcers)

  postpone_reviews(edit @announcers, @members_to_review(now), now + 1m)
}

fn postpone_reviews(edit announcers: Table<Asn, Announcer>, members: [Asn], limit: MonotonicTime) {
  proved require are_reviewed_in_time(announcers)
  claim have_same_entries(announcers, old announcers) and are_reviewed_in_time(announcers)

  for asn in members {
    invariant have_same_entries(announcers, old announcers) and are_reviewed_in_time(announcers)

    edit announcer = announcers.at_to_edit(asn)
    announcer.review_at = announcer.next_review(limit)
  }
}

// An announced route that isn't due a review is in use, unless it has more of its suppression to
// serve. `review` leaves a route that way, and they all are when `has_due_review` is false.
pub proof fn settled_routes_are_back(
  exchange: Exchange,
  now: MonotonicTime,
  asn: Asn,
  block: Block,
) {
  require not exchange.entry(asn, block).is_due(now)
  claim if exchange.entry(asn, block).offer is some(offer) {
    exchange.tables.has_offer(block, offer)
      or (exchange.entry(asn, block).penalty?.suppressed_until is some(end) and now < end)
  }
}
