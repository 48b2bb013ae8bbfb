// Members joining and leaving.
part of exchange

pub type Admission = joined(Ticket) | already_connected | still_departing

pub fn Exchange.join(edit self, asn: Asn, token: Str) -> Admission {
  require @roster.members.has(asn)
  claim identical(@announcers, old @announcers) and identical(@room, old @room)
  claim (result is :joined(_)) == not ((old @tables).has_feed(asn) or (old @departing).has(asn))
  claim if result is :joined(ticket) { ticket.asn == asn }
  claim if result is :joined(_) {
    @tables.has_feed(asn)
      and @tables.member_of(asn) == @roster.member(asn)
      and @has_no_routes_from(asn)
  }

  if @tables.has_feed(asn) { return :already_connected }
  if @departing.has(asn) { return :still_departing }
  @tables.open_feed(@roster.members[asn])
  :joined(@seats.occupy(asn, token))
}

// Ends a session whose connection has closed, unless a reload has ended it already.
pub fn Exchange.end_session(edit self, edit tx: Tx, ticket: Ticket) {
  // So an old connection can't take its member's newer session with it.
  claim if (old @seats).is_current(ticket) {
    @departing.has(ticket.asn)
  } else {
    have_same_members(self, old self)
  }

  if @seats.is_current(ticket) { @leave(edit tx, ticket.asn) }
  @seats.vacate(ticket)
}

// Disconnects a member. Its routes may be many, so they're left for upkeep to withdraw.
fn Exchange.leave(edit self, edit tx: Tx, asn: Asn) {
  claim @departing.has(asn)
  claim identical(@announcers, old @announcers) and identical(@room, old @room)

  // Nobody else is disconnected, or has its routes cleared away.
  claim every other: Asn {
    other == asn
      or (@tables.has_feed(other) == (old @tables).has_feed(other)
        and @departing.has(other) == (old @departing).has(other))
  }

  @tables.close_feed(asn)
  @departing.put(asn, ())
  tx.wake_all(departures_changed)
}

pub fn Exchange.departing_members(self) -> List<Asn> { @departing.keys() }

pub fn Exchange.announced_blocks(self, asn: Asn) -> List<Block> {
  claim every block: Block { result.has(block) or @entry(asn, block).offer is none }

  announcer = @announcers.get(asn) else return []
  blocks = announcer.entries.rows.keys_where((_, entry) => entry.offer is not none)
  prove every block: Block {
    if announcer.entries.rows.get(block) is some(entry) and entry.offer is not none {
      blocks.has(block)
    }
  }

  blocks
}

// Withdraws whatever is left of a departing member's routes, and lets it join again.
pub fn Exchange.finish_departure(edit self, edit tx: Tx, asn: Asn, now: MonotonicTime) {
  require @departing.has(asn)
  claim @has_no_routes_from(asn) and not @departing.has(asn)
  claim every block: Block { is_withdrawn(self, old self, asn, block, now) }
  claim every other: Asn {
    every block: Block {
      other == asn or @entry(other, block) == (old self).entry(other, block)
    }
  }

  blocks = @announced_blocks(asn)
  for at, block in blocks {
    invariant every each: Block {
      @entry(asn, each) == (old self).entry(asn, each)
        or is_withdrawn(self, old self, asn, each, now)
    }

    invariant every each: Block { @entry(asn, each).offer is none or blocks[at..].has(each) }

    @withdraw(edit tx, asn, block, now)
  }

  @departing.remove(asn)
  tx.wake_all(departures_changed)
}

spec fn Exchange.has_no_routes_from(self, asn: Asn) -> Bool {
  every block: Block {
    @entry(asn, block).offer is none and @has_no_offer_from(asn, block)
  }
}
