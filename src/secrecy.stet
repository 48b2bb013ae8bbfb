// Proves that a route that's withheld from a member makes no difference to what it's given. Nothing
// calls this code.
//
// It compares two worlds, whose announcers may have withheld quite different routes from the
// member. Every way to change the tables keeps the two looking alike to it, and its updates and its
// table are then the same in both. Add a proof here for each new way to change or read them.
part of tables

pub spec fn look_alike(a: Tables, b: Tables, asn: Asn) -> Bool {
  have_same_offers_for(a, b, asn)
    and a.member_of(asn) == b.member_of(asn)
    and a.former_of(asn) == b.former_of(asn)
    and a.sent_to(asn) == b.sent_to(asn)
    and every block: Block { a.is_stale(asn, block) == b.is_stale(asn, block) }
}

spec fn have_same_offers_for(a: Tables, b: Tables, asn: Asn) -> Bool {
  every block: Block {
    every offer: Offer {
      is_withheld(offer, asn) or a.has_offer(block, offer) == b.has_offer(block, offer)
    }
  }
}

spec fn is_hidden(offer: Offer?, asn: Asn) -> Bool {
  if offer is some(found) { is_withheld(found, asn) } else { true }
}

// In one world alone, an announcer adds, changes or withdraws a route that it withholds.
pub fn withheld_change_is_unseen(
  edit a: Tables,
  b: Tables,
  asn: Asn,
  announcer: Asn,
  block: Block,
  offer: Offer?,
) -> ProofOnly<Bool> fails nothing {
  proved require look_alike(a, b, asn) and is_hidden(offer, asn)
  proved require every earlier: Offer {
    if a.has_offer(block, earlier) and earlier.route.path[0] == announcer {
      is_withheld(earlier, asn)
    }
  }

  claim result

  a.set_offer(announcer, block, offer)
  proof_only(look_alike(a, b, asn))
}

// An announcer makes the same change in both worlds, or one that differs only in what it withholds.
pub fn like_changes_look_alike(
  edit a: Tables,
  edit b: Tables,
  asn: Asn,
  announcer: Asn,
  block: Block,
  in_a: Offer?,
  in_b: Offer?,
) -> ProofOnly<Bool> fails nothing {
  proved require look_alike(a, b, asn)
  proved require in_a == in_b or (is_hidden(in_a, asn) and is_hidden(in_b, asn))
  claim result

  a.set_offer(announcer, block, in_a)
  b.set_offer(announcer, block, in_b)
  proof_only(look_alike(a, b, asn))
}

// The member, or another one, joins.
pub fn joins_look_alike(
  edit a: Tables,
  edit b: Tables,
  asn: Asn,
  joiner: Frozen<Member>,
) -> ProofOnly<Bool> fails nothing {
  proved require look_alike(a, b, asn)
  claim result

  a.open_feed(joiner)
  b.open_feed(joiner)
  proof_only(look_alike(a, b, asn))
}

// A reload changes the member's entry, or another one's.
pub fn new_entries_look_alike(
  edit a: Tables,
  edit b: Tables,
  asn: Asn,
  changed: Frozen<Member>,
) -> ProofOnly<Bool> fails nothing {
  proved require look_alike(a, b, asn)
  claim result

  a.set_member(changed)
  b.set_member(changed)
  proof_only(look_alike(a, b, asn))
}

// A new policy of the member's, or of another one's, is applied to one block.
pub fn rejudgings_look_alike(
  edit a: Tables,
  edit b: Tables,
  asn: Asn,
  changed: Asn,
  block: Block,
) -> ProofOnly<Bool> fails nothing {
  proved require look_alike(a, b, asn)
  claim result

  proof are_up_to_date_alike(a, b, asn, block)
  a.rejudge(changed, block)
  b.rejudge(changed, block)
  proof_only(look_alike(a, b, asn))
}

// It's applied to the rest.
pub fn rescans_look_alike(edit a: Tables, edit b: Tables, asn: Asn, changed: Asn) -> ProofOnly<Bool>
    fails nothing {
  proved require look_alike(a, b, asn)
  claim result

  prove every block: Block { a.is_up_to_date(asn, block) == b.is_up_to_date(asn, block) } by {
    are_up_to_date_alike(a, b, asn, block)
  }

  a.finish_rescan(changed)
  b.finish_rescan(changed)
  proof_only(look_alike(a, b, asn))
}

proof fn are_up_to_date_alike(a: Tables, b: Tables, asn: Asn, block: Block) {
  require look_alike(a, b, asn)
  claim a.is_up_to_date(asn, block) == b.is_up_to_date(asn, block)

  if a.member_of(asn) is some(member) {
    withheld_offers_are_ignored(
      member,
      block,
      offers_in(a.offers, block),
      offers_in(b.offers, block),
    )
  }
}

// The member, or another one, leaves.
pub fn departures_look_alike(
  edit a: Tables,
  edit b: Tables,
  asn: Asn,
  leaver: Asn,
) -> ProofOnly<Bool> fails nothing {
  proved require look_alike(a, b, asn)
  claim result

  a.close_feed(leaver)
  b.close_feed(leaver)
  proof_only(look_alike(a, b, asn))
}

// Another member takes an update, in one world alone.
pub fn others_updates_are_unseen(
  edit a: Tables,
  b: Tables,
  asn: Asn,
  other: Asn,
  block: Block,
) -> ProofOnly<Bool> fails nothing {
  proved require look_alike(a, b, asn) and other != asn
  claim result

  _ = a.take_update(other, block)
  proof_only(look_alike(a, b, asn))
}

// The library merges a change's edits, in one world alone.
pub fn visits_are_unseen(
  edit a: Tables,
  b: Tables,
  asn: Asn,
  edit visitor: Visitor,
) -> ProofOnly<Bool> fails nothing {
  proved require look_alike(a, b, asn)
  claim result

  a.visit_tables(edit visitor)
  proof_only(look_alike(a, b, asn))
}

// Spare memory is freed, in one world alone.
pub fn compacting_is_unseen(edit a: Tables, b: Tables, asn: Asn) -> ProofOnly<Bool> fails nothing {
  proved require look_alike(a, b, asn)
  claim result

  a.compact_offers()
  proof_only(look_alike(a, b, asn))
}

// A route is forgotten, in one world alone.
pub fn forgetting_is_unseen(edit a: Tables, b: Tables, asn: Asn, block: Block) -> ProofOnly<Bool>
    fails nothing {
  proved require look_alike(a, b, asn)
  claim result

  a.note_forgotten(block)
  proof_only(look_alike(a, b, asn))
}

// The member has the same blocks waiting for an update, in the same order.
pub fn backlogs_are_the_same(a: Tables, b: Tables, asn: Asn) -> Bool fails nothing {
  proved require look_alike(a, b, asn)
  claim result

  in_a = a.stale_blocks(asn)
  in_b = b.stale_blocks(asn)
  proof one_address_order(in_a, in_b)
  in_a == in_b
}

pub fn updates_are_the_same(
  edit a: Tables,
  edit b: Tables,
  asn: Asn,
  block: Block,
) -> ProofOnly<Bool> fails nothing {
  proved require look_alike(a, b, asn)
  claim result

  proof if a.member_of(asn) is some(member) {
    withheld_offers_are_ignored(
      member,
      block,
      offers_in(a.offers, block),
      offers_in(b.offers, block),
    )
  }

  in_a = a.take_update(asn, block)
  in_b = b.take_update(asn, block)
  proof_only(in_a == in_b and look_alike(a, b, asn))
}

// The member's table lists the same blocks in the same order, with the same route to each.
pub fn listings_are_the_same(a: Tables, b: Tables, asn: Asn, block: Block) -> Bool fails nothing {
  proved require look_alike(a, b, asn)
  claim result

  in_a = a.blocks_of(asn).filter(each => a.route_of(asn, each) is not none)
  in_b = b.blocks_of(asn).filter(each => b.route_of(asn, each) is not none)
  proof one_address_order(in_a, in_b)
  in_a == in_b and a.route_of(asn, block) == b.route_of(asn, block)
}

// A `why` is judged by the same policy, even during a reload. exchange/why.stet goes on from here.
pub proof fn policies_to_explain_are_the_same(a: Tables, b: Tables, asn: Asn, block: Block) {
  require look_alike(a, b, asn) and a.has_feed(asn) and not a.is_stale(asn, block)
  claim a.member_to_explain(asn, block) == b.member_to_explain(asn, block)

  are_up_to_date_alike(a, b, asn, block)
}
