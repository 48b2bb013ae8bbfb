// Announcing and withdrawing routes.
part of exchange

pub type Refusal = wrong_first_network | block_not_allowed | too_many_blocks | server_full

// A suppressed route is kept, and is offered after that long, unless it flaps again.
pub type Outcome = accepted | suppressed(Duration) | refused(Refusal)

// Replaces the member's route to a block. A refused announcement withdraws the earlier one, which
// the member no longer stands by, and which may have had a wider audience.
pub fn Exchange.announce(
  edit self,
  edit tx: Tx,
  asn: Asn,
  block: Block,
  offer: Offer,
  now: MonotonicTime,
) -> Outcome {
  require @tables.has_feed(asn)
  claim differ_only_at(self, old self, asn, block)
  claim if result is :accepted {
    @tables.has_offer(block, offer)
  } else {
    @has_no_offer_from(asn, block)
  }

  // It's refused if there's a reason to, and only for a reason that's true.
  claim match result {
    :refused(reason) => (old self).has_grounds(reason, asn, block, offer)
    else => every reason: Refusal { not (old self).has_grounds(reason, asn, block, offer) }
  }

  // The penalty follows the tags, and the outcome says whether the route is then suppressed.
  claim if result is :refused(_) {
    is_withdrawn(self, old self, asn, block, now)
  } else {
    earlier = (old self).entry(asn, block)
    @entry(asn, block).offer == offer
      and @entry(asn, block).penalty == @roster.damping.after_announcement(
        earlier.penalty_as_of(now),
        earlier.retagging(offer, asn),
        now,
      )
      and if @entry(asn, block).penalty?.suppressed_until is some(end) {
        result == :suppressed(end - now)
      } else {
        result is :accepted
      }
  }

  // Announcing a withdrawn route again, or changing only the path or the labels, is free.
  claim if result is not :refused(_) {
    earlier = (old self).entry(asn, block)
    (earlier.offer is some(replaced) and replaced.audience != offer.audience)
      or @entry(asn, block).penalty == earlier.penalty_as_of(now)
  }

  // No announcement gets a route out of a suppression, or suppresses one that had no penalty.
  claim if (old self).entry(asn, block).penalty?.suppressed_until is some(end) and now < end {
    @entry(asn, block).penalty?.suppressed_until is not none
  }

  claim if (old self).entry(asn, block).penalty is none {
    @entry(asn, block).penalty?.suppressed_until is none
  }

  // Tags never take a route from a network at no cost.
  claim every other: Asn {
    if (old self).entry(asn, block).offer is some(replaced)
        and not @roster.forbids(asn, block)
        and other != asn
        and is_withheld(offer, other)
        and not is_withheld(replaced, other) {
      @entry(asn, block).penalty is not none
    }
  }

  // Whatever it sends, a member gets no block that isn't its to announce, and no more than its
  // quota.
  claim @roster.member(asn).may_announce.holds(block) or @entry(asn, block).offer is none
  claim @block_count(asn) <= max((old self).block_count(asn), @roster.member(asn).max_blocks)

  if @refusal(asn, block, offer) is some(reason) {
    @withdraw(edit tx, asn, block, now)
    return :refused(reason)
  }

  earlier = @entry(asn, block)
  change = earlier.retagging(offer, asn)
  penalty = @roster.damping.after_announcement(earlier.penalty_as_of(now), change, now)
  @store(edit tx, asn, block, Entry { offer, penalty })
  if penalty?.suppressed_until is some(end) { :suppressed(end - now) } else { :accepted }
}

spec fn Exchange.has_grounds(self, reason: Refusal, asn: Asn, block: Block, offer: Offer) -> Bool {
  earlier = @entry(asn, block)
  match reason {
    :wrong_first_network => offer.route.path[0] != asn
    :block_not_allowed => not @roster.member(asn).may_announce.holds(block)
    :too_many_blocks => earlier.offer is none
      and earlier.penalty is none
      and @block_count(asn) >= @roster.member(asn).max_blocks
    :server_full => {
      growth = @room.cost(offer) - earlier.cost(@room)
      (not @room.fits_in_common(growth) and growth > @room.part_left(asn))
        or (@room.memory is :exhausted and earlier.offer != offer)
    }
  }
}

fn Exchange.refusal(self, asn: Asn, block: Block, offer: Offer) -> Refusal? {
  if offer.route.announcer() != asn { return :wrong_first_network }
  if not @roster.member(asn).may_announce.has(block) { return :block_not_allowed }

  earlier = @entry(asn, block)
  if earlier.is_empty() and @block_count(asn) >= @roster.member(asn).max_blocks {
    return :too_many_blocks
  }

  if @is_too_full(asn, earlier, offer) { :server_full } else { none }
}

pub fn Exchange.withdraw(edit self, edit tx: Tx, asn: Asn, block: Block, now: MonotonicTime) {
  claim differ_only_at(self, old self, asn, block)
  claim @has_no_offer_from(asn, block) and is_withdrawn(self, old self, asn, block, now)

  earlier = @entry(asn, block)
  if earlier.offer is none { return }

  // A route that a reload has forbidden is no flap, even if it goes before the reload gets to it.
  penalty = if @roster.forbids(asn, block) {
    earlier.penalty
  } else {
    @roster.damping.penalize(earlier.penalty, :withdrawal, now)
  }

  @store(edit tx, asn, block, Entry { penalty })
}

// Whether `after` has `before`'s route to a block withdrawn, and penalized if there was one, unless
// a reload had forbidden it.
spec fn is_withdrawn(
  after: Exchange,
  before: Exchange,
  asn: Asn,
  block: Block,
  now: MonotonicTime,
) -> Bool {
  earlier = before.entry(asn, block)
  after.entry(asn, block).offer is none
    and after.entry(asn, block).penalty
      == if earlier.offer is none or before.roster.forbids(asn, block) {
        earlier.penalty
      } else {
        before.roster.damping.penalize(earlier.penalty, :withdrawal, now)
      }
}

// Whether `b` is withheld from a network that `a` isn't. No line has room to name every network.
spec fn shuts_out(a: Offer, b: Offer, announcer: Asn) -> Bool {
  (a.audience.only.size == 0 and b.audience.only.size > 0) or any asn: Asn {
    asn != announcer and is_withheld(b, asn) and not is_withheld(a, asn)
  }
}

fn Entry.retagging(self, later: Offer, announcer: Asn) -> Retagging {
  claim result.narrows == (@offer is some(earlier) and shuts_out(earlier, later, announcer))
  claim result.widens == (@offer is some(earlier) and shuts_out(later, earlier, announcer))

  earlier = @offer else return Retagging {}
  Retagging {
    narrows: earlier.audience.reaches_beyond(later.audience.value, announcer),
    widens: later.audience.reaches_beyond(earlier.audience.value, announcer),
  }
}
