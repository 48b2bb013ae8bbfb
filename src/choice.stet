// Chooses one member's route to one block.
import ./member { Member }
import ./policy { judge }
import ./route { Asn, Block, Offer, Route }

// These are the rules as the spec words them. Only claims use them.

pub spec fn is_withheld(offer: Offer, asn: Asn) -> Bool {
  offer.audience.never_to.has(asn)
    or (offer.audience.only.size > 0 and not offer.audience.only.has(asn))
}

pub spec fn is_allowed(offer: Offer, member: Member, block: Block) -> Bool {
  not offer.route.path.has(member.asn)
    and not is_withheld(offer, member.asn)
    and judge(member.policy, block, offer.route.value) is not :reject
}

pub spec fn is_better(a: Route, b: Route, member: Member, block: Block) -> Bool {
  :prefer(for_a) = judge(member.policy, block, a) else return false
  :prefer(for_b) = judge(member.policy, block, b) else return true
  if for_a != for_b { return for_a > for_b }
  if a.path.size != b.path.size { a.path.size < b.path.size } else { a.path[0] < b.path[0] }
}

// Returns the best of the routes that the member may have. Each offer is filtered before it's
// compared, so one that's hidden from the member can't hide another.
pub fn best_route(member: Member, block: Block, offers: [Offer]) -> Frozen<Route>? {
  claim if result is some(best) {
    any offer in offers { offer.route == best and is_allowed(offer, member, block) }
  }

  claim every offer in offers {
    if is_allowed(offer, member, block) {
      result is some(best) and not is_better(offer.route.value, best.value, member, block)
    }
  }

  var leader: Candidate? = none
  for at, offer in offers {
    invariant if leader is some(best) {
      judge(member.policy, block, best.route.value) == :prefer(best.preference)
    }

    invariant every seen in offers[..at] {
      if is_allowed(seen, member, block) {
        leader is some(best) and not is_better(seen.route.value, best.route.value, member, block)
      }
    }

    if offer.route.path.has(member.asn) or not offer.audience.includes(member.asn) { continue }
    :prefer(preference) = judge(member.policy, block, offer.route.value) else continue
    candidate = Candidate { route: offer.route, preference }
    if leader is some(other) and not candidate.beats(other) { continue }
    leader = candidate
  }

  leader?.route
}

pub spec fn has_one_from_each(offers: [Offer]) -> Bool {
  every a in offers {
    every b in offers { a.route.path[0] != b.route.path[0] or a == b }
  }
}

// Offers that are withheld from a member make no difference to its route.
pub proof fn withheld_offers_are_ignored(member: Member, block: Block, a: [Offer], b: [Offer]) {
  require has_one_from_each(a)
  require every offer in a { is_withheld(offer, member.asn) or b.has(offer) }
  require every offer in b { is_withheld(offer, member.asn) or a.has(offer) }
  claim best_route(member, block, a) == best_route(member, block, b)
}

type Candidate { route: Frozen<Route>, preference: Int }

// A block has one route from each announcer, so there are no ties.
fn Candidate.beats(self, other: Candidate) -> Bool {
  if @preference != other.preference { return @preference > other.preference }
  (@route.path.size, @route.announcer()) < (other.route.path.size, other.route.announcer())
}
