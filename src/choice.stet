// Chooses one member's route to one block.
import ./route { Asn, Offer, Route }

// The rules, as the spec words them. Only claims use these.

pub spec fn is_withheld(offer: Offer, member: Asn) -> Bool {
  offer.audience.never_to.has(member)
    or (offer.audience.only.size > 0 and not offer.audience.only.has(member))
}

spec fn is_allowed(offer: Offer, member: Asn) -> Bool {
  not offer.route.path.has(member) and not is_withheld(offer, member)
}

spec fn is_better(a: Route, b: Route) -> Bool {
  if a.path.size != b.path.size { a.path.size < b.path.size } else { a.path[0] < b.path[0] }
}

// Returns the best of the routes that the member may have. Each offer is filtered before it's
// compared, so one that's hidden from the member can't hide another.
pub fn best_route(member: Asn, offers: [Offer]) -> Frozen<Route>? {
  claim if result is some(best) {
    any offer in offers { offer.route == best and is_allowed(offer, member) }
  }

  claim every offer in offers {
    if is_allowed(offer, member) {
      result is some(best) and not is_better(offer.route.value, best.value)
    }
  }

  var best: Frozen<Route>? = none
  for offer in offers {
    if offer.route.path.has(member) or not offer.audience.includes(member) { continue }
    if best is some(leader) and not (rank(offer.route.value) < rank(leader.value)) { continue }
    best = offer.route
  }

  best
}

// The lowest rank wins. A block has one route from each announcer, so there are no ties.
fn rank(route: Route) -> (Int, Asn) { (route.path.size, route.announcer()) }
