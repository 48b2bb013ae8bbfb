// Explains one member's route to one block, by what became of each route that it may hear of.
import ./choice { best_route, has_one_from_each, is_allowed, is_better, is_withheld }
import ./member { Member }
import ./policy { deciding_rule, judge }
import ./route { Asn, Block, Offer, Route }

// A suppression lasts until upkeep ends it, so `suppressed_until` may have passed.
pub data Announced { offer: Offer, suppressed_until: MonotonicTime? = none }

// An eligible route has its preference, and a damped one the time until its return is due.
pub type Standing = eligible(Int) | rejected | damped(Duration)

// `rule` is the index of the rule that decided, if any matched.
pub data Finding { route: Frozen<Route>, standing: Standing, rule: Int? }

// These are the rules as README.md words them. Only claims use them.

pub spec fn may_be_shown(offer: Offer, asn: Asn) -> Bool {
  not offer.route.path.has(asn) and not is_withheld(offer, asn)
}

pub spec fn Finding.describes(
  self,
  announced: Announced,
  member: Member,
  block: Block,
  now: MonotonicTime,
) -> Bool {
  verdict = judge(member.policy, block, @route.value)
  @route == announced.offer.route
    and @rule == deciding_rule(member.policy, block, @route.value)
    and match @standing {
      :eligible(preference) => verdict == :prefer(preference) and announced.suppressed_until is none
      :rejected => verdict is :reject
      :damped(wait) => verdict is :prefer(_)
        and announced.suppressed_until is some(end)
        and wait == if now < end { end - now } else { 0s }
    }
}

spec fn Finding.may_precede(self, later: Finding, member: Member, block: Block) -> Bool {
  match (@standing, later.standing) {
    (:eligible(_), :eligible(_)) => not is_better(later.route.value, @route.value, member, block)
    (:rejected, :rejected) | (:damped(_), :damped(_)) => @route.path[0] <= later.route.path[0]
    (:eligible(_), _) | (:rejected, :damped(_)) => true
    else => false
  }
}

pub spec fn chosen_route(findings: [Finding]) -> Frozen<Route>? {
  if findings.first() is some(first) and first.standing is :eligible(_) {
    first.route
  } else {
    none
  }
}

// Returns the eligible routes, best first, then the rejected ones and then the damped ones.
pub fn explain(
  member: Member,
  block: Block,
  routes: [Announced],
  now: MonotonicTime,
) -> List<Finding> {
  // There's a true finding for each route that the member may be shown, and no other.
  claim result.size == routes.count(announced => may_be_shown(announced.offer, member.asn))
  claim every announced in routes {
    not may_be_shown(announced.offer, member.asn)
      or any finding in result { finding.describes(announced, member, block, now) }
  }

  claim every finding in result {
    any announced in routes {
      may_be_shown(announced.offer, member.asn) and finding.describes(announced, member, block, now)
    }
  }

  claim every j in 0..result.size {
    every i in 0..j { result[i].may_precede(result[j], member, block) }
  }

  // There are no ties, so the order can't show how the routes were stored.
  claim if has_no_announcer_twice(routes) {
    result.strictly_sorted((a, b) => a.place() < b.place())
  }

  var findings = routes.filter_map(announced => announced.finding_for(member, block, now))
  prove if has_no_announcer_twice(routes) {
    every j in 0..findings.size {
      every i in 0..j { findings[i].route.path[0] != findings[j].route.path[0] }
    }
  }

  findings.sort_by(finding => finding.place())
  prove if has_no_announcer_twice(routes) {
    every j in 0..findings.size {
      every i in 0..j { findings[i].route.path[0] != findings[j].route.path[0] }
    }
  }

  findings
}

// Returns none if the member mustn't be sent the route, even as an explanation.
fn Announced.finding_for(self, member: Member, block: Block, now: MonotonicTime) -> Finding? {
  route = @offer.route
  if route.path.has(member.asn) or not @offer.audience.includes(member.asn) { return none }
  standing: Standing = match (judge(member.policy, block, route.value), @suppressed_until) {
    (:reject, _) => :rejected
    (:prefer(_), some(end)) => :damped(max(end - now, 0s))
    (:prefer(preference), none) => :eligible(preference)
  }

  Finding { route, standing, rule: deciding_rule(member.policy, block, route.value) }
}

fn Finding.place(self) -> (Int, Int, Int, Asn) {
  match @standing {
    // The lowest Int can't simply be negated.
    :eligible(preference) => (0, -1 - preference, @route.path.size, @route.announcer())
    :rejected => (1, 0, 0, @route.announcer())
    :damped(_) => (2, 0, 0, @route.announcer())
  }
}

// The explanation ranks routes by itself, and yet agrees with the choice among those in use.
pub proof fn explains_the_choice(
  member: Member,
  block: Block,
  routes: [Announced],
  in_use: [Offer],
  now: MonotonicTime,
) {
  require has_one_from_each(in_use)
  require every offer: Offer { in_use.has(offer) == routes.has(Announced { offer }) }
  claim chosen_route(explain(member, block, routes, now)) == best_route(member, block, in_use)

  // Without these steps, the proof needs the longer search.
  findings = explain(member, block, routes, now)
  prove every finding in findings {
    if finding.standing is :eligible(_) {
      any offer in in_use {
        offer.route == finding.route and is_allowed(offer, member, block)
      }
    }
  }

  prove every offer in in_use {
    if is_allowed(offer, member, block) {
      any finding in findings {
        finding.route == offer.route and finding.standing is :eligible(_)
      }
    }
  }

  prove every finding in findings {
    if finding.standing is :eligible(_) {
      chosen_route(findings) is some(chosen)
        and not is_better(finding.route.value, chosen.value, member, block)
    }
  }
}

pub spec fn has_no_announcer_twice(routes: [Announced]) -> Bool {
  every j in 0..routes.size {
    every i in 0..j {
      routes[i].offer.route.path[0] != routes[j].offer.route.path[0]
    }
  }
}

// Routes that are withheld from a member make no difference to what it's told, or to the order.
pub proof fn withheld_routes_are_unexplained(
  member: Member,
  block: Block,
  a: [Announced],
  b: [Announced],
  now: MonotonicTime,
) {
  require has_no_announcer_twice(a), has_no_announcer_twice(b)
  require every each: Announced {
    is_withheld(each.offer, member.asn) or a.has(each) == b.has(each)
  }

  claim explain(member, block, a, now) == explain(member, block, b, now)

  same_members_sorted(
    explain(member, block, a, now),
    explain(member, block, b, now),
    (x, y) => x.place() < y.place(),
  )
}
