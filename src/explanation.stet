// Explains one member's route to one block, by what became of each route that it may hear of.
import ./member { Member }
import ./policy { deciding_rule, judge }
import ./route { Asn, Block, Offer, Route }

// A suppression lasts until upkeep ends it, so `suppressed_until` may have passed.
pub data Announced { offer: Offer, suppressed_until: MonotonicTime? = none }

// An eligible route has its preference, and a damped one the time until its return is due.
pub type Standing = eligible(Int) | rejected | damped(Duration)

// `rule` is the index of the rule that decided, if any matched.
pub data Finding { route: Frozen<Route>, standing: Standing, rule: Int? }

// Returns the eligible routes, best first, then the rejected ones and then the damped ones.
pub fn explain(
  member: Member,
  block: Block,
  routes: [Announced],
  now: MonotonicTime,
) -> List<Finding> {
  var findings = routes.filter_map(announced => announced.finding_for(member, block, now))
  findings.sort_by(finding => finding.place())
  findings
}

// Returns none if the member mustn't be sent the route, even as an explanation.
fn Announced.finding_for(self, member: Member, block: Block, now: MonotonicTime) -> Finding? {
  route = @offer.route
  if route.path.has(member.asn) or not @offer.audience.includes(member.asn) { return none }
  standing: Standing = match (judge(member.policy, block, route.value), @suppressed_until) {
    (:reject, _) => :rejected
    (:prefer(_), some(end)) => :damped(max(end - now, 0s))
    (:prefer(preference), none) => :eligible(preference)
  }

  Finding { route, standing, rule: deciding_rule(member.policy, block, route.value) }
}

fn Finding.place(self) -> (Int, Int, Int, Asn) {
  match @standing {
    // The lowest Int can't simply be negated.
    :eligible(preference) => (0, -1 - preference, @route.path.size, @route.announcer())
    :rejected => (1, 0, 0, @route.announcer())
    :damped(_) => (2, 0, 0, @route.announcer())
  }
}
