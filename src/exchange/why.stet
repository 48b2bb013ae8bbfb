// Answers a member that asks why it has the route that it has.
part of exchange

// The update has to be sent first. The findings then agree with the member's table.
pub data Answer { update: Update?, findings: List<Finding> }

// A block may change at any wait, so its last update is taken in the same step that explains it.
pub fn Exchange.answer_why(edit self, asn: Asn, block: Block, now: MonotonicTime) -> Answer {
  // The chosen route is the one that the member's updates give it, and there's none if they don't.
  claim chosen_route(result.findings) == @tables.route_of(asn, block)
  claim @tables.sent_to(asn)
    == (old @tables).sent_to(asn) + if result.update is some(update) { [update] } else { [] }

  // A route that's shown doesn't contain the member, and is announced now and not withheld from it.
  claim @may_show(result.findings, asn, block)

  // The findings are for all such routes, by the current policy once a reload has applied that.
  claim @tables.needs_rescan(asn)
    or result.findings == explain(@roster.member(asn), block, @routes_to(block), now)

  // Asking does nothing but take an update that was waiting.
  claim identical(self, Exchange { ..old self, tables: @tables })
  claim (old @tables).is_stale(asn, block) or identical(self, old self)

  // Taking one that isn't waiting would apply a reload's new policy ahead of its turn.
  update = if @tables.has_stale_block(asn, block) { @tables.take_update(asn, block) } else { none }
  Answer { update, findings: @findings(asn, block, now) }
}

spec fn Exchange.may_show(self, findings: [Finding], asn: Asn, block: Block) -> Bool {
  every finding in findings {
    @entry(finding.route.path[0], block).offer is some(offer)
      and offer.route == finding.route
      and may_be_shown(offer, asn)
  }
}

fn Exchange.findings(self, asn: Asn, block: Block, now: MonotonicTime) -> List<Finding> {
  claim @tables.is_stale(asn, block) or chosen_route(result) == @tables.route_of(asn, block)
  claim @may_show(result, asn, block)

  member = @tables.member_to_explain(asn, block)
  routes = @routes_to(block)
  proof explains_the_choice(member.value, block, routes, @tables.offers_for(block), now)
  explain(member.value, block, routes, now)
}

spec fn Exchange.has_announced(self, block: Block, announced: Announced) -> Bool {
  entry = @entry(announced.offer.route.path[0], block)
  entry.offer == announced.offer and entry.penalty?.suppressed_until == announced.suppressed_until
}

// Suppressed routes aren't in the tables, so this asks each announcer.
fn Exchange.routes_to(self, block: Block) -> List<Announced> {
  claim every each: Announced { result.has(each) == @has_announced(block, each) }
  claim has_no_announcer_twice(result)

  announcers = @announcers.keys()
  prove every asn: Asn { announcers.has(asn) or @announcers.get(asn) is none }
  prove announcers.all_distinct(asn => asn)
  var routes = List<Announced>()
  for at, asn in announcers {
    invariant every each: Announced {
      routes.has(each)
        == (@has_announced(block, each) and announcers[..at].has(each.offer.route.path[0]))
    }

    invariant has_no_announcer_twice(routes)

    entry = @entry(asn, block)
    offer = entry.offer else continue
    prove offer.route.path[0] == asn and not announcers[..at].has(asn)
    routes.push(Announced { offer, suppressed_until: entry.penalty?.suppressed_until })
  }

  routes
}

// As in secrecy.stet, two worlds differ in what's withheld from the member, suppressed or not.
pub proof fn findings_are_the_same(
  a: Exchange,
  b: Exchange,
  asn: Asn,
  block: Block,
  now: MonotonicTime,
) {
  require look_alike(a.tables, b.tables, asn)
  require a.tables.has_feed(asn) and not a.tables.is_stale(asn, block)
  require every each: Announced {
    is_withheld(each.offer, asn) or a.has_announced(block, each) == b.has_announced(block, each)
  }

  claim a.findings(asn, block, now) == b.findings(asn, block, now)

  policies_to_explain_are_the_same(a.tables, b.tables, asn, block)
  member = a.tables.member_to_explain(asn, block)
  withheld_routes_are_unexplained(member.value, block, a.routes_to(block), b.routes_to(block), now)
}
