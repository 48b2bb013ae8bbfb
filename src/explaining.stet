// Answers a member that asks why it has the route that it has.
part of exchange

// The update has to be sent first. The findings then agree with the member's table.
pub data Answer { update: Update?, findings: List<Finding> }

// A block may change at any wait, so its last update is taken in the same step that explains it.
pub fn Exchange.answer_why(edit self, asn: Asn, block: Block, now: MonotonicTime) -> Answer {
  // Taking one that isn't waiting would apply a reload's new policy ahead of its turn.
  update = if @tables.is_stale(asn, block) { @tables.take_update(asn, block) } else { none }
  member = @tables.member_to_explain(asn, block)
  Answer { update, findings: explain(member.value, block, @routes_to(block), now) }
}

// Suppressed routes aren't in the tables, so this asks each announcer.
fn Exchange.routes_to(self, block: Block) -> List<Announced> {
  @announcers.keys().filter_map(asn => {
    entry = @entry(asn, block)
    Announced { offer: try entry.offer, suppressed_until: entry.penalty?.suppressed_until }
  })
}
