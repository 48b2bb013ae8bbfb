import ./samples

// Has a member join, announce this many routes and leave.
fn come_and_go(asn: Asn, route_count: Size) {
  shared_state.change(Shared, (state, tx) => {
    :joined(ticket) = state.join(asn, "token") else panic("it's the first session")
    for i in 0..route_count {
      block = samples.block("{asn}.{i / 256}.{i % 256}.0/24")
      expect state.announce(edit tx, asn, block, samples.offer([asn]), Clock.monotonic())
        is :accepted
    }

    state.end_session(edit tx, ticket)
  })
}

// Whether nobody who is still departing has fallen more than a batch behind another.
fn is_fair(route_counts: [Size]) -> Bool {
  withdrawn =
    List.filled_by(route_counts.size, at => route_counts[at] - announced_blocks(Asn(at + 1)).size)
  departing_members().all(asn => withdrawn.all(count => count <= withdrawn[asn - 1] + batch_size))
}

fn three_members() -> shared_state.SharedState<exchange.Exchange> {
  exchange.new(samples.roster(List.filled_by(3, at => samples.member(Asn(at + 1)).value)), 1 << 30)
}

test "departures share upkeep's time, whatever their sizes and their order"
    with Shared = three_members() {
  route_counts = List.filled_by(3, _ => Size(each(0, 1, 2 * batch_size + 1)))
  for at, count in route_counts { come_and_go(Asn(at + 1), count) }
  always(() => is_fair(route_counts), () => { _ = tasks.within(10s, run) })
  expect departing_members().is_empty()
}
