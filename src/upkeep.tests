import random
import ./damping { Damping }
import ./route { Offer }
import ./samples
import ./tables { Update }

// Has a member join, announce this many routes and leave.
fn come_and_go(asn: Asn, route_count: Size) {
  shared_state.change(Shared, (state, tx) => {
    :joined(ticket) = state.join(asn, "token") else panic("it's the first session")
    for i in 0..route_count {
      block = samples.block("{asn}.{i / 256}.{i % 256}.0/24")
      expect state.announce(edit tx, asn, block, samples.offer([asn]), Clock.monotonic())
        is :accepted
    }

    state.end_session(edit tx, ticket)
  })
}

// Whether nobody who is still departing has fallen more than a batch behind another.
fn is_fair(route_counts: [Size]) -> Bool {
  withdrawn =
    List.filled_by(route_counts.size, at => route_counts[at] - announced_blocks(Asn(at + 1)).size)
  departing_members().all(asn => withdrawn.all(count => count <= withdrawn[asn - 1] + batch_size))
}

fn three_members(damping: Damping = Damping {}) -> shared_state.SharedState<exchange.Exchange> {
  members = List.filled_by(3, at => samples.member(Asn(at + 1)).value)
  exchange.new(samples.roster(members, damping), 1 << 30)
}

test "departures share upkeep's time, whatever their sizes and their order"
    with Shared = three_members() {
  route_counts = List.filled_by(3, _ => Size(each(0, 1, 2 * batch_size + 1)))
  for at, count in route_counts { come_and_go(Asn(at + 1), count) }
  always(() => is_fair(route_counts), () => { _ = tasks.within(10s, run) })
  expect departing_members().is_empty()
}

fn has_updates() -> Bool {
  shared_state.read(Shared, state => state.tables.has_stale_blocks(2))
}

fn take_updates() -> List<Update> {
  shared_state.change(Shared, (state, _) => state.take_updates(2, state.tables.stale_blocks(2)))
}

// Returns the updates that member 2 gets while upkeep runs, if it takes each as soon as it can.
fn updates_during_upkeep(time: Duration) -> List<Update> {
  _ = take_updates()
  var updates = List<Update>()
  _ = tasks.within(
    time,
    () => tasks.cancel_when(() => {
      while exchange.session_news.wait_until(forever, has_updates) { updates += take_updates() }
    }, run),
  )

  updates
}

fn updates_for_departure(routes: [(Block, Offer)]) -> List<Update> {
  with Shared = three_members() {
    ticket = shared_state.change(Shared, (state, tx) => {
      _ = state.join(2, "token")
      :joined(ticket) = state.join(1, "token") else panic("it's the first session")
      for (block, offer) in routes {
        expect state.announce(edit tx, 1, block, offer, Clock.monotonic()) is :accepted
      }

      ticket
    })

    shared_state.change(Shared, (state, tx) => state.end_session(edit tx, ticket))
    updates_during_upkeep(10s)
  }
}

// Returns over a batch of member 1's routes in any order, and those few that member 2 may hear of.
fn draw_routes(seed: u64) -> (List<(Block, Offer)>, List<(Block, Offer)>) {
  var rng = random.new(seed)
  var routes = List.filled_by(Size(batch_size + 1 + rng.below(batch_size)), i => {
    never_to: List<Asn> = if rng.below(20) == 0 { [] } else { [2] }
    (samples.block("10.{i / 256}.{i % 256}.0/24"), samples.offer([1], never_to: never_to))
  })

  rng.shuffle(edit routes)
  (routes, routes.filter(((_, offer)) => offer.audience.includes(2)))
}

test "a departure's updates are the same with and without withheld routes" (seed: u64) {
  (routes, visible) = draw_routes(seed)
  updates = updates_for_departure(routes)
  expect updates.size == visible.size and updates == updates_for_departure(visible)
}

fn updates_for_return(routes: [(Block, Offer)]) -> List<Update> {
  with Shared = three_members(Damping { half_life_seconds: 1 }) {
    shared_state.change(Shared, (state, tx) => {
      for asn in [1, 2] { _ = state.join(Asn(asn), "token") }
      now = Clock.monotonic()
      for (block, offer) in routes {
        for _ in 0..3 {
          _ = state.announce(edit tx, 1, block, offer, now)
          state.withdraw(edit tx, 1, block, now)
        }

        expect state.announce(edit tx, 1, block, offer, now) is :suppressed(_)
      }
    })

    updates_during_upkeep(4s)
  }
}

test "suppressed routes return in the same order with and without withheld ones" (seed: u64) {
  (routes, visible) = draw_routes(seed)
  updates = updates_for_return(routes)
  expect updates.size == visible.size and updates == updates_for_return(visible)
}
