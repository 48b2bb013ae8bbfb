// The work that no session does.
import shared_state
import tasks
import ./exchange { Shared, batch_size, departures_changed }
import ./route { Asn }

const interval = 1s

// Runs until it's canceled.
pub fn run() {
  _ = tasks.all(() => keep_doing(clear_departures), () => keep_doing(review_penalties))
}

// Work that's stopped, as it may be when memory is short, is tried again.
fn keep_doing(work: concurrent fn()) {
  while not tasks.is_canceled() {
    tasks.isolated(work) catch why {
      Log.line("upkeep was stopped: {why}")
      _ = tasks.sleep(interval)
    }
  }
}

fn review_penalties() {
  _ = tasks.sleep(interval)
  while tasks.yield_now()
      and shared_state.read(Shared, state => state.has_due_review(Clock.monotonic())) {
    shared_state.change(Shared, (state, tx) => state.review_penalties(edit tx, Clock.monotonic()))
  }
}

fn clear_departures() {
  _ = departures_changed.wait_until(forever, () => not departing_members().is_empty())
  for asn in departing_members() { withdraw_routes(asn) }
}

fn departing_members() -> List<Asn> {
  shared_state.read(Shared, state => state.departing_members())
}

// `finish_departure` alone would do, but it would hold every session up for a large table. The
// member can't join while it's departing, so it announces nothing between these changes.
fn withdraw_routes(asn: Asn) {
  blocks = shared_state.read(Shared, state => state.announced_blocks(asn))
  for batch in blocks.chunks(batch_size) {
    shared_state.change(Shared, (state, tx) => {
      now = Clock.monotonic()
      for block in batch { state.withdraw(edit tx, asn, block, now) }
    })

    if not tasks.yield_now() { return }
  }

  shared_state.change(
    Shared,
    (state, tx) => state.finish_departure(edit tx, asn, Clock.monotonic()),
  )
}
