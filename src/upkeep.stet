// The work that no session does.
import shared_state
import tasks
import ./exchange { Shared, batch_size, departures_changed }
import ./route { Asn }

const retry_interval = 1s

// Runs until it's canceled. Work that's stopped, as it may be when memory is short, is tried again.
pub fn run() {
  while not tasks.is_canceled() {
    _ = departures_changed.wait_until(forever, () => not departing_members().is_empty())
    tasks.isolated(() => {
      for asn in departing_members() { withdraw_routes(asn) }
    }) catch why {
      Log.line("upkeep was stopped: {why}")
      _ = tasks.sleep(retry_interval)
    }
  }
}

fn departing_members() -> List<Asn> {
  shared_state.read(Shared, state => state.departing_members())
}

// The member can't join while it's departing, so it announces nothing between these changes.
fn withdraw_routes(asn: Asn) {
  blocks = shared_state.read(Shared, state => state.announced_blocks(asn))
  for batch in blocks.chunks(batch_size) {
    shared_state.change(Shared, (state, tx) => {
      for block in batch { state.withdraw(edit tx, asn, block) }
    })

    if not tasks.yield_now() { return }
  }

  shared_state.change(Shared, (state, tx) => state.finish_departure(edit tx, asn))
}
