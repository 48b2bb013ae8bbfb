// Rereads the config and the tokens at each SIGHUP, and sees each reload through.
import net { Reload }
import shared_state
import tasks
import ./exchange { Aftermath, Shared, batch_size, departures_changed }
import ./route { Asn, Block, in_address_order }
import ./setup { Sources }

const retry_interval = 1s

// Runs until it's canceled. Any SIGHUPs that come during a reload cause one more.
pub fn run(sources: Sources, capacity: Size) {
  var seen = 0
  while Reload.wait(seen) is :again(count) {
    seen = count
    reload(sources, capacity)
  }
}

fn reload(sources: Sources, capacity: Size) {
  tasks.isolated(() => switch(sources, capacity)) catch why {
    // Work may be stopped even after its change, so only the state can say what happened.
    if aftermath() is none { return Console.line("reload failed: {why}") }
  }

  // There's no going back now, so work that's stopped is tried again.
  while aftermath() is some(work) {
    if tasks.is_canceled() { return }
    tasks.isolated(() => settle(work.value)) catch why {
      Log.line("a reload was held up: {why}")
      _ = tasks.sleep(retry_interval)
    }
  }

  Console.print("reloaded")
}

fn aftermath() -> Frozen<Aftermath>? { shared_state.read(Shared, state => state.aftermath) }

fn switch(sources: Sources, capacity: Size) {
  roster = sources.load(is_reload: true)
  room_size = roster.room_left(capacity)
  shared_state.change(Shared, (state, tx) => {
    revoked = state.seats.revoked_by(roster.value)
    if state.switch_to(edit tx, roster, room_size, revoked) is some(objection) { fail objection }
  })
}

// Routes go before new policies are applied, so that a policy doesn't choose one that's about to
// go.
fn settle(work: Aftermath) {
  drop_forbidden_routes(work.restricted)
  for asn in work.departing {
    _ = departures_changed.wait_until(
      forever,
      () => not shared_state.read(Shared, state => state.departing_members().has(asn)),
    )
  }

  for asn in shared_state.read(Shared, state => state.tables.connected_members()) {
    if tasks.yield_now() { rescan(asn) }
  }

  // Once it's canceled, the steps above give up.
  if tasks.is_canceled() { return }
  shared_state.change(Shared, (state, tx) => state.finish_reload(edit tx))
}

// Going by address keeps a withheld route from showing in the order of anyone's lines. It also
// takes a block's forbidden routes together, so none of them is sent as a second choice.
fn drop_forbidden_routes(restricted: [Asn]) {
  for batch in forbidden_blocks(restricted).chunks(batch_size) {
    if not tasks.yield_now() { return }
    shared_state.change(Shared, (state, tx) => {
      for asn in restricted { state.drop_forbidden(edit tx, asn, batch, Clock.monotonic()) }
    })
  }
}

fn forbidden_blocks(restricted: [Asn]) -> List<Block> {
  roster = shared_state.read(Shared, state => state.roster)
  var forbidden = Set<Block>()
  for asn in restricted {
    blocks = shared_state.read(Shared, state => state.announced_blocks(asn))
    for batch in blocks.chunks(batch_size) {
      if not tasks.yield_now() { return [] }
      forbidden.extend(batch.filter(block => roster.forbids(asn, block)))
    }
  }

  in_address_order(forbidden.keys())
}

// `finish_rescan` alone would do, but it would hold every session up for a large table. The blocks
// are in address order, so the updates' order doesn't show a withheld route.
fn rescan(asn: Asn) {
  if not shared_state.read(Shared, state => state.tables.needs_rescan(asn)) { return }
  blocks = shared_state.read(Shared, state => state.tables.blocks_of(asn))
  for batch in blocks.chunks(batch_size) {
    if not tasks.yield_now() { return }
    shared_state.change(Shared, (state, tx) => state.rejudge(edit tx, asn, batch))
  }

  shared_state.change(Shared, (state, tx) => state.finish_rescan(edit tx, asn))
}
