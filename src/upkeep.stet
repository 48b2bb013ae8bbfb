// The work that no session does.
import cores
import shared_state
import tasks
import server/config
import ./exchange { Shared, batch_size, departures_changed }
import ./route { Asn, Block, address_key, in_address_order }

const interval = 1s

// Runs until it's canceled.
pub fn run() {
  _ = tasks.all(
    () => keep_doing(clear_departures),
    () => keep_doing(review_penalties),
    () => keep_doing(free_spare_memory),
  )
}

// Work that's stopped, as it may be when memory is short, is tried again.
fn keep_doing(work: concurrent fn()) {
  while not tasks.is_canceled() {
    tasks.isolated(work) catch why {
      Log.line("upkeep was stopped: {why}")
      _ = tasks.sleep(interval)
    }
  }
}

// Going by address keeps a withheld route from showing in the order of anyone's lines. A block's
// routes return together, so none is sent while a better one waits for the next batch.
fn review_penalties() {
  _ = tasks.sleep(interval)
  now = Clock.monotonic()
  if not shared_state.read(Shared, state => state.has_due_review(now)) { return }

  unsorted = shared_state.read(Shared, state => state.due_reviews(now))
  due = cores.compute(() => unsorted.sorted_by(((_, block)) => address_key(block))) else return
  for batch in due.chunks_by(((_, block)) => block).list().chunks(batch_size) {
    if not tasks.yield_now() { return }
    shared_state.change(Shared, (state, tx) => {
      for routes in batch {
        for (asn, block) in routes { state.review(edit tx, asn, block, now) }
      }
    })
  }

  shared_state.change(Shared, (state, _) => state.schedule_reviews(now))
}

fn free_spare_memory() {
  _ = tasks.sleep(interval)
  bytes = shared_state.read(Shared, state => state.memory_to_compact()) else return
  if config.has_memory_for_growth(bytes) {
    shared_state.change(Shared, (state, _) => state.compact())
  }
}

// Departing members take turns, so that a small one doesn't wait for a large one. None can join
// while it's departing, so it announces nothing between its turns.
//
// Routes go in address order, as sessions send them. Otherwise a member could see where each batch
// ends, and so how many of its routes were withheld.
fn clear_departures() {
  _ = departures_changed.wait_until(forever, () => not departing_members().is_empty())
  var blocks_left = Map<Asn, List<Block>>()  // with the next at the end
  while not departing_members().is_empty() {
    for asn in departing_members() {
      if not blocks_left.has(asn) {
        unsorted = announced_blocks(asn)
        blocks_left[asn] = cores.compute(() => in_address_order(unsorted).reversed()) else return
      }

      edit blocks = blocks_left[asn]
      if blocks.size > batch_size {
        withdraw_batch(asn, blocks.split_off(blocks.size - batch_size))
      } else {
        finish_departure(asn)
        blocks_left.swap_remove(asn)
      }

      if not tasks.yield_now() { return }
    }
  }
}

fn departing_members() -> List<Asn> {
  shared_state.read(Shared, state => state.departing_members())
}

fn announced_blocks(asn: Asn) -> List<Block> {
  shared_state.read(Shared, state => state.announced_blocks(asn))
}

// `finish_departure` alone would do, but it would hold every session up for a large table.
fn withdraw_batch(asn: Asn, blocks: [Block]) {
  shared_state.change(Shared, (state, tx) => {
    now = Clock.monotonic()
    for block in blocks { state.withdraw(edit tx, asn, block, now) }
  })
}

fn finish_departure(asn: Asn) {
  shared_state.change(
    Shared,
    (state, tx) => state.finish_departure(edit tx, asn, Clock.monotonic()),
  )
}
