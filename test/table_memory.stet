// Measures the facts about the library's Table that src/metered.stet and the memory reserve rest
// on. If this fails after an upgrade of the toolchain, README.md's sizes have to be worked out
// again.
import addr
import json
import shared_state { SharedState }
import ../src/exchange { free_memory }
import ../src/member { Member }
import ../src/metered { bytes_per_stale_row }
import ../src/route { Asn, Offer, Route }
import ../src/tables { Tables }

shared port Shared = SharedState<Tables>

const feed_count = 16

fn offer_blocks(count: Int) {
  offer = Offer { route: Frozen.of(Route { path: [100] }) }
  for i in 0..count {
    block = addr.parse_net("10.{i >> 16}.{(i >> 8) & 255}.{i & 255}") else panic("it's an address")
    shared_state.change(Shared, (tables, _) => tables.set_offer(100, block, offer))
  }
}

// Has each member take updates, in a session's batches, until it's this far behind.
fn catch_up_to(stale_count: Size) {
  for asn in 1..=feed_count {
    stale = shared_state.read(Shared, tables => tables.stale_blocks(Asn(asn)))
    for batch in stale[stale_count..].chunks(500) {
      shared_state.change(Shared, (tables, _) => {
        for block in batch { _ = tables.take_update(Asn(asn), block) }
      })
    }
  }
}

// Panics unless the feeds have taken what they say that they have, to within a tenth of `scale`.
fn check(free_before: Int, scale: Int) {
  expected_bytes = shared_state.read(Shared, tables => {
    var bytes = 0
    tables.each_backlog((_, capacity) => { bytes += capacity * bytes_per_stale_row })
    bytes
  })

  measured_bytes = free_before - free_memory()
  if (measured_bytes - expected_bytes).abs() > scale / 10 {
    panic("the feeds' tables don't take the memory that src/metered.stet says")
  }
}

fn main() {
  // The first just fills a table, and the second just doubles it.
  for block_count in [65_536, 65_537] {
    with Shared = shared_state.new(Tables(), Tables.visit_tables) {
      offer_blocks(block_count)
      free_before = free_memory()
      for asn in 1..=feed_count {
        member = json.decode_strict<Member>("\{\"asn\": {asn}, \"may_announce\": []}")
        shared_state.change(Shared, (tables, _) => tables.open_feed(Frozen.of(member)))
      }

      for stale_count in [block_count, 1, 0] {
        catch_up_to(Size(stale_count))
        check(free_before, scale: feed_count * block_count * bytes_per_stale_row)
      }
    }
  }
}
