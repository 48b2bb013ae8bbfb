// When a route is refused as `server-full`.
//
// The room counts each route at README.md's sizes, and a route has to fit there. But memory also
// goes on what the room can't count, such as the replaced routes that a slow member keeps alive,
// and freed memory that's in pieces. So it's measured before each announcement:
//
//   What's free                     Memory      What's refused
//   the reserve and all the parts   ample       what fits neither the common room nor its own part
//   the reserve                     low         what doesn't fit its own part
//   less than that                  exhausted   any new or changed route, as a last resort
part of exchange

fn Exchange.is_too_full(self, asn: Asn, earlier: Entry, offer: Offer) -> Bool {
  not @room.fits(asn, @room.cost(offer) - earlier.cost(@room))
    or (@room.memory is :exhausted and earlier.offer != offer)
}

// A change can't measure memory, so call this just before one, and pass the answer to
// `note_memory`.
pub fn measure_memory() -> Memory {
  (reserve, parts) = shared_state.read(Shared, state => (state.reserve(), state.room.held_back()))
  if config.has_memory_for_growth(reserve + parts) { return :ample }
  if config.has_memory_for_growth(reserve) { :low } else { :exhausted }
}

pub fn Exchange.note_memory(edit self, memory: Memory) { @room.note_memory(memory) }

// The further bytes that the feeds would need if every member fell behind on every route. They have
// to be kept free, since withdrawals and joins make feeds grow too, and a server that had run out
// couldn't even end a session.
fn Exchange.reserve(self) -> Int {
  // Rival routes to a block share a row, but each feed may keep its own list of them.
  row_count = @room.block_count - @tables.rival_count
  var bytes = @room.member_count * @tables.rival_count * bytes_per_stale_row

  // Each member may need all of those rows, less the memory that its feed already has. One that's
  // behind may also have rows for blocks that the room no longer counts.
  var absent_count: Int = @room.member_count
  @tables.each_backlog((size, capacity) => {
    most_rows = row_count + min(@tables.forgotten_count, size)
    bytes += max(most_rows * bytes_per_stale_block - capacity * bytes_per_stale_row, 0)
    absent_count -= 1
  })

  bytes + absent_count * row_count * bytes_per_stale_block
}

// How many more bytes the server may keep. The library only says whether a given number would fit,
// so this finds the largest, a bit at a time.
pub fn free_memory() -> Size {
  var bytes: Size = 0
  for bit in reverse 0..48 {
    if config.has_memory_for_growth(bytes + (1 << bit)) { bytes += 1 << bit }
  }

  bytes
}
