// Divides the memory for routes into common room, and a part for each member. It counts estimated
// bytes, since measuring the process can't tell whose they are.
import shared_state { Table, Visitor }
import ./metered { bytes_per_stale_row }
import ./route { Asn, Offer }

pub const bytes_per_stale_block = 2 * bytes_per_stale_row  // for a table that has just doubled

// These come from measuring the built server. test/room.py fails if they're much too low.
const bytes_per_entry = 480  // This includes a penalty, so a flap needs no room.
const bytes_per_offer = 250
const bytes_per_network = 6
const bytes_per_label = 48  // and its text, with half as much again for rounding by the allocator

// What a member has added, less what it has freed, since everything last fitted in the common room.
// It can be negative, so that nobody else can take what a member has freed.
type Taken {
  bytes: Int = 0,
  blocks: Int = 0,
  // A reload may leave a part smaller than what was taken from it. The excess is kept out of
  // `bytes`, so that the member can still use again what it frees.
  excess: Int = 0,
}

// How much real memory was last measured to be free, as exchange/reserve.stet explains. Unless it's
// ample, the common room is full whatever it holds.
pub type Memory = ample | low | exhausted

pub type Room {
  pub readonly size: Size,
  pub readonly member_count: Size,
  pub readonly part: Size,
  common: Size,
  held: Int = 0,                      // all that the server holds
  pub readonly block_count: Int = 0,  // the routes and withdrawn blocks in `held`
  pub readonly memory: Memory = :ample,
  taken: Table<Asn, Taken> = Table(),
}
  // Nobody takes more than its part.
  claim every asn: Asn { (@taken.get(asn)?.bytes else 0) <= @part }
  // Every part is whole while everything fits in the common room.
  claim every asn: Asn {
    @memory is not :ample or @held > @common or not @taken.has(asn)
  }

// Holds a quarter of `size` back, in equal parts.
pub fn Room.new(size: Size, member_count: Size) -> Room {
  part = if member_count == 0 { 0 } else { size / 4 / member_count }
  Room { size, member_count, part, common: size - size / 4 }
}

pub fn Room.visit_tables(edit self, edit visitor: Visitor) { @taken.visit(edit visitor) }

pub fn Room.held_back(self) -> Int { @part * @member_count }

// The room that a member takes for a block, with this offer or with only a penalty.
pub fn Room.cost(self, offer: Offer?) -> Int {
  // So a withdrawal never needs room.
  spec least = bytes_per_entry + @member_count * bytes_per_stale_block
  claim if offer is none { result == least } else { result > least }

  entry_size = bytes_per_entry + @member_count * bytes_per_stale_block
  Offer { route, audience } = offer else return entry_size
  network_count = route.path.size + audience.only.size + audience.never_to.size
  labels_size = route.labels.sum(label => bytes_per_label + label.size + label.size / 2)
  entry_size + bytes_per_offer + network_count * bytes_per_network + labels_size
}

pub fn Room.fits_in_common(self, growth: Int) -> Bool {
  @memory is :ample and @held + growth <= @common
}

pub fn Room.part_left(self, asn: Asn) -> Int { @part - (@taken.get(asn)?.bytes else 0) }

pub fn Room.fits(self, asn: Asn, growth: Int) -> Bool {
  claim result or growth > 0

  @fits_in_common(growth) or growth <= @part_left(asn)
}

// Whether every other member's part has just what it had, or is whole again.
pub spec fn spares_others(after: Room, before: Room, asn: Asn) -> Bool {
  after.part == before.part and every other: Asn {
    other == asn or after.taken.get(other) == before.taken.get(other) or not after.taken.has(other)
  }
}

// Counts the bytes and blocks that a member has added, which are negative if it has freed them.
pub fn Room.record(edit self, asn: Asn, growth: Int, new_blocks: Int = 0) {
  require @fits(asn, growth)
  claim spares_others(self, old self, asn)
  claim @part_left(asn)
    == if (old self).fits_in_common(growth) { @part } else { (old self).part_left(asn) - growth }

  if @fits_in_common(growth) {
    @renew_parts()
  } else {
    edit taken = @taken.get_or_insert(asn, Taken {})
    taken.bytes += growth
    taken.blocks += new_blocks
  }

  @held += growth
  @block_count += new_blocks
}

// Returns the room for a new config, with all that's held counted again at its sizes.
pub fn Room.resized(self, size: Size, member_count: Size) -> Room {
  spec fresh = Room(size, member_count)
  spec extra = (member_count - @member_count) * bytes_per_stale_block
  claim result.part == fresh.part and result.common == fresh.common
  claim result.member_count == member_count and result.held == @held + @block_count * extra

  // It renews no part, unless everything now fits in the common room.
  claim result.fits_in_common(0) or every asn: Asn {
    used(result.taken.get(asn), 0) == used(@taken.get(asn), extra)
  }

  block_growth = (member_count - @member_count) * bytes_per_stale_block
  room = Room {
    ..Room(size, member_count),
    held: @held + @block_count * block_growth,
    block_count: @block_count,
    memory: @memory,
  }

  if room.fits_in_common(0) { return room }

  takers = @taken.keys()
  prove every asn: Asn { takers.has(asn) or @taken.get(asn) is none }
  var recounted = Table<Asn, Taken>()
  for at, asn in takers {
    invariant every each: Asn {
      used(recounted.get(each), 0)
        == if takers[..at].has(each) { used(@taken.get(each), extra) } else { 0 }
    }

    Taken { bytes, blocks, excess } = @taken.at(asn)
    total = bytes + excess + blocks * block_growth
    recounted.put(asn, Taken {
      bytes: min(total, room.part),
      blocks,
      excess: max(total - room.part, 0),
    })
  }

  Room { ..room, taken: recounted }
}

// What a member has used of its part, if each of its blocks counts as `extra` more.
spec fn used(taken: Taken?, extra: Int) -> Int {
  if taken is some(found) { found.bytes + found.excess + found.blocks * extra } else { 0 }
}

pub fn Room.holds_all_in_common(self) -> Bool { @held <= @common }

// Whether a larger config has taken memory that routes are using. Up to a twentieth of the room is
// let pass, since it may take a somewhat larger config to stop a leak on a full server.
pub fn Room.is_overrun_since(self, earlier: Room) -> Bool {
  @held > @size and @size < earlier.size - earlier.size / 20
}

pub fn Room.note_memory(edit self, memory: Memory) {
  claim every asn: Asn { spares_others(self, old self, asn) }

  if memory is :ample and @held <= @common { @renew_parts() }
  @memory = memory
}

fn Room.renew_parts(edit self) { @taken = Table() }
