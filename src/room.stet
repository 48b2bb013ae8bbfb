// Divides the memory for routes into common room, and a part for each member. It counts estimated
// bytes, since measuring the process can't tell whose they are.
import shared_state { Table, Visitor }
import ./route { Asn, Offer }

pub const bytes_per_stale_block = 128  // This allows for a table that has just doubled.

// These come from measuring the built server. test/room.py fails if they're much too low.
const bytes_per_entry = 480  // This includes a penalty and its reviews, so a flap needs no room.
const bytes_per_offer = 250
const bytes_per_network = 6
const bytes_per_label = 48  // and its text, with half as much again for rounding by the allocator

pub type Room {
  pub readonly member_count: Size,
  pub readonly part: Size,
  common: Size,
  held: Int = 0,  // all that the server holds
  // Memory also goes on things that aren't counted here, such as the routes that a slow member
  // keeps alive. If no more than the parts is left, the common room is full whatever `held` says.
  is_memory_low: Bool = false,
  // What each member has added, less what it has freed, since everything last fitted in the common
  // room. It can be negative, so that nobody else can take what a member has freed.
  taken: Table<Asn, Int> = Table(),
}
  // Nobody takes more than its part.
  claim every asn: Asn { (@taken.get(asn) else 0) <= @part }
  // Every part is whole while everything fits in the common room.
  claim every asn: Asn { @is_memory_low or @held > @common or not @taken.has(asn) }

// Holds a quarter of `size` back, in equal parts.
pub fn Room.new(size: Size, member_count: Size) -> Room {
  part = if member_count == 0 { 0 } else { size / 4 / member_count }
  Room { member_count, part, common: size - size / 4 }
}

pub fn Room.visit_tables(edit self, edit visitor: Visitor) { @taken.visit(edit visitor) }

pub fn Room.held_back(self) -> Int { @part * @member_count }

// The room that a member takes for a block, with this offer or with only a penalty.
pub fn Room.cost(self, offer: Offer?) -> Int {
  // So a withdrawal never needs room.
  spec least = bytes_per_entry + @member_count * bytes_per_stale_block
  claim if offer is none { result == least } else { result > least }

  entry_size = bytes_per_entry + @member_count * bytes_per_stale_block
  Offer { route, audience } = offer else return entry_size
  network_count = route.path.size + audience.only.size + audience.never_to.size
  labels_size = route.labels.sum(label => bytes_per_label + label.size + label.size / 2)
  entry_size + bytes_per_offer + network_count * bytes_per_network + labels_size
}

pub fn Room.fits_in_common(self, growth: Int) -> Bool {
  not @is_memory_low and @held + growth <= @common
}

pub fn Room.part_left(self, asn: Asn) -> Int { @part - (@taken.get(asn) else 0) }

pub fn Room.fits(self, asn: Asn, growth: Int) -> Bool {
  claim result or growth > 0

  @fits_in_common(growth) or growth <= @part_left(asn)
}

// Whether every other member's part has just what it had, or is whole again.
pub spec fn spares_others(after: Room, before: Room, asn: Asn) -> Bool {
  after.part == before.part and every other: Asn {
    other == asn or after.taken.get(other) == before.taken.get(other) or not after.taken.has(other)
  }
}

// Counts what a member has added, or with a negative `growth` what it has freed.
pub fn Room.record(edit self, asn: Asn, growth: Int) {
  require @fits(asn, growth)
  claim spares_others(self, old self, asn)
  claim @part_left(asn)
    == if (old self).fits_in_common(growth) { @part } else { (old self).part_left(asn) - growth }

  if @fits_in_common(growth) { @renew_parts() } else { @taken.get_or_insert(asn, 0) += growth }
  @held += growth
}

pub fn Room.note_memory(edit self, is_low: Bool) {
  claim every asn: Asn { spares_others(self, old self, asn) }

  if not is_low and @held <= @common { @renew_parts() }
  @is_memory_low = is_low
}

fn Room.renew_parts(edit self) { @taken = Table() }
