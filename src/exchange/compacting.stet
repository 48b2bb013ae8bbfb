// Frees the memory that's still held for blocks that have gone.
part of exchange

fn Announcer.is_oversized(self) -> Bool { @entries.is_oversized_for(@entries.rows.size()) }

// A withdrawn block keeps its room, so its row among the offers is still counted.
fn Exchange.has_oversized_offers(self) -> Bool { @tables.has_oversized_offers(@room.block_count) }

// The memory that `compact` needs while it runs, or none if it has nothing to do.
pub fn Exchange.memory_to_compact(self) -> Int? {
  var sizes =
    @announcers.keys_where((_, announcer) => announcer.is_oversized()).map(asn => @block_count(asn))
  if @has_oversized_offers() { sizes.push(@room.block_count) }
  if sizes.is_empty() { none } else { sizes.sum() * bytes_per_rebuilt_row }
}

// Frees the memory that's been kept for blocks that the room no longer counts.
pub fn Exchange.compact(edit self) {
  claim have_same_members(self, old self) and identical(@room, old @room)
  claim have_same_entries(@announcers, old @announcers)

  if @has_oversized_offers() { @tables.compact_offers() }
  compact_announcers(edit @announcers)
}

fn compact_announcers(edit announcers: Table<Asn, Announcer>) {
  claim have_same_contents(announcers, old announcers)

  for asn in announcers.keys_where((_, announcer) => announcer.is_oversized()) {
    invariant have_same_contents(announcers, old announcers)

    announcers.at_to_edit(asn).entries.rebuild()
  }
}
