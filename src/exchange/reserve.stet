// The memory that has to be kept free.
part of exchange

// The further memory that the feeds would need if every member fell behind on every block. It has
// to be kept free, since withdrawals and joins make feeds grow too, and a server that had run out
// couldn't even end a session.
pub fn Exchange.memory_to_reserve(self) -> Int {
  @tables.growth_left(@room.member_count, @room.block_count, @forgotten_count)
}

// Memory is low if, besides that reserve, less of it is free than the members' parts add up to.
pub fn Exchange.note_memory(edit self, is_low: Bool) { @room.note_memory(is_low) }
