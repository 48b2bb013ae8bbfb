// 1200 bytes are common, and each of four members has a part of 100.
fn small_room() -> Room { Room(1600, 4) }

fn Room.has_just(self, asn: Asn, bytes: Int) -> Bool {
  @fits(asn, bytes) and not @fits(asn, bytes + 1)
}

test "the common room is used first, and then a member's own part, however much it holds" {
  var room = small_room()
  expect room.has_just(1, 1200)
  room.record(1, 1200)
  expect room.has_just(1, 100)
  room.record(1, 100)
  expect room.has_just(1, 0) and room.has_just(2, 100)
}

test "what a member frees is its own to use again, until every part is whole" {
  var room = small_room()
  room.record(1, 1200)
  for asn in 1..=3 { room.record(Asn(asn), 100) }
  room.record(1, -299)
  expect room.has_just(1, 299) and room.has_just(2, 0) and room.has_just(4, 100)
  room.record(1, -1)
  for asn in 1..=4 { expect room.has_just(Asn(asn), 100) }
}

test "the common room is full for as long as memory is low" {
  var room = small_room()
  room.note_memory(each(Memory.low, Memory.exhausted))
  room.record(1, 60)
  expect room.has_just(1, 40) and room.has_just(2, 100)
  room.note_memory(:ample)
  expect room.has_just(1, 1140) and room.part_left(1) == 100
}

test "resizing to the same sizes changes nothing" {
  var room = small_room()
  room.record(1, 1200, new_blocks: 2)
  room.record(1, 70, new_blocks: 1)
  room = room.resized(1600, 4)
  expect room.held == 1270 and room.has_just(1, 30) and room.has_just(2, 100)
}

test "what's held, and what's taken from a part, is counted again for fewer members" {
  var room = Room(16_000, 4)
  room.record(1, 12_000, new_blocks: 2)
  room.record(2, 1000, new_blocks: 1)
  room = room.resized(16_000, 3)
  expect room.held == 13_000 - 3 * 128
  expect room.has_just(2, 1333 - (1000 - 128)) and room.has_just(3, 1333)
  room = room.resized(16_000, 1)
  expect room.has_just(2, 4000)  // Everything fits in the common room now.
}

test "a part that shrinks and grows again isn't renewed, and what's freed can be used again" {
  var room = small_room()
  room.record(1, 1200)
  room.record(1, 100)
  room = room.resized(800, 4)
  expect room.has_just(1, 0) and room.has_just(2, 50)
  room.record(1, -10)
  expect room.has_just(1, 10)
  expect room.resized(1600, 4).has_just(1, 10)
}

test "a config may have no members" { expect Room(1600, 0).held_back() == 0 }

type MemberNumber = Int where 1 <= it <= 4

test "members never hold more than there is, and one that holds little always has room" (
  changes: List<(MemberNumber, i8)>,
) {
  var room = small_room(), holdings = [1100, 0, 0, 0]
  room.record(1, holdings[0])
  for (member, growth) in changes.repeat(5) {
    wanted = holdings[member - 1] + growth
    if wanted < 0 { continue }
    if room.fits(Asn(member), growth) {
      room.record(Asn(member), growth)
      holdings[member - 1] = wanted
    } else {
      expect wanted > 100
    }

    expect holdings.sum() <= 1600
  }
}
