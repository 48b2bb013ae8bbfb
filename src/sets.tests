import json

type Digit = Int where 1 <= it <= 9

test "a set of networks has just those that were listed" (listed: List<Digit>) {
  set = json.decode_strict<AsnSet>(json.encode(listed))
  for asn in 1..=10 { expect set.has(Asn(asn)) == listed.any(each => each == asn) }
}

// With so few bits, blocks often repeat and nest.
data Sketch { is_v6: Bool, top_byte: u8, prefix_length: Digit }

fn Sketch.block(self) -> Block {
  address: addr.Addr = if @is_v6 { :v6(u64(@top_byte) << 56, 0) } else { :v4(u32(@top_byte) << 24) }
  addr.Net.new(address, @prefix_length - 1) else panic("the length is at most 8")
}

test "a set of blocks has just those that were listed, and those inside them" (
  listed: List<Sketch>,
  asked: List<Sketch>,
) {
  outer = listed.map(each => each.block())
  set = json.decode_strict<BlockSet>(json.encode(outer))
  for block in outer + asked.map(each => each.block()) {
    expect set.has(block) == outer.any(each => each.contains_net(block))
  }
}

test "a set reaches beyond another just if it has a block that the other doesn't" (
  first: List<Sketch>,
  second: List<Sketch>,
) {
  (a, b) = (first.map(each => each.block()), second.map(each => each.block()))
  expect BlockSet(a).reaches_beyond(BlockSet(b))
    == a.any(block => not b.any(each => each.contains_net(block)))
  expect not BlockSet(a).reaches_beyond(BlockSet(a + b))
}
