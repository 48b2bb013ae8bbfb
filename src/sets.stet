// The config's lists, which may be very long, in a form that's quick to search. Each is read from a
// JSON list, in any order and with any repeats.
import addr
import ./route { Asn, Block, address_key, in_address_order, is_in_address_order, is_within }

pub type AsnSet { ascending: List<Asn> }
  claim @ascending.is_sorted()

pub spec fn AsnSet.holds(self, asn: Asn) -> Bool { @ascending.has(asn) }

pub fn AsnSet.new(listed: [Asn]) -> AsnSet {
  claim every asn: Asn { result.holds(asn) == listed.has(asn) }

  AsnSet { ascending: listed.sorted() }
}

pub fn AsnSet.has(self, asn: Asn) -> Bool {
  claim result == @holds(asn)

  @ascending.get(@ascending.partition_point(each => each < asn)) == asn
}

pub AsnSet is StandIn {
  fn stand_in(self) -> List<Asn> { copy @ascending }

  fn from_stand_in(take listed: List<Asn>) -> AsnSet? { AsnSet(listed) }
}

// Some blocks, and all those inside them.
pub type BlockSet { outer: List<Block>, prefix_lengths: List<Int> }
  claim is_in_address_order(@outer)
  claim every block in @outer {
    is_well_formed(block) and @prefix_lengths.has(block.prefix_length)
  }

// This is true of every block that `addr` makes. Only `Net.new` tells the prover so, which is why
// `BlockSet.new` remakes each block.
spec fn is_well_formed(block: Block) -> Bool {
  addr.is_network_start(block.first, block.prefix_length)
}

// An address is in just one block of each length.
proof fn one_block_of_each_length(block: Block, address: addr.Addr) {
  claim if is_well_formed(block) and addr.shares_prefix(block.first, block.prefix_length, address) {
    addr.Net.new(address, block.prefix_length) == block
  }
}

pub spec fn BlockSet.holds(self, block: Block) -> Bool { is_within(block, @outer) }

pub fn BlockSet.new(listed: [Block]) -> BlockSet {
  claim if every each in listed { is_well_formed(each) } {
    every block: Block { result.holds(block) == is_within(block, listed) }
  }

  prove every each in listed {
    if is_well_formed(each) { addr.Net.new(each.first, each.prefix_length) == each }
  } by {
    one_block_of_each_length(each, each.first)
  }

  remade = listed.map(
    each => addr.Net.new(each.first, each.prefix_length) else panic("a block's length is valid")
  )
  var outer = in_address_order(remade)
  outer.shrink_to_fit()  // `Roster.room_left` doesn't count spare capacity.
  prove if every each in listed { is_well_formed(each) } {
    every each in outer { listed.has(each) }
  }

  prove every each in listed { not is_well_formed(each) or outer.has(each) }
  var prefix_lengths = List<Int>()
  for block in outer { prefix_lengths.push_unique(block.prefix_length) }
  BlockSet { outer, prefix_lengths }
}

pub fn BlockSet.has(self, block: Block) -> Bool {
  claim result == @holds(block)

  prove every each in @outer {
    if addr.shares_prefix(each.first, each.prefix_length, block.first) {
      addr.Net.new(block.first, each.prefix_length) == each
    }
  } by {
    one_block_of_each_length(each, block.first)
  }

  @prefix_lengths.any(length => {
    length <= block.prefix_length
      and addr.Net.new(block.first, length) is some(around)
      and @lists(around)
  })
}

// Whether this has a block that `other` doesn't.
pub fn BlockSet.reaches_beyond(self, other: BlockSet) -> Bool {
  @outer != other.outer and @outer.any(block => not other.lists(block) and not other.has(block))
}

fn BlockSet.lists(self, block: Block) -> Bool {
  claim result == @outer.has(block)

  @outer.get(@outer.partition_point(each => address_key(each) < address_key(block))) == block
}

pub BlockSet is StandIn {
  fn stand_in(self) -> List<Block> { copy @outer }

  fn from_stand_in(take listed: List<Block>) -> BlockSet? { BlockSet(listed) }
}
