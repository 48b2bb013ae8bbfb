// The things that members tell each other about.
import addr

// An address block, such as 192.0.2.0/24 or 2001:db8::/32.
pub type Block = addr.Net

// Whether a block is one of these, or is inside one.
pub spec fn is_within(block: Block, outer_blocks: [Block]) -> Bool {
  any outer in outer_blocks {
    outer.prefix_length <= block.prefix_length
      and addr.shares_prefix(outer.first, outer.prefix_length, block.first)
  }
}

// IPv4 comes before IPv6, and a block before those inside it.
pub fn address_key(block: Block) -> (Int, u64, u64, Int) {
  match block.first {
    :v4(address) => (4, 0, address, block.prefix_length)
    :v6(high, low) => (6, high, low, block.prefix_length)
  }
}

pub spec fn is_in_address_order(blocks: [Block]) -> Bool {
  blocks.strictly_sorted((a, b) => address_key(a) < address_key(b))
}

// Blocks that are in address order can't tell which came first.
pub proof fn one_address_order(a: [Block], b: [Block]) {
  require is_in_address_order(a), is_in_address_order(b)
  require every block: Block { a.has(block) == b.has(block) }
  claim a == b

  same_members_sorted(a, b, (x, y) => address_key(x) < address_key(y))
}

// Sorts blocks, and drops any repeats.
pub fn in_address_order(take blocks: List<Block>) -> List<Block> {
  claim is_in_address_order(result)
  claim every block: Block { result.has(block) == (old blocks).has(block) }

  blocks.sort_by(block => address_key(block))
  blocks.dedup()
  blocks
}

// A network's number (its autonomous system number). Zero is reserved.
pub type Asn = u32 where it > 0

pub fn parse_asn(text: Str) -> Asn? { Asn.of(try u32.of(try text.parse_digits(10))) }

// The chain of networks that leads to a block, from the announcer to the block's origin.
pub type AsPath = List<Asn> where it.size > 0

// A word that an announcer puts on a route, for other members' policies to match.
pub type Label = Text where is_label(it), "must be lower-case letters, digits and hyphens"

fn is_label(text: Str) -> Bool {
  not text.is_empty() and text.bytes.all(byte => byte is 'a'..='z' | '0'..='9' | '-')
}

// All that a member is told about the way to a block.
pub data Route { path: AsPath, labels: List<Label> = [] }

pub fn Route.announcer(self) -> Asn { @path[0] }

pub fn Route.origin(self) -> Asn { @path[@path.size - 1] }

// Who may hear of a route. If `only` is empty, that's everyone who isn't in `never_to`.
pub data Audience { only: List<Asn> = [], never_to: List<Asn> = [] }

pub fn Audience.includes(self, member: Asn) -> Bool {
  if @never_to.has(member) { false } else { @only.is_empty() or @only.has(member) }
}

// Whether `other` shuts out a network, besides the announcer, that this audience lets in. A first
// `only` always does, since a line has no room to name every network.
pub fn Audience.reaches_beyond(self, other: Audience, announcer: Asn) -> Bool {
  if @only.is_empty() and not other.only.is_empty() { return true }
  suspects: [Asn] = if @only.is_empty() { other.never_to } else { @only }
  suspects.any(asn => asn != announcer and @includes(asn) and not other.includes(asn))
}

// A route as it was announced. The audience is kept apart from the route, so that members don't
// learn who else hears of it.
//
// Keep every part Frozen. A block's offers are copied whenever one of them changes, even by a
// withdrawal, and the memory that's reserved for that doesn't allow for their size.
pub data Offer { route: Frozen<Route>, audience: Frozen<Audience> = Frozen.of(Audience {}) }
