// The things that members tell each other about.

// A network's number (its autonomous system number). Zero is reserved.
pub type Asn = u32 where it > 0

pub fn parse_asn(text: Str) -> Asn? { Asn.of(try u32.of(try text.parse_digits(10))) }

// The chain of networks that leads to a block, from the announcer to the block's origin.
pub type AsPath = List<Asn> where it.size > 0

// All that a member is told about the way to a block.
pub data Route { path: AsPath }

pub fn Route.announcer(self) -> Asn { @path[0] }

// Who may hear of a route. If `only` is empty, that's everyone who isn't in `never_to`.
pub data Audience { only: List<Asn> = [], never_to: List<Asn> = [] }

pub fn Audience.includes(self, member: Asn) -> Bool {
  if @never_to.has(member) { false } else { @only.is_empty() or @only.has(member) }
}

// A route as it was announced. The audience is kept apart from the route, so that members don't
// learn who else hears of it.
pub data Offer { route: Frozen<Route>, audience: Audience = Audience {} }
