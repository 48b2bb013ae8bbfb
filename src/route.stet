// The things that members tell each other about.

// A network's number (its autonomous system number). Zero is reserved.
pub type Asn = u32 where it > 0

pub fn parse_asn(text: Str) -> Asn? { Asn.of(try u32.of(try text.parse_digits(10))) }
