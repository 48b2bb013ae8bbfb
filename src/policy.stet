// A member's filters and preferences, as the config file gives them.
import json { Json }
import ./route { Asn, Block, Label, Route }

pub const default_preference = 100

// What a member makes of a route. A higher preference wins.
pub type Verdict = reject | prefer(Int)

Verdict is Json

pub type PrefixLength = Int where 0 <= it <= 128

// A rule matches a route that meets every condition that it has.
pub data Rule is Json {
  within: List<Block>? = none,        // The block is inside one of these, or is one of them.
  longer_than: PrefixLength? = none,  // The block's prefix has more bits than this.
  from: List<Asn>? = none,            // One of these announced it.
  through: List<Asn>? = none,         // One of these is anywhere in its path.
  origin: List<Asn>? = none,          // Its path ends at one of these.
  label: Label? = none,               // It has this label.
  then: Verdict,
}

fn Rule.matches(self, block: Block, route: Route) -> Bool {
  if @within is some(outer) and not outer.any(each => each.contains_net(block)) { return false }
  if @longer_than is some(length) and block.prefix_length <= length { return false }
  if @from is some(networks) and not networks.has(route.announcer()) { return false }
  if @through is some(networks) and not networks.any(each => route.path.has(each)) { return false }
  if @origin is some(networks) and not networks.has(route.origin()) { return false }
  if @label is some(label) and not route.labels.has(label) { return false }
  true
}

// The first rule that matches decides.
pub fn judge(policy: [Rule], block: Block, route: Route) -> Verdict {
  rule =
    policy.first_where(rule => rule.matches(block, route)) else return :prefer(default_preference)
  rule.then
}
