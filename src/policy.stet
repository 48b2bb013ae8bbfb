// A member's filters and preferences, as the config file gives them.
import json { Json }
import ./route { Block, Label, Route }
import ./sets { AsnSet, BlockSet }

pub const default_preference = 100

// What a member makes of a route. A higher preference wins.
pub type Verdict = reject | prefer(Int)

Verdict is Json

pub type PrefixLength = Int where 0 <= it <= 128

// A rule matches a route that meets every condition that it has.
pub data Rule is Json {
  within: BlockSet? = none,           // The block is inside one of these, or is one of them.
  longer_than: PrefixLength? = none,  // The block's prefix has more bits than this.
  from: AsnSet? = none,               // One of these announced it.
  through: AsnSet? = none,            // One of these is anywhere in its path.
  origin: AsnSet? = none,             // Its path ends at one of these.
  label: Label? = none,               // It has this label.
  then: Verdict,
}

// This is README.md's table of conditions. Only claims use it.
spec fn meets_conditions(rule: Rule, block: Block, route: Route) -> Bool {
  path = route.path
  (rule.within is not some(outer) or outer.holds(block))
    and (rule.longer_than is not some(bits) or block.prefix_length > bits)
    and (rule.from is not some(announcers) or announcers.holds(path[0]))
    and (rule.through is not some(networks) or any hop in path { networks.holds(hop) })
    and (rule.origin is not some(origins) or origins.holds(path[path.size - 1]))
    and (rule.label is not some(label) or route.labels.has(label))
}

fn Rule.matches(self, block: Block, route: Route) -> Bool {
  claim result == meets_conditions(self, block, route)

  if @within is some(outer) and not outer.has(block) { return false }
  if @longer_than is some(length) and block.prefix_length <= length { return false }
  if @from is some(networks) and not networks.has(route.announcer()) { return false }
  if @through is some(networks) and not route.path.any(hop => networks.has(hop)) { return false }
  if @origin is some(networks) and not networks.has(route.origin()) { return false }
  if @label is some(label) and not route.labels.has(label) { return false }
  true
}

// The first rule that matches decides.
pub fn judge(policy: [Rule], block: Block, route: Route) -> Verdict {
  claim every at, rule in policy {
    if meets_conditions(rule, block, route)
        and every earlier in policy[..at] { not meets_conditions(earlier, block, route) } {
      result == rule.then
    }
  }

  claim if every rule in policy { not meets_conditions(rule, block, route) } {
    result == :prefer(100)
  }

  // A member never loses a route unless it asked to.
  claim if result is :reject {
    any rule in policy {
      rule.then is :reject and meets_conditions(rule, block, route)
    }
  }

  at = deciding_rule(policy, block, route) else return :prefer(default_preference)
  policy[at].then
}

// The index of the first rule that matches.
pub fn deciding_rule(policy: [Rule], block: Block, route: Route) -> Int? {
  claim result == policy.find_where(rule => meets_conditions(rule, block, route))

  policy.find_where(rule => rule.matches(block, route))
}
