// What the operator has agreed with one member network.
import json { Json }
import ./policy { Rule }
import ./route { Asn }
import ./sets { BlockSet }

pub data Member is Json {
  asn: Asn,
  may_announce: BlockSet,        // It may announce these blocks, and any inside them.
  max_blocks: Size = 1_000_000,  // This counts withdrawn blocks too, while they have a penalty.
  policy: List<Rule> = [],
}

// Whether an announcement that `earlier` would refuse may now be accepted.
pub fn Member.allows_more_than(self, earlier: Member) -> Bool {
  @max_blocks > earlier.max_blocks or @may_announce.reaches_beyond(earlier.may_announce)
}
