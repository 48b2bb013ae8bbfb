// What the operator has agreed with one member network.
import json { Json }
import ./policy { Rule }
import ./route { Asn, Block }

pub data Member is Json {
  asn: Asn,
  may_announce: List<Block>,     // It may announce these blocks, and any inside them.
  max_blocks: Size = 1_000_000,  // This counts withdrawn blocks too, while they have a penalty.
  policy: List<Rule> = [],
}
