// What the operator has agreed with one member network.
import json { Json }
import ./policy { Rule }
import ./route { Asn }

pub data Member is Json { asn: Asn, policy: List<Rule> = [] }
