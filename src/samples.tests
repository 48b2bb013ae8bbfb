// Values for other tests.
import addr
import ./member { Member }
import ./policy { Rule }
import ./route { AsPath, Asn, Audience, Block, Offer, Route }
import ./sets { BlockSet }

pub fn block(text: Str) -> Block { addr.parse_net(text) else panic("a test's block is valid") }

pub fn offer(path: AsPath, only: List<Asn> = [], never_to: List<Asn> = []) -> Offer {
  Offer { route: Frozen.of(Route { path }), audience: Frozen.of(Audience { only, never_to }) }
}

pub fn member(asn: Asn, policy: List<Rule> = []) -> Frozen<Member> {
  Frozen.of(Member { asn, may_announce: BlockSet([block("0.0.0.0/0")]), policy })
}
