// Values for other tests.
import addr
import server/config
import ./damping { Damping }
import ./member { Member }
import ./policy { Rule }
import ./route { AsPath, Asn, Audience, Block, Offer, Route }
import ./sets { BlockSet }
import ./setup { Roster, Setup }

pub fn block(text: Str) -> Block { addr.parse_net(text) else panic("a test's block is valid") }

pub fn offer(path: AsPath, only: List<Asn> = [], never_to: List<Asn> = []) -> Offer {
  Offer { route: Frozen.of(Route { path }), audience: Frozen.of(Audience { only, never_to }) }
}

pub fn member(asn: Asn, policy: List<Rule> = []) -> Frozen<Member> {
  Frozen.of(Member { asn, may_announce: BlockSet([block("0.0.0.0/0")]), policy })
}

// It has no tokens, since it's the sessions that check them.
pub fn roster(take members: List<Member>, damping: Damping = Damping {}) -> Frozen<Roster> {
  Frozen.of(Roster(Setup { members, damping }, config.empty_tokens()))
}
