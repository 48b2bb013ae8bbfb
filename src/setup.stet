// The operator's config file, and its checks.
import json { Json }
import server/config
import ./damping { Damping }
import ./member { Member }
import ./route { Asn }

// A session ends when its member has sent nothing for `hold_seconds`.
pub data Setup is Json {
  members: List<Member>,
  hold_seconds: Seconds = 90,
  damping: Damping = Damping {},
}

pub type Seconds = Int where 1 <= it <= 86_400

// Finds the member that a token's name stands for.
pub fn Setup.member_named(self, name: Str) -> read Member? {
  @members.first_where(member => "{member.asn}" == name)
}

// Fails if a member is listed twice, or a token belongs to no member.
pub fn Setup.check(self, token_names: [Text]) {
  var seen = Set<Asn>()
  for member in @members {
    if not seen.add(member.asn) {
      fail config.exit_error(2, "member {member.asn} is listed twice")
    }
  }

  // The name isn't logged, since it would be the token itself if the two were swapped.
  if token_names.any(name => @member_named(name) is none) {
    fail config.exit_error(2, "TOKENS has a name that isn't a member's number")
  }
}
