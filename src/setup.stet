// The operator's config and tokens, and their checks.
import bytes
import json { Json }
import settings
import server/auth
import server/config
import ./damping { Damping }
import ./member { Member }
import ./route { Asn, Block, parse_asn }

// A session ends when its member has sent nothing for `hold_seconds`.
pub data Setup is Json {
  members: List<Member>,
  hold_seconds: Seconds = 90,
  damping: Damping = Damping {},
}

pub type Seconds = Int where 1 <= it <= 86_400

// The config and the tokens together, once they've been checked.
pub type Roster {
  pub readonly members: Map<Asn, Frozen<Member>>,
  pub readonly tokens: config.Tokens,
  pub readonly hold_seconds: Seconds,
  pub readonly damping: Damping,
}
  claim every asn: Asn {
    if @members.get(asn) is some(member) { member.asn == asn }
  }

// Fails if a member is listed twice.
pub fn Roster.new(take setup: Setup, take tokens: config.Tokens) -> Roster {
  Setup { members: listed, hold_seconds, damping } = take setup
  var members = Map<Asn, Frozen<Member>>()
  for each in take listed {
    var member = each
    member.policy.shrink_to_fit()  // `room_left` doesn't count spare capacity.
    asn = member.asn
    if members.has(asn) { fail config.exit_error(2, "member {asn} is listed twice") }
    members[asn] = Frozen.of(member)
  }

  Roster { members, tokens, hold_seconds, damping }
}

// What this leaves of `capacity` for routes. Its size is estimated and not measured, so that the
// same files leave the same room at a start and at any reload.
pub fn Roster.room_left(self, capacity: Size) -> Size {
  members_size = bytes.memory_size(@members) else panic("a member is plain data")
  tokens_size = bytes.memory_size(@tokens) else panic("tokens are only hashes")
  Size(max(capacity - members_size - tokens_size, 0))
}

pub fn Roster.member(self, asn: Asn) -> read Member { @members[asn].value }

// Whether the network is a member, and the block is outside what it may announce.
pub fn Roster.forbids(self, asn: Asn, block: Block) -> Bool {
  claim result == (@members.get(asn) is some(member) and not member.may_announce.holds(block))

  @members.get(asn) is some(member) and not member.may_announce.has(block)
}

// Whether this is one of the member's tokens. Unlike a hello, it has no limit on wrong tries.
pub fn Roster.admits(self, asn: Asn, token: Str) -> Bool {
  auth.verify_token_text(token, @tokens) is some(owner) and @member_named(owner.id) == asn
}

// Finds the member that a token's name stands for.
pub fn Roster.member_named(self, name: Str) -> Asn? {
  asn = try parse_asn(name)
  if @members.has(asn) and "{asn}" == name { asn } else { none }
}

// Where the config and the tokens come from. TOKENS is read only once.
pub data Sources { config_file: Path, tokens: TokenSource }

pub type TokenSource = file(Path) | fixed(config.Tokens)

pub fn Sources.load(self, is_reload: Bool = false) -> Frozen<Roster> {
  tokens = match @tokens {
    :file(path) => config.tokens_from_file(path)
    :fixed(fixed) => fixed
  }

  roster = Roster(settings.json_file<Setup>(@config_file), tokens)

  // A reload may remove a member that TOKENS names, since the operator can't change that.
  may_have_strays = is_reload and @tokens is :fixed(_)

  // The name isn't shown, since it would be the token itself if the two were swapped.
  if not may_have_strays and roster.tokens.names().any(name => roster.member_named(name) is none) {
    fail config.exit_error(2, "a token has a name that isn't a member's number")
  }

  Frozen.of(roster)
}
