// The lines that members send and receive. No other module spells any of them.
import addr
import ./exchange { Outcome }
import ./explanation { Finding }
import ./route { AsPath, Asn, Audience, Block, Label, Offer, Route, parse_asn }
import ./seats { Dismissal, Notice }
import ./tables { Update }

pub const max_line_size = 4096

pub type Command = announce(Block, Offer) | withdraw(Block) | sync | list_table | why(Block)

// Returns the token in a session's first line.
pub fn parse_hello(line: [u8]) -> Text? {
  ["hello", token] = (try line.utf8()).words().list() else return none
  token
}

pub fn parse_command(line: [u8]) -> Command? {
  words = (try line.utf8()).words().list()
  match words {
    ["announce", block, ..] => :announce(try addr.parse_net(block), try parse_offer(words[2..]))
    ["withdraw", block] => :withdraw(try addr.parse_net(block))
    ["sync"] => :sync
    ["table"] => :list_table
    ["why", block] => :why(try addr.parse_net(block))
    else => none
  }
}

// Reads a path and then its tags. An unknown tag is an error, since it may be a misspelled `not`.
fn parse_offer(words: [Str]) -> Offer? {
  path_size = words.find_where(word => word.has(':')) else words.size
  var path = List<Asn>(), labels = List<Label>(), audience = Audience {}
  for word in words[..path_size] { path.push(try parse_asn(word)) }
  for tag in words[path_size..] {
    match tag.cut(':') {
      ("only", some(network)) => audience.only.push(try parse_asn(network))
      ("not", some(network)) => audience.never_to.push(try parse_asn(network))
      ("label", some(label)) => labels.push(try Label.of(label))
      else => return none
    }
  }

  // The same labels in another order aren't a change.
  labels.sort()
  labels.dedup()
  route = Route { path: try AsPath.of(path), labels }
  Offer { route: Frozen.of(route), audience: Frozen.of(audience) }
}

pub fn welcome_line(asn: Asn, hold_seconds: Int) -> Text { "welcome {asn} hold {hold_seconds}\n" }

pub const synced_line = "synced\n"
pub const end_line = "end\n"  // of the reply to `table` or `why`

// Why a connection is ending.
pub type Goodbye =
  | bad_token
  | removed
  | already_connected
  | bad_line
  | line_too_long
  | silent
  | try_later
  | shutting_down

pub fn bye_line(reason: Goodbye) -> Text { "bye {hyphenated(reason.name)}\n" }

pub table goodbye_for(dismissal: Dismissal) -> Goodbye {
  :removed   => :removed
  :bad_token => :bad_token
}

fn hyphenated(name: Str) -> Text { name.replace("_", "-") }

// The reply to an announcement, which is nothing if all is well.
pub fn outcome_line(block: Block, outcome: Outcome) -> Text {
  match outcome {
    :accepted => ""
    :suppressed(wait) => "suppressed {block} {whole_seconds(wait)}\n"
    :refused(reason) => "refused {block} {hyphenated(reason.name)}\n"
  }
}

fn whole_seconds(wait: Duration) -> Int { wait.round_up(1s).seconds() }

pub fn notice_line(notice: Notice) -> Text {
  match notice {
    :dropped(block) => outcome_line(block, :refused(:block_not_allowed))
    :refresh => "refresh\n"
  }
}

pub fn update_line(update: Update) -> Text {
  route = update.route else return "withdraw {update.block}\n"
  route_line("announce", update.block, route.value)
}

pub fn table_line(block: Block, route: Route) -> Text { route_line("route", block, route) }

// The first finding is the member's route, if it's eligible.
pub fn finding_line(block: Block, finding: Finding, is_first: Bool) -> Text {
  rule = if finding.rule is some(at) { "rule:{at + 1}" } else { "rule:none" }
  route = finding.route.value
  match finding.standing {
    :eligible(preference) => {
      verb = if is_first { "chosen" } else { "beaten" }
      route_line(verb, block, route, " prefer:{preference} {rule}")
    }
    :rejected => route_line("rejected", block, route, " {rule}")
    :damped(wait) => route_line("damped", block, route, " seconds:{whole_seconds(wait)}")
  }
}

fn route_line(verb: Str, block: Block, route: Route, ending: Str = "") -> Text {
  var line = "{verb} {block}"
  for asn in route.path { line.add(" {asn}") }
  for label in route.labels { line.add(" label:{label}") }
  line + ending + "\n"
}
