// Helpers for the scenes, which are tests that run the real main on a simulated network and clock.
// Each member has a connection that's named by its number.
import server/scenarios {
  becomes_true, checkpoint, close, reload_config, write_bytes, write_bytes_until,
}
import ../main

// The members, unless a test gives others.
pub const everyone: List<Str> = ["1", "2", "3", "4", "5"]

// Two blocks.
pub const b = "192.0.2.0/24"
pub const c = "198.51.100.0/24"

// Fields for a member's entry in the config.
pub const anything = `"may_announce": ["0.0.0.0/0", "::/0"]`
pub const just_ten = `"may_announce": ["10.0.0.0/8", "::/0"]`
pub const just_c = `"may_announce": ["198.51.100.0/24"]`

pub fn token(member: Str) -> Text { "the-token-of-member-{member}" }

// The text of the operator's two files.
pub data Files { config: Text, tokens: Text }

// What to write in them.
pub data Config {
  entries: List<(Text, Text)>,    // each member's number, and its other fields
  tokens: Map<Text, Text>,        // by member
  other_fields: List<Text> = [],  // beside `members`
}

// Each member may announce anything, and has no policy.
pub fn Config.new(members: [Str] = everyone) -> Config {
  Config {
    entries: members.map(member => (copy member, copy anything)),
    tokens: Map.of(members, member => (copy member, token(member))),
  }
}

// Members 1 to 3, whose hold time is ten minutes.
pub fn three_members() -> Config { Config(everyone[..3]).with_field(`"hold_seconds": 600`) }

pub fn Config.with_entry(take self, member: Str, fields: Str) -> Config {
  at = @entries.find_where(((asn, _)) => asn == member) else panic("{member} isn't a member")
  @entries[at].1 = fields
  self
}

pub fn Config.with_policy(take self, member: Str, policy: Str) -> Config {
  @with_entry(member, "{anything}, \"policy\": {policy}")
}

pub fn Config.with_token(take self, member: Str, secret: Str) -> Config {
  @tokens[member] = secret
  self
}

pub fn Config.with_field(take self, field: Str) -> Config {
  @other_fields.push(field)
  self
}

pub fn Config.files(self) -> Files {
  members = @entries.map(((asn, fields)) => "\{\"asn\": {asn}, {fields}}").join(", ")
  fields = @other_fields + ["\"members\": [{members}]"]
  Files {
    config: "\{{fields.join(", ")}}",
    tokens: @tokens.map((asn, secret) => "{asn} 0 {secret}\n").join(""),
  }
}

// The same tokens as a setting, which takes the place of the file.
pub fn Config.tokens_variable(self) -> Text {
  "TOKENS=" + @tokens.map((asn, secret) => "{asn}:{secret}").join(",")
}

pub const address_and_config: List<Str> = ["--listen", "127.0.0.1:8090", "--config", "config.json"]
pub const tokens_file: List<Str> = ["--tokens", "tokens"]

// Runs a scene on a machine that has these files. `settings` are added to `address_and_config`.
pub fn with_files(
  files: Files,
  settings: [Str] = tokens_file,
  autostart: Bool = true,
  scene: fn(),
) {
  written: List<(Str, [u8])> = [("config.json", files.config), ("tokens", files.tokens)]
  scenarios.run(main.main, autostart, address_and_config + settings, written, scene: scene)
}

pub fn with_server(config: Config = Config(), scene: fn()) { with_files(config.files(), scene) }

pub fn with_everyone_joined(config: Config = Config(), scene: fn()) {
  with_server(config, () => {
    join_everyone()
    scene()
  })
}

// Sends text on the named connection, which stays open, and returns what arrives within a second.
pub fn send(connection: Str, text: Str) -> Text {
  write_bytes(connection, text, 1s).bytes().utf8_lossy()
}

pub fn receive(connection: Str) -> Text { send(connection, "") }

// Sends text, and returns the reply, after which the server has to close the connection.
pub fn send_last(connection: Str, text: Str) -> Text {
  reply = write_bytes(connection, text, 1s)
  expect reply.is_closed()
  close(connection)
  reply.bytes().utf8_lossy()
}

// Sends text, and returns no more than what the socket already holds, which is at most 64 KB.
pub fn send_and_read_once(connection: Str, text: Str) -> Text {
  write_bytes_until(connection, text, 0s, _ => true).bytes().utf8_lossy()
}

pub fn hello(member: Str) -> Text { "hello {token(member)}\n" }

// Signs a member in, and returns what follows its welcome.
pub fn join(member: Str) -> Text {
  (welcome, rest) = send(member, hello(member)).cut('\n')
  expect welcome.starts_with("welcome {member} hold ")
  rest else panic("the welcome is a whole line")
}

pub fn join_everyone() {
  for member in everyone { expect join(member) == "" }
}

// Returns what each member has been sent, up to a sync.
pub fn sync_everyone() -> List<Text> {
  everyone.map(member => {
    heard = send(member, "sync\n")
    copy heard.strip_suffix("synced\n") else panic("member {member} got {heard}")
  })
}

pub fn expect_no_news() { expect sync_everyone().all(heard => heard.is_empty()) }

// Has a member send lines that get no reply, and lets everyone read the updates.
pub fn send_accepted(member: Str, lines: Str) {
  expect send(member, lines + "sync\n") == "synced\n"
  _ = sync_everyone()
}

// What member 1 may send, and the reply if it's alone at the exchange and its entry is `just_ten`.
pub table Request | line: Str               | reply: Str {
  accepted        | "announce 10.0.0.0/8 1" | ""
  refused         | "announce 11.0.0.0/8 1" | "refused 11.0.0.0/8 block-not-allowed\n"
  withdrawal      | "withdraw ::/0"         | ""
  sync            | "sync"                  | "synced\n"
  listing         | "table"                 | "end\n"
  why             | "why 12.0.0.0/8"        | "end\n"
}

// The line that announces block B.
pub fn announcement(path_and_tags: Str) -> Text { "announce {b} {path_and_tags}\n" }

// The seconds in a line about a suppressed route, after these words. A scene's lines are a tenth of
// a second or more apart, so the penalty may have faded a little.
pub fn seconds_in(line: Str, after: Str = "suppressed 192.0.2.0/24 ") -> Int {
  line.strip_prefix(after)?.trim().to_int() else panic("the line was {line}")
}

// The first `count` /24s in 10.0.0.0/8.
pub fn many_blocks(count: Size) -> List<Text> {
  List.filled_by(count, i => "10.{i / 256}.{i % 256}.0/24")
}

// Has member 2 announce five times what fits in member 1's socket. Returns member 1's updates.
pub fn fill_first_members_socket() -> Text {
  routes = bulky_routes(100)
  _ = send("2", routes.replace("\n", " only:1\n"))
  routes
}

// Lines for member 2 to announce, of which about 20 fill a socket.
pub fn bulky_routes(count: Size) -> Text {
  path = "2" + " 4000000000".repeat(300)
  many_blocks(count).map(block => "announce {block} {path}\n").join("")
}

// Applies a session's updates to an empty table, which has to equal the one that's listed at its
// end. Returns that table's lines, in order.
pub fn replay(transcript: Str) -> List<Text> {
  var replayed = Map<Text, Text>(), listed = Map<Text, Text>()
  expect transcript.ends_with("end\n")
  for line in transcript.lines() {
    match line.words().list() {
      ["announce", block, ..] => {
        route = line.trim_prefix("announce ")
        expect replayed.put(block, route) != route
      }
      ["withdraw", block] => expect replayed.swap_remove(block) is not none
      ["route", block, ..] => listed[block] = line.trim_prefix("route ")
      else => expect line == "end"
    }
  }

  expect replayed == listed
  listed.values().sorted()
}

// Writes these files and sends SIGHUP. Returns what the server prints, as soon as it does.
pub fn hang_up(files: [(Str, [u8])]) -> Text {
  since = checkpoint()
  reload_config(files)
  expect becomes_true(1s, () => not since.output().is_empty())
  since.output()
}

pub fn reload_with(config: Config) {
  files = config.files()
  expect hang_up([("config.json", files.config), ("tokens", files.tokens)]) == "reloaded\n"
}
