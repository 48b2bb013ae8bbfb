// The lines that members send and receive.

pub const max_line_size = 4096

pub type Command = sync

// Returns the token in a session's first line.
pub fn parse_hello(line: [u8]) -> Text? {
  ["hello", token] = (try line.utf8()).words().list() else return none
  token
}

pub fn parse_command(line: [u8]) -> Command? {
  match (try line.utf8()).words().list() {
    ["sync"] => :sync
    else => none
  }
}
