// One member's connection, from its hello to its end.
import net
import shared_state
import server/auth_throttle
import server/config
import server/listener
import ./exchange { Shared }
import ./member { Member }
import ./protocol { max_line_size }
import ./route { Asn }
import ./setup { Setup }

pub const options: listener.Options = listener.Options {
  idle_timeout: 10s,  // This is the wait for a hello. After that, the hold time applies.
  files_per_connection: 0,
  shutdown_timeout: 4s,
}

// However the connection ends, even in a panic, its Session is dropped, and that runs the cleanup.
unique type Session { member: Asn } cleanup leave(member)

fn leave(member: Asn) {
  shared_state.change(Shared, (state, _) => state.leave(member))
}

pub fn handle_connection(
  edit connection: listener.Connection,
  setup: Setup,
  tokens: config.Tokens,
) {
  member = sign_in(edit connection, setup, tokens) else return
  if not shared_state.change(Shared, (state, _) => state.join(member.asn)) {
    return connection.send("bye already-connected\n")
  }

  session = Session { member: member.asn }
  connection.idle_timeout = Duration.from_seconds(setup.hold_seconds)
  connection.send("welcome {session.member} hold {setup.hold_seconds}\n")
  loop {
    connection.mark_idle()
    match protocol.parse_command(connection.read_line(max_line_size)) {
      some(:sync) => connection.send("synced\n")
      else => return connection.send("bye bad-line\n")
    }
  }
}

// Reads the hello, and returns whose token it has. If it's nobody's, this says goodbye.
fn sign_in(edit connection: listener.Connection, setup: Setup, tokens: config.Tokens) -> Member? {
  connection.mark_idle()
  token = protocol.parse_hello(connection.read_line(max_line_size)) else {
    connection.send("bye bad-line\n")
    return none
  }

  match auth_throttle.verify_token_text(connection.socket, token, tokens) {
    :valid(name) => return setup.member_named(name) else panic("main checked the tokens' names")
    :invalid => connection.send("bye bad-token\n")
    :try_later => connection.send("bye try-later\n")
  }

  none
}

// The listener calls this whenever a connection ends, unless handle_connection returned normally.
pub fn send_goodbye(socket: net.Conn, reason: listener.EndReason) {
  why = match reason {
    :full => "try-later"
    :idle => "silent"
    :draining => "shutting-down"
    :too_long => "line-too-long"
    :stopped(_) | :closed | :aborted => return
  }

  _ = Net.write(socket, "bye {why}\n")
}
