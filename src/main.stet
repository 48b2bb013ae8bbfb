// route-server --listen HOST:PORT --config FILE --tokens FILE
// TOKENS=ASN:TOKEN,… route-server --listen HOST:PORT --config FILE
//
// Picks each member network's best route to every address block. README.md has the protocol.

import cli
import net { Reload }
import tasks
import server/config
import server/listener
import ./exchange { Shared }
import ./sighup
import ./session
import ./setup { Sources, TokenSource }
import ./upkeep

data Options is cli.Cli {
  listen: net.Address,  // where members connect
  config: cli.File,     // the members and their policies, as JSON
  tokens: cli.File?,    // the members' tokens, in place of TOKENS
}

// The exit code is 2 for a bad option, config or token, and 1 for any other failure.
fn main() {
  _ = Reload.wait(-1)  // From here on, a SIGHUP waits for the server to start, and doesn't end it.
  options = cli.read<Options>("route-server")
  address = options.listen
  tokens: TokenSource = if options.tokens is some(file) {
    :file(file.path())
  } else {
    :fixed(config.tokens_from_env("TOKENS"))
  }

  sources = Sources { config_file: options.config.path(), tokens }
  capacity = exchange.free_memory()  // for the config and the room together
  roster = sources.load()
  room_size = roster.room_left(capacity)
  with Shared = exchange.new(take roster, room_size) {
    has_listened = listener.serve(
      address.host,
      address.port,
      session.options,
      port => Console.line("listening on {address.line_with_port(port)}"),
      session.handle_connection,
      session.send_goodbye,
      background: () => {
        _ = tasks.all(upkeep.run, () => sighup.run(sources, capacity))
      },
    )
    if not has_listened { tasks.quit(1) }
  }
}
