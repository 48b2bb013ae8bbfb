// One member's connection, from its hello to its end.
import net
import shared_state
import tasks
import server/auth_throttle
import server/listener
import server/rate
import ./exchange { Exchange, Shared, batch_size }
import ./inbox { Inbox }
import ./link { Link }
import ./protocol { Goodbye, bye_line, max_line_size }
import ./route { Asn, Block }
import ./seats { Dismissal, Ticket }
import ./tables { Tables }

pub const options: listener.Options = listener.Options {
  files_per_connection: 0,
  shutdown_timeout: 4s,
  // The listener counts a session as a new caller for some seconds after its welcome, and would
  // have the busy ones run one after another while their members' changes wait.
  queues_new_callers: false,
}

// How long the whole hello may take. After that, the hold time applies.
const max_hello_wait = 10s

// How long a member that reconnects waits for its last session's routes to be withdrawn.
const max_departure_wait = 10s

// A join goes through the whole table while everyone waits, so each member's joins are limited.
const joins = rate.Rate { name: "joins", n: 1, per: 10s, burst: 5 }

// However the connection ends, even in a panic, this is dropped, and that runs the cleanup.
unique type HeldTicket { ticket: Ticket } cleanup end_session(ticket)

fn end_session(ticket: Ticket) {
  shared_state.change(Shared, (state, tx) => state.end_session(edit tx, ticket))
}

type Caller { asn: Asn, token: Text }

// Any look at the member's updates or table fails with a Dismissal once a reload has ended this.
type Session {
  ticket: Ticket,
  link: Link,
  // The stale blocks that are left from the last look, with the next at the end. They're finished
  // before the session looks again, so a block that keeps changing can't hold the others up.
  backlog: List<Block> = [],
}

pub fn handle_connection(edit connection: listener.Connection) {
  // A connection changes only the routes of the member that it signed in as.
  claim before Exchange.announce(asn: announcer) {
    any sign_in returned signed_in { signed_in?.asn == announcer }
  }

  claim before Exchange.withdraw(asn: announcer) {
    any sign_in returned signed_in { signed_in?.asn == announcer }
  }

  // It joins as that member too, and is given only that member's updates, table and explanations.
  claim before Exchange.join(asn: joiner) {
    any sign_in returned signed_in { signed_in?.asn == joiner }
  }

  claim before Exchange.take_updates(asn: reader) {
    any sign_in returned signed_in { signed_in?.asn == reader }
  }

  claim before Tables.route_of(asn: reader) {
    any sign_in returned signed_in { signed_in?.asn == reader }
  }

  claim before Exchange.answer_why(asn: reader) {
    any sign_in returned signed_in { signed_in?.asn == reader }
  }

  caller = sign_in(edit connection) else return
  held = join_exchange(edit connection, caller) else return
  hold_seconds = shared_state.read(Shared, state => state.roster.hold_seconds)
  link = Link(edit connection, Inbox(held.ticket), Duration.from_seconds(hold_seconds))
  var session = Session { ticket: held.ticket, link }

  session.link.write(edit connection, protocol.welcome_line(caller.asn, hold_seconds))
  session.run(edit connection) catch Dismissal(reason) {
    session.say_goodbye(edit connection, protocol.goodbye_for(reason))
  }
}

// Takes turns at sending a batch of updates and the replies that the member is owed.
fn Session.run(edit self, edit connection: listener.Connection) {
  ticket = @ticket
  loop {
    if @backlog.is_empty() { @refill_backlog() }
    @send_batch(edit connection)

    has_backlog = not @backlog.is_empty()
    replies = @link.wait(
      edit connection,
      exchange.session_news,
      () => has_backlog or shared_state.read(Shared, state => {
        state.seats.has_news(ticket) or state.tables.has_stale_blocks(ticket.asn)
      }),
    )

    for reply in replies {
      match reply {
        :outcome(block, outcome) =>
          @link.write(edit connection, protocol.outcome_line(block, outcome))
        :notices(notices) => {
          for notice in notices { @link.write(edit connection, protocol.notice_line(notice)) }
        }
        :synced => {
          @catch_up(edit connection)
          @link.write(edit connection, protocol.synced_line)
        }
        :listing => {
          @catch_up(edit connection)
          @list_table(edit connection)
          @link.write(edit connection, protocol.end_line)
          @link.flush(edit connection)
        }
        :explanation(block) => {
          @catch_up(edit connection)
          @explain(edit connection, block)
          @link.write(edit connection, protocol.end_line)
          @link.flush(edit connection)
        }
        :goodbye(reason) => return @say_goodbye(edit connection, reason)
      }
    }
  }
}

// The listener's goodbye would leave out the replies that are still to be sent.
fn Session.say_goodbye(edit self, edit connection: listener.Connection, reason: Goodbye) {
  @link.write(edit connection, bye_line(reason))
  @link.flush(edit connection)
}

// Sends the updates for every change that has been made so far.
fn Session.catch_up(edit self, edit connection: listener.Connection) {
  @refill_backlog()
  while not @backlog.is_empty() { @send_batch(edit connection) }
}

fn Session.list_table(edit self, edit connection: listener.Connection) {
  ticket = @ticket
  blocks = read_tables(ticket, tables => tables.blocks_of(ticket.asn))
  for batch in blocks.chunks(batch_size) {
    for block in batch {
      route = read_tables(ticket, tables => tables.route_of(ticket.asn, block)) else continue
      @link.write(edit connection, protocol.table_line(block, route.value))
    }

    // A flush here would show where a batch ends, and so how many of its blocks were withheld.
    @link.pause(edit connection)
  }
}

fn Session.explain(edit self, edit connection: listener.Connection, block: Block) {
  ticket = @ticket
  answer = shared_state.change(Shared, (state, _) => {
    state.seats.check(ticket)
    state.answer_why(ticket.asn, block, Clock.monotonic())
  })

  if answer.update is some(update) { @link.write(edit connection, protocol.update_line(update)) }
  for at, finding in answer.findings {
    @link.write(edit connection, protocol.finding_line(block, finding, is_first: at == 0))
  }
}

fn Session.refill_backlog(edit self) {
  ticket = @ticket
  @backlog = read_tables(ticket, tables => tables.stale_blocks(ticket.asn))
  @backlog.reverse()
}

// Sends the output so far, and the updates for a batch of the backlog.
fn Session.send_batch(edit self, edit connection: listener.Connection) {
  ticket = @ticket
  batch = @backlog.split_off(max(@backlog.size - batch_size, 0)).reversed()
  if not batch.is_empty() {
    updates = shared_state.change(Shared, (state, _) => {
      state.seats.check(ticket)
      state.take_updates(ticket.asn, batch)
    })

    for update in updates { @link.write(edit connection, protocol.update_line(update)) }
  }

  @link.flush(edit connection)
}

fn read_tables<R: Owned>(ticket: Ticket, look: pure fn(Tables) -> R) -> R {
  shared_state.read(Shared, state => {
    state.seats.check(ticket)
    look(state.tables)
  })
}

// Joins the exchange, once the member's last session has been cleared away. If it can't, this says
// goodbye.
fn join_exchange(edit connection: listener.Connection, caller: Caller) -> HeldTicket? {
  // So the end of this connection can't start another member's departure.
  claim if succeeds and result is some(held) { held.ticket.asn == caller.asn }

  _ = exchange.departures_changed.wait_until(
    max_departure_wait,
    () => not shared_state.read(Shared, state => state.departing_members().has(caller.asn)),
  )

  receipt = rate.try_charge(joins, "{caller.asn}", 1) else {
    connection.send(bye_line(:try_later))
    return none
  }

  // A reload may have taken the token away during that wait.
  admission = shared_state.change(Shared, (state, _) => {
    if state.roster.admits(caller.asn, caller.token) {
      some(state.join(caller.asn, caller.token))
    } else {
      none
    }
  })

  if admission is some(:joined(_)) {
    rate.commit(take receipt)
  } else {
    rate.refund(joins, take receipt)
  }

  match admission {
    some(:joined(ticket)) => return HeldTicket { ticket }
    some(:already_connected) => connection.send(bye_line(:already_connected))
    some(:still_departing) => connection.send(bye_line(:try_later))
    none => connection.send(bye_line(:bad_token))
  }

  none
}

// Reads the hello, and returns whose token it has. If it's nobody's, this says goodbye.
fn sign_in(edit connection: listener.Connection) -> Caller? {
  claim if succeeds and result is some(caller) {
    any auth_throttle.verify_token_text returned check {
      check is :valid(name) and name == "{caller.asn}"
    }
  }

  connection.mark_idle()
  hello = tasks.limit_waits(max_hello_wait, () => connection.read_line(max_line_size))
  token = protocol.parse_hello(hello) else {
    connection.send(bye_line(:bad_line))
    return none
  }

  roster = shared_state.read(Shared, state => state.roster)
  match auth_throttle.verify_token_text(connection.socket, token, roster.tokens) {
    :valid(name) => {
      if roster.member_named(name) is some(asn) { return Caller { asn, token } }
      connection.send(bye_line(:bad_token))  // TOKENS still has a member that's been removed.
    }
    :invalid => connection.send(bye_line(:bad_token))
    :try_later => connection.send(bye_line(:try_later))
  }

  none
}

// The listener calls this whenever a connection ends, unless handle_connection returned normally.
pub fn send_goodbye(socket: net.Conn, reason: listener.EndReason) {
  goodbye: Goodbye = match reason {
    :full => :try_later
    :idle => :silent
    :draining => :shutting_down
    :too_long => :line_too_long
    :stopped(_) | :closed | :aborted => return
  }

  _ = Net.write(socket, bye_line(goodbye))
}
