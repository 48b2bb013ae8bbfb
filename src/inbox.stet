// A member's lines, from when they arrive until they're answered.
//
// An announcement or a withdrawal matters to the other members, so it takes effect at once, however
// much its own member is still to be sent. Only the replies wait their turn. The member can't tell,
// since its own routes are never in its table, or in the reply to a `why`.
import shared_state
import server/listener { Connection }
import ./exchange { Outcome, Shared }
import ./protocol { Command, Goodbye, max_line_size }
import ./route { Block }
import ./seats { Notice, Ticket }

// A member that's owed this many replies has to read some before more of its lines are taken in.
const max_replies = 10_000

pub type Reply =
  | outcome(Block, Outcome)
  | notices(List<Notice>)
  | synced
  | listing
  | explanation(Block)
  | goodbye(Goodbye)

pub type Inbox {
  ticket: Ticket,
  replies: List<Reply> = [],
  is_closed: Bool = false,  // A line or a reload has ended the session, so the rest is thrown away.
}

pub fn Inbox.new(ticket: Ticket) -> Inbox { Inbox { ticket } }

pub fn Inbox.has_room(self) -> Bool { @is_closed or @replies.size < max_replies }

pub fn Inbox.has_replies(self) -> Bool { not @replies.is_empty() }

// Returns the replies that the member is owed, in the order of its lines.
pub fn Inbox.take_replies(edit self) -> List<Reply> { replace(edit @replies, []) }

// Acts on the whole lines in the connection's buffer, as far as there's room for their replies.
pub fn Inbox.take_in(edit self, edit connection: Connection) {
  @take_news()
  while not @is_closed and @has_room() and has_line(connection) {
    line = connection.read_line(max_line_size) catch :too_long {
      @close(:line_too_long)
      break
    }

    // Nothing can come between this look and the line's effect.
    @take_news()
    if @is_closed { break }
    if protocol.parse_command(line) is some(command) { @obey(command) } else { @close(:bad_line) }
  }

  if @is_closed { connection.skip(connection.buffered_size()) }
}

// Notes what reloads have done to the session. Their notices come before any later line's reply.
fn Inbox.take_news(edit self) {
  ticket = @ticket
  if not shared_state.read(Shared, state => state.seats.has_news(ticket)) { return }
  if shared_state.read(Shared, state => state.seats.is_current(ticket)) {
    @replies.push(
      :notices(shared_state.change(Shared, (state, _) => state.take_notices(ticket.asn)))
    )
  } else {
    @is_closed = true
  }
}

// Whether `read_line` can return a line, or refuse one as too long, without waiting.
fn has_line(connection: Connection) -> Bool {
  connection.buffered().has('\n') or connection.buffered_size() > max_line_size + "\r".size
}

fn Inbox.close(edit self, reason: Goodbye) {
  @replies.push(:goodbye(reason))
  @is_closed = true
}

fn Inbox.obey(edit self, command: Command) {
  asn = @ticket.asn
  match command {
    :announce(block, offer) => {
      memory = exchange.measure_memory()
      outcome = shared_state.change(Shared, (state, tx) => {
        state.note_memory(memory)
        state.announce(edit tx, asn, block, offer, Clock.monotonic())
      })

      if outcome is not :accepted { @replies.push(:outcome(block, outcome)) }
    }
    :withdraw(block) => shared_state.change(
      Shared,
      (state, tx) => state.withdraw(edit tx, asn, block, Clock.monotonic()),
    )
    :sync => @replies.push(:synced)
    :list_table => @replies.push(:listing)
    :why(block) => @replies.push(:explanation(block))
  }
}
