// A session's socket, and its hold timer.
//
// The listener's own timeouts stop while a write waits, and are extended for a client that's still
// being sent something. The hold time mustn't be, so a session does its waiting through here.
import net
import tasks
import server/listener { Connection, EndReason }
import ./inbox { Inbox, Reply }

// Output is sent once there's this much, so a member that has stopped reading holds little of it.
const max_output_size = 32 << 10

// How long a member's socket may stay full.
const max_stall = 60s

pub type Link {
  inbox: Inbox,
  hold_time: Duration,
  heard_at: MonotonicTime,
  has_input_ended: Bool = false,  // The member has closed its side, but may still be reading.
  output: Text = "",
}

pub fn Link.new(edit connection: Connection, take inbox: Inbox, hold_time: Duration) -> Link {
  connection.idle_timeout = forever
  Link { inbox, hold_time, heard_at: Clock.monotonic() }
}

// Returns the replies that the member is owed. If there are none, this first waits for input, or
// for `has_news` to be true after a wake of `news`.
pub fn Link.wait(
  edit self,
  edit connection: Connection,
  news: tasks.Notify,
  has_news: concurrent nonblocking fn() -> Bool,
) -> List<Reply> {
  if not @inbox.has_replies() {
    size_before = connection.buffered_size()
    _ = connection.wait_for_more_input_or(news, @hold_time_left(), has_news)
    if connection.buffered_size() > size_before { @heard_at = Clock.monotonic() }
    @inbox.take_in(edit connection)
  }

  @inbox.take_replies()
}

pub fn Link.write(edit self, edit connection: Connection, line: Str) {
  @output.add(line)
  if @output.size >= max_output_size { @flush(edit connection) }
}

// Sends the output, and then pauses.
pub fn Link.flush(edit self, edit connection: Connection) {
  output = replace(edit @output, "")

  // Part of a line may have gone, so no goodbye can follow a failure.
  @send(edit connection, output) catch _ { fail EndReason.aborted }
  @pause(edit connection)
  connection.mark_idle()
}

// Gives other sessions a turn, and takes in what has arrived. It fails if the hold time has run
// out.
pub fn Link.pause(edit self, edit connection: Connection) {
  if not tasks.yield_now() { fail EndReason.draining }
  @listen(edit connection)
  if @hold_time_left() <= 0s { fail EndReason.idle }
}

// While the socket is full this goes on listening. The member's changes mustn't wait, and it may be
// sending all that it has before it reads anything.
fn Link.send(edit self, edit connection: Connection, bytes: [u8]) {
  socket = connection.socket
  var rest = bytes, progress_at = Clock.monotonic()
  while not rest.is_empty() {
    :sent(count) = Net.write_some(socket, rest) else fail EndReason.aborted
    rest = rest[count..]
    if count > 0 {
      progress_at = Clock.monotonic()
      continue
    }

    @listen(edit connection)
    time_left = min(@hold_time_left(), progress_at + max_stall - Clock.monotonic())
    if time_left <= 0s { fail EndReason.aborted }
    to_read: List<net.ConnId> = if @has_input_ended or not @inbox.has_room() {
      []
    } else {
      [socket]
    }

    woken = tasks.limit_waits(time_left, () => Net.wait_for_any(to_read, [socket]))
    if woken is not :ready(_) | :timed_out { fail EndReason.aborted }
  }
}

fn Link.hold_time_left(self) -> Duration { @heard_at + @hold_time - Clock.monotonic() }

// Takes in what has arrived, without waiting. Input that there's no room for counts as heard too.
fn Link.listen(edit self, edit connection: Connection) {
  @inbox.take_in(edit connection)  // Lines that had no room come first, so the buffer stays small.
  if @has_input_ended or net.read_would_block(connection.socket) { return }
  if @inbox.has_room() {
    connection.fill_buffer() catch :closed {
      @has_input_ended = true
      return
    }
  }

  @heard_at = Clock.monotonic()
  @inbox.take_in(edit connection)
}
