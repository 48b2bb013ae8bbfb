// Which session each connected member has. A reload can end a session while its connection is still
// open, and its member may then start another, so each session has a number of its own.
import shared_state { Queue, Table, Visitor }
import ./route { Asn, Block }
import ./setup { Roster }

pub data Ticket { asn: Asn, number: Int }

// Why a reload ended a session.
pub type Dismissal = removed | bad_token

// What a reload has to tell a member about its own routes.
pub type Notice = dropped(Block) | refresh

type Occupant { number: Int, token: Text, notices: Queue<Notice> = Queue() }

pub type Seats {
  occupants: Table<Asn, Occupant> = Table(),
  dismissals: Table<Int, Dismissal> = Table(),  // by number, until the connection has closed
  next_number: Int = 0,
}

pub fn Seats.new() -> Seats { Seats {} }

pub fn Seats.visit_tables(edit self, edit visitor: Visitor) {
  @occupants.visit_with_rows(edit visitor, Occupant.visit_tables)
  @dismissals.visit(edit visitor)
}

fn Occupant.visit_tables(edit self, edit visitor: Visitor) { @notices.visit(edit visitor) }

pub fn Seats.occupy(edit self, asn: Asn, token: Str) -> Ticket {
  number = @next_number
  @next_number += 1
  @occupants.put(asn, Occupant { number, token })
  Ticket { asn, number }
}

pub fn Seats.is_current(self, ticket: Ticket) -> Bool {
  @occupants.get(ticket.asn)?.number == ticket.number
}

// Fails with the reason, if a reload has ended the session.
pub fn Seats.check(self, ticket: Ticket) {
  claim succeeds == @is_current(ticket)

  if not @is_current(ticket) { fail @dismissals.at(ticket.number) }
}

// The connected members whose sessions' tokens wouldn't sign them in under this roster.
pub fn Seats.revoked_by(self, roster: Roster) -> List<Asn> {
  @occupants.keys().filter(asn => not roster.admits(asn, @occupants.at(asn).token))
}

pub fn Seats.dismiss(edit self, asn: Asn, reason: Dismissal) {
  @dismissals.put(@occupants.at(asn).number, reason)
  @occupants.remove(asn)
}

// Forgets a session whose connection has closed.
pub fn Seats.vacate(edit self, ticket: Ticket) {
  if @is_current(ticket) {
    @occupants.remove(ticket.asn)
  } else {
    @dismissals.remove(ticket.number)
  }
}

// Does nothing if the member isn't connected.
pub fn Seats.notify(edit self, asn: Asn, notice: Notice) {
  if edit @occupants.get_to_edit(asn) is some(occupant) { occupant.notices.push_back(notice) }
}

// Whether the session has notices to send, or has been dismissed.
pub fn Seats.has_news(self, ticket: Ticket) -> Bool {
  not @is_current(ticket) or not @occupants.at(ticket.asn).notices.is_empty()
}

pub fn Seats.take_notices(edit self, asn: Asn) -> List<Notice> {
  var notices = List<Notice>()
  replace(edit @occupants.at_to_edit(asn).notices, Queue()).each(notice => notices.push(notice))
  notices
}
