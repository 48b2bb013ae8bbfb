// The state that all sessions share, and its rules.
import shared_state { SharedState, Table, Visitor }
import ./route { Asn }

pub shared port Shared = SharedState<Exchange>

pub type Exchange { connected: Table<Asn, ()> = Table() }

fn Exchange.visit_tables(edit self, edit visitor: Visitor) { @connected.visit(edit visitor) }

pub fn new() -> SharedState<Exchange> { shared_state.new(Exchange {}, Exchange.visit_tables) }

// Returns false if the member already has a session.
pub fn Exchange.join(edit self, member: Asn) -> Bool {
  if @connected.has(member) { return false }
  @connected.put(member, ())
  true
}

pub fn Exchange.leave(edit self, member: Asn) { @connected.remove(member) }
