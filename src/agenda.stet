// Items that each fall due at a time of their own.
import shared_state { PriorityQueue, Table, Visitor }

pub data Appointment<T> { due: MonotonicTime, item: T }

// The queue holds an id in place of each item, since the items have no order. Proofs can't see into
// a PriorityQueue, so the claims are about `appointments`, and the order is only tested.
pub type Agenda<T: Copy + Owned + Equal> {
  queue: PriorityQueue<(MonotonicTime, Int)> = PriorityQueue(),
  appointments: Table<Int, Appointment<T>> = Table(),
  next_id: Int = 0,
}
  claim every id: Int { id < @next_id or not @appointments.has(id) }

pub spec fn Agenda.has(self, appointment: Appointment<T>) -> Bool {
  any id: Int { @appointments.get(id) == appointment }
}

pub fn Agenda.new<T: Copy + Owned + Equal>() -> Agenda<T> { Agenda {} }

pub fn Agenda.visit_tables(edit self, edit visitor: Visitor) {
  claim every each: Appointment<T> {
    if (old self).has(each) { @has(each) }
  }

  @queue.visit(edit visitor)
  @appointments.visit(edit visitor)
}

pub fn Agenda.add(edit self, appointment: Appointment<T>) {
  claim @has(appointment)
  claim every each: Appointment<T> {
    if (old self).has(each) { @has(each) }
  }

  id = @next_id
  @queue.push((appointment.due, id))
  @appointments.put(id, appointment)
  @next_id += 1
}

// Returns the earliest appointment, if it's due.
pub fn Agenda.first_due(self, now: MonotonicTime) -> Appointment<T>? {
  claim if result is some(first) { first.due <= now }

  (_, id) = try @queue.first()
  first = @appointments.at(id)
  if first.due <= now { first } else { none }
}

// Removes the earliest appointment, which has to be `first`.
pub fn Agenda.remove_first(edit self, first: Appointment<T>) {
  claim every each: Appointment<T> {
    if (old self).has(each) and each != first { @has(each) }
  }

  (_, id) = @queue.pop() else panic("there's an appointment")
  if @appointments.at(id) != first { panic("nothing earlier has been added") }
  @appointments.remove(id)
}
