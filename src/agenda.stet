// Items that each fall due at a time of their own.
import shared_state { PriorityQueue, Table, Visitor }

// The queue holds an id in place of each item, since the items have no order.
pub type Agenda<T: Copy + Owned> {
  queue: PriorityQueue<(MonotonicTime, Int)> = PriorityQueue(),
  items: Table<Int, T> = Table(),
  next_id: Int = 0,
}

pub fn Agenda.new<T: Copy + Owned>() -> Agenda<T> { Agenda {} }

pub fn Agenda.visit_tables(edit self, edit visitor: Visitor) {
  @queue.visit(edit visitor)
  @items.visit(edit visitor)
}

pub fn Agenda.add(edit self, due: MonotonicTime, take item: T) {
  @queue.push((due, @next_id))
  @items.put(@next_id, item)
  @next_id += 1
}

pub fn Agenda.has_due(self, now: MonotonicTime) -> Bool {
  @queue.first() is some((due, _)) and due <= now
}

// Removes the earliest item if it's due, and returns it with its time.
pub fn Agenda.take_due(edit self, now: MonotonicTime) -> (MonotonicTime, T)? {
  if not @has_due(now) { return none }
  (due, id) = try @queue.pop()
  item = copy @items.at(id)
  @items.remove(id)
  (due, item)
}
