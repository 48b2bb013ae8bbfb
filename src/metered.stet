// A Table that knows how much memory it holds.
//
// This rests on facts about the library's Table that were measured, and that it doesn't promise:
// - It has memory for the most rows that it has had, rounded up to a power of two.
// - It gives that memory back only when it's emptied.
// - Its rows take the bytes that are given below, or an eighth more in a table of up to 16,384.
//
// Check them after each upgrade of the toolchain. test/table_memory.stet measures the first two,
// and a large table's stale rows.
import shared_state { Table, Visitor }

pub const bytes_per_stale_row = 64     // in a feed's table of stale blocks
pub const bytes_per_rebuilt_row = 224  // for the largest row, in a table that has just doubled

pub type Metered<K: Key + Copy + Owned, V: Copy + Owned> {
  pub readonly rows: Table<K, V> = Table(),
  earlier_peak: Size = 0,  // its most rows before a removal, since it was emptied or rebuilt
}

pub fn Metered.new<K: Key + Copy + Owned, V: Copy + Owned>() -> Metered<K, V> { Metered {} }

pub fn Metered.visit(edit self, edit visitor: Visitor) { @rows.visit(edit visitor) }

pub fn Metered.put(edit self, key: read K, take row: V) { @rows.put(key, row) }

pub fn Metered.remove(edit self, key: read K) {
  peak = @peak()
  @rows.remove(key)
  @earlier_peak = if @rows.is_empty() { 0 } else { peak }
}

fn Metered.peak(self) -> Size { max(@earlier_peak, @rows.size()) }

// The rows that it already has the memory for.
pub fn Metered.capacity(self) -> Int {
  if @peak() == 0 { 0 } else { 1 << Int(@peak() - 1).bit_width() }
}

// Whether it may hold more memory than the room counts for this many rows. The room allows each row
// the memory of three, and a table has that of up to twice its peak.
pub fn Metered.is_oversized_for(self, counted_rows: Int) -> Bool { 3 * counted_rows < 2 * @peak() }

// Frees the memory of the rows that have been removed.
pub fn Metered.rebuild(edit self) {
  claim every key: K { identical(@rows.get(key), (old @rows).get(key)) }

  @rows = rebuilt(@rows)
  @earlier_peak = 0
}

fn rebuilt<K: Key + Copy + Owned, V: Copy + Owned>(table: Table<K, V>) -> Table<K, V> {
  claim every key: K { identical(result.get(key), table.get(key)) }

  keys = table.keys()
  prove every key: K { keys.has(key) or table.get(key) is none }
  var fresh = Table<K, V>()
  for at, key in keys {
    invariant every each: K {
      if keys[..at].has(each) {
        identical(fresh.get(each), table.get(each))
      } else {
        not fresh.has(each)
      }
    }

    fresh.put(key, table.at(key))
  }

  fresh
}
