// A Table keeps the memory for the most rows that it has had. The room doesn't count that, so a
// table that has shrunk is built again.
import shared_state { Table }

pub const bytes_per_rebuilt_row = 224  // for the largest row, in a table that has just doubled

// The room allows each row the memory of three, and a table has that of up to twice its most rows.
pub fn is_oversized(rows: Int, most_rows: Int) -> Bool { 3 * rows < 2 * most_rows }

pub fn rebuilt<K: Key + Copy + Owned, V: Copy + Owned>(table: Table<K, V>) -> Table<K, V> {
  claim every key: K { identical(result.get(key), table.get(key)) }

  keys = table.keys()
  prove every key: K { keys.has(key) or table.get(key) is none }
  var fresh = Table<K, V>()
  for at, key in keys {
    invariant every each: K {
      if keys[..at].has(each) {
        identical(fresh.get(each), table.get(each))
      } else {
        not fresh.has(each)
      }
    }

    fresh.put(key, table.at(key))
  }

  fresh
}
