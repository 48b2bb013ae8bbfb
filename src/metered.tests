fn with_rows(count: Int) -> Metered<Int, ()> {
  var metered = Metered<Int, ()>()
  for key in 0..count { metered.put(key, ()) }
  metered
}

test "it keeps the memory for its most rows, until it's emptied" {
  (count, capacity) = each((1, 1), (8, 8), (9, 16))
  var metered = with_rows(count)
  metered.remove(-1)
  for key in 0..count {
    expect metered.capacity() == capacity
    metered.remove(key)
  }

  expect metered.capacity() == 0 and not metered.is_oversized_for(0)
}

test "it's oversized once over a third of its rows have gone, until it's rebuilt" {
  var metered = with_rows(9)
  for key in 0..4 { metered.remove(key) }
  expect metered.is_oversized_for(5) and not metered.is_oversized_for(6)
  metered.rebuild()
  expect metered.capacity() == 8 and not metered.is_oversized_for(5)
  expect metered.rows.keys().sorted() == [4, 5, 6, 7, 8]
}
