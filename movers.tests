const small = Shape { key_size: 2, rows: 3, columns: 4 }

test "a key is counted in one bucket of each row" {
  var sketch = Sketch.new(1, small)
  sketch.add("ab", 6)
  sketch.add("ab")
  expect sketch.rows.size == 3
  for buckets in sketch.rows { expect buckets.map(it => it.total).sorted() == [0, 0, 0, 7] }
}

test "a key of another size is refused" {
  key = each("", "a", "abc")
  var sketch = Sketch.new(1, small)
  expect sketch.add(key) fails WrongKeySize { expected: 2, found: key.size }
  expect sketch == Sketch.new(1, small)
}

test "an amount that no counter could hold is refused" {
  var sketch = Sketch.new(1, small)
  amount = each(max_count + 1, -max_count - 1, Int.max_value(), Int.min_value())
  expect sketch.add("ab", amount) fails Overflow {}
}

// Some of these keys only meet the full one in a later row.
test "an overflow in any row leaves every row as it was" {
  var full = Sketch.new(1, small), refusals = 0
  full.add("ab", max_count)
  for n in 0..64 {
    var sketch = copy full
    sketch.add(u16(n).be_bytes()) catch Overflow(_) {
      refusals += 1
      expect sketch == full
    }
  }

  expect 0 < refusals < 64
}
