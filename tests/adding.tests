// Makes sketches and adds to them one key at a time, as a caller would.
import movers { Overflow, RowCount, Sketch, WrongKeySize, max_count }
import ./drawn_traffic { small }

test "a number of rows from outside can be checked first" {
  rows = each(Int.min_value(), 0, 1, 64, 65, Int.max_value())
  expect (RowCount.of(rows) is not none) == (rows is 1 | 64)
}

test "a key of another size is refused" {
  key = each("", "a", "abc")
  var sketch = Sketch.new(1, small)
  expect sketch.add(key) fails WrongKeySize { expected: 2, found: key.size }
  expect sketch == Sketch.new(1, small)
}

test "an amount that no counter could hold is refused" {
  var sketch = Sketch.new(1, small)
  amount = each(max_count + 1, -max_count - 1, Int.max_value(), Int.min_value())
  expect sketch.add("ab", amount) fails Overflow {}
}

// Some of these keys only meet the full one in a later row.
test "an overflow in any row leaves every row as it was" {
  var full = Sketch.new(1, small), refusals = 0
  full.add("ab", max_count)
  for n in 0..64 {
    var sketch = copy full
    sketch.add(u16(n).be_bytes()) catch Overflow(_) {
      refusals += 1
      expect sketch == full
    }
  }

  expect 0 < refusals < 64
}

test "a failure says what's wrong" {
  expect "{Overflow {}}" == "a count would be further from zero than 4611686018427387903"
  expect "{WrongKeySize { expected: 4, found: 16 }}"
    == "the key has 16 bytes, but this sketch's keys have 4"
}
