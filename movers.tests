const small = Shape { key_size: 2, rows: 3, columns: 4 }

test "a key is counted in one bucket of each row" {
  var sketch = Sketch.new(1, small)
  sketch.add("ab", 6)
  sketch.add("ab")
  expect sketch.rows.size == 3
  for buckets in sketch.rows { expect buckets.map(it => it.total).sorted() == [0, 0, 0, 7] }
}

test "a key of another size is refused" {
  key = each("", "a", "abc")
  var sketch = Sketch.new(1, small)
  expect sketch.add(key) fails WrongKeySize { expected: 2, found: key.size }
  expect sketch == Sketch.new(1, small)
}

test "an amount that no counter could hold is refused" {
  var sketch = Sketch.new(1, small)
  amount = each(max_count + 1, -max_count - 1, Int.max_value(), Int.min_value())
  expect sketch.add("ab", amount) fails Overflow {}
}

// Some of these keys only meet the full one in a later row.
test "an overflow in any row leaves every row as it was" {
  var full = Sketch.new(1, small), refusals = 0
  full.add("ab", max_count)
  for n in 0..64 {
    var sketch = copy full
    sketch.add(u16(n).be_bytes()) catch Overflow(_) {
      refusals += 1
      expect sketch == full
    }
  }

  expect 0 < refusals < 64
}

// With few keys, two updates often name the same one.
type KeyNumber = u16 where it < 12
data Event { key: KeyNumber, amount: i32 }

// The multiplier spreads the keys over both bytes.
fn key_of(number: KeyNumber) -> [u8; 2] { (number * 5003).be_bytes() }

fn sketch_of(seed: u64, events: [Event], shape: Shape = small) -> Sketch {
  var sketch = Sketch.new(seed, shape)
  for event in events { sketch.add(key_of(event.key), event.amount) }
  sketch
}

fn count_of(key: KeyNumber, events: [Event]) -> Int {
  events.filter(event => event.key == key).sum(event => Int(event.amount))
}

test "a difference is the sketch of the net changes" (seed: u64, now: [Event], then: [Event]) {
  var net = Sketch.new(seed, small)
  for n in 0..12 {
    key = KeyNumber(n)
    net.add(key_of(key), count_of(key, now) - count_of(key, then))
  }

  expect sketch_of(seed, now).minus(sketch_of(seed, then)) == net
}

test "a sum is the sketch of both streams" (seed: u64, east: [Event], west: [Event]) {
  expect sketch_of(seed, east).plus(sketch_of(seed, west)) == sketch_of(seed, east + west)
}

test "sketches with different seeds can't be combined" {
  expect Sketch.new(1, small).minus(Sketch.new(2, small)) fails Mismatch.different_seeds
  expect Sketch.new(1, small).plus(Sketch.new(2, small)) fails Mismatch.different_seeds
}

test "sketches with different shapes can't be combined" {
  shape = each(
    Shape { ..small, key_size: 3 },
    Shape { ..small, rows: 4 },
    Shape { ..small, rows: 4, columns: 3 },
    Shape { ..small, columns: 5 },
  )

  expect Sketch.new(1, small).minus(Sketch.new(1, shape)) fails Mismatch.different_shapes
  expect Sketch.new(1, shape).plus(Sketch.new(1, small)) fails Mismatch.different_shapes
}

test "combining refuses to overflow" {
  var high = Sketch.new(1, small), low = Sketch.new(1, small)
  high.add("ab", max_count)
  low.add("ab", -1)
  expect high.minus(low) fails Overflow {}
  expect low.minus(high) fails Overflow {}
  expect high.plus(high) fails Overflow {}
  expect high.plus(low).minus(low) == high
}

expect majority_change([9, 1, 5]) == 5
expect majority_change([-9, 4, -5]) == -5
expect majority_change([9, 0, -5]) == 0

// Half of the rows aren't a majority.
expect majority_change([9, 9, 0, 0]) == 0
expect majority_change([-9, -9, 9, 9]) == 0
expect majority_change([-9, -8, -7, 0]) == -7

test "a key that's alone is estimated exactly" (seed: u64, event: Event) {
  sketch = sketch_of(seed, [event])
  for n in 0..12 {
    expect sketch.estimate(key_of(KeyNumber(n))) == if n == event.key { event.amount } else { 0 }
  }
}

test "a key of another size has no estimate" {
  expect Sketch.new(1, small).estimate("abc") fails WrongKeySize { expected: 2, found: 3 }
}

// How far the other keys in a key's bucket moved, in all.
fn noise(seed: u64, key: KeyNumber, row: Size, events: [Event]) -> Int {
  own = column_of(hash_key(seed, key_of(key)), row, small.columns)
  var total = 0
  for n in 0..12 {
    other = KeyNumber(n)
    if other != key and column_of(hash_key(seed, key_of(other)), row, small.columns) == own {
      total += count_of(other, events).abs()
    }
  }

  total
}

fn median_noise(seed: u64, key: KeyNumber, events: [Event]) -> Int {
  List.filled_by(3, row => noise(seed, key, row, events)).sorted()[1]
}

test "an estimate is off by at most the median noise" (seed: u64, key: KeyNumber, events: [Event]) {
  error = sketch_of(seed, events).estimate(key_of(key)) - count_of(key, events)
  expect error.abs() <= median_noise(seed, key, events)
}
