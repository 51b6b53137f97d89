// Finds the keys whose counts changed most between two periods.

pub module

import ./bucket { Bucket, Count }
import ./hashing { column_of, hash_key }

// No amount or counter can be further from zero than this, which is 2^62 - 1.
pub const max_count = bucket.max_count

pub type Positive = Int where it >= 1

// Every key is `key_size` bytes long, and goes to one of the `columns` buckets in each row.
pub data Shape { key_size: Positive, rows: Positive = 5, columns: Positive = 1024 }

pub type Sketch { pub readonly seed: u64, pub readonly shape: Shape, rows: List<List<Bucket>> }

pub data WrongKeySize { expected: Int, found: Int }

WrongKeySize is Shown {
  fn text(self) -> Text {
    "the key has {@found} bytes, but this sketch's keys have {@expected}"
  }
}

pub data Overflow {}

Overflow is Shown {
  fn text(self) -> Text { "a count would be further from zero than {max_count}" }
}

// Returns an empty sketch. Sketches that will be combined need the same seed and shape.
pub fn Sketch.new(seed: u64, shape: Shape) -> Sketch {
  row = List.filled(shape.columns, Bucket.new(shape.key_size))
  Sketch { seed, shape, rows: List.filled(shape.rows, row) }
}

// Adds to a key's count. The amount may be negative. A call that fails changes nothing.
pub fn Sketch.add(edit self, key: [u8], amount: Int = 1) fails WrongKeySize | Overflow {
  if key.size != @shape.key_size {
    fail WrongKeySize { expected: @shape.key_size, found: key.size }
  }

  count = Count.of(amount) else fail Overflow {}
  hash = hash_key(@seed, key)
  for row, buckets in @rows {
    if not buckets[column_of(hash, row, @shape.columns)].has_room(key, count) { fail Overflow {} }
  }

  for row in 0..@rows.size {
    @rows[row][column_of(hash, row, @shape.columns)].add(key, count)
  }
}
