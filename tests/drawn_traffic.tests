// Helpers for the tests whose traffic is drawn at random. They work from the keys' own counts, and
// share only the hash with the real code.
import ../hashing { column_of, hash_key }
import ../movers { Shape, Sketch }

pub const small = Shape { key_size: 2, rows: 3, columns: 4 }

// With few keys, two updates often name the same one.
pub const key_count = 12

pub type KeyNumber = u16 where it < key_count
pub data Update { key: KeyNumber, amount: i32 }

// The multiplier spreads the keys over both bytes.
pub fn drawn_key(number: KeyNumber) -> [u8; 2] { (number * 5003).be_bytes() }

pub fn drawn_sketch(seed: u64, updates: [Update], shape: Shape = small) -> Sketch {
  var sketch = Sketch.new(seed, shape)
  for update in updates { sketch.add(drawn_key(update.key), update.amount) }
  sketch
}

pub fn count_of(key: KeyNumber, updates: [Update]) -> Int {
  updates.filter(update => update.key == key).sum(update => Int(update.amount))
}

// How far the other keys in a key's bucket moved, in all.
fn noise(seed: u64, key: KeyNumber, row: Size, updates: [Update]) -> Int {
  own = column_of(hash_key(seed, drawn_key(key)), row, small.columns)
  var total = 0
  for n in 0..key_count {
    other = KeyNumber(n)
    if other != key and column_of(hash_key(seed, drawn_key(other)), row, small.columns) == own {
      total += count_of(other, updates).abs()
    }
  }

  total
}

pub fn median_noise(seed: u64, key: KeyNumber, updates: [Update]) -> Int {
  List.filled_by(small.rows, row => noise(seed, key, row, updates)).sorted()[small.rows / 2]
}

// Whether, in most rows, a key shares its bucket with at most one other key that changed.
pub fn is_mostly_nearly_alone(seed: u64, shape: Shape, key: KeyNumber, changes: [Int]) -> Bool {
  neighbors = List.filled_by(shape.rows, row => {
    homes = List.filled_by(
      key_count,
      n => column_of(hash_key(seed, drawn_key(KeyNumber(n))), row, shape.columns),
    )
    List.filled_by(key_count, n => n != key and changes[n] != 0 and homes[n] == homes[key])
  })

  2 * neighbors.count(row => row.count(is_neighbor => is_neighbor) <= 1) > shape.rows
}
