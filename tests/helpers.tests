// What the tests in this folder share. Unless a test says otherwise, a sketch has seed 1, 4-byte
// keys and the default rows and columns.
import movers { Mover, Report, Shape, Sketch }

pub const usual = Shape { key_size: 4 }

// All keys share its one bucket, and so hash back to it.
pub const single_bucket = Shape { ..usual, rows: 1, columns: 1 }

pub const empty_report = Report { risers: [], fallers: [], crowded_buckets: 0 }

pub fn key_of(n: Int) -> [u8; 4] { u32(n).be_bytes() }

pub fn mover(n: Int, change: Int) -> Mover { Mover { key: copy key_of(n)[..], change } }

pub fn sketch_of(counts: [(Int, Int)], shape: Shape = usual, seed: u64 = 1) -> Sketch {
  var sketch = Sketch.new(seed, shape)
  for (n, count) in counts { sketch.add(key_of(n), count) }
  sketch
}
