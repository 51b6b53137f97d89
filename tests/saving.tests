// Reads sketches back from bytes, as a caller would.
import bytes { Bytes }
import movers { Mover, Report, Shape, Sketch, max_count }
import ./drawn_traffic { Update, drawn_sketch, small }
import ./helpers { mover, sketch_of, usual }

// Users have files like this one, so don't write it again to make a test pass.
const saved_earlier: [u8] = embed "golden/two_movers.sketch"

test "a sketch that an earlier version saved still means the same" {
  riser = Mover { key: copy "2001:db8::7:aaaa".bytes, change: 100 }
  faller = Mover { key: copy "2001:db8::7:bbbb".bytes, change: -70 }
  var sketch = Sketch.new(0xfedc_ba98_7654_3210, Shape { key_size: 16, rows: 3, columns: 4 })
  for it in [riser, faller] { sketch.add(it.key, it.change) }

  loaded = bytes.try_decode<Sketch>(saved_earlier) else panic("it can't be read")
  expect loaded == sketch

  // The two keys share a bucket in one row.
  expect loaded.report(50) == Report { risers: [riser], fallers: [faller], crowded_buckets: 1 }
}

// A version that had no limit on rows saved these. Each has two columns, and key 1 at 500.
const saved_with_64_rows: [u8] = embed "golden/rows_64.sketch"
const saved_with_65_rows: [u8] = embed "golden/rows_65.sketch"

test "a sketch of 64 rows saves, reads back and reports" {
  sketch = sketch_of([(1, 500)], Shape { ..usual, rows: 64, columns: each(2, 1024) })
  loaded = bytes.try_decode<Sketch>(bytes.encode(sketch)) else panic("it can't be read")
  expect loaded == sketch
  expect loaded.report(100) == Report { risers: [mover(1, 500)], fallers: [], crowded_buckets: 0 }
  if sketch.shape.columns == 2 {
    expect bytes.try_decode<Sketch>(saved_with_64_rows) == sketch
  }
}

test "a sketch of 65 rows is refused, even though an earlier version saved it" {
  expect (bytes.try_decode<Sketch>(saved_with_65_rows)?.shape.rows) is none
}

fn day_of_traffic(day: Int) -> Sketch { sketch_of([(0, 1000), (day, 100 * day)]) }

test "a rolling week can be saved between gaining a day and losing one" {
  var old_week = day_of_traffic(1)
  for day in 2..=7 { old_week = old_week.plus(day_of_traffic(day)) }

  saved = bytes.encode(old_week.plus(day_of_traffic(8)))
  loaded = bytes.try_decode<Sketch>(saved) else panic("it can't be read")
  new_week = loaded.minus(day_of_traffic(1))
  expect new_week == sketch_of([(0, 7000)] + [2, 3, 4, 5, 6, 7, 8].map(day => (day, 100 * day)))
  expect new_week.minus(old_week).report(100)
    == Report { risers: [mover(8, 800)], fallers: [mover(1, -100)], crowded_buckets: 0 }
}

fn small_saved_sketch() -> List<u8> {
  var sketch = Sketch.new(1, Shape { key_size: 1, rows: 2, columns: 2 })
  sketch.add("a", 100)
  sketch.add("b", -70)
  bytes.encode(sketch)
}

test "a saved sketch that's cut short or has more after it is refused" {
  saved = small_saved_sketch()
  for size in 0..saved.size { expect bytes.try_decode<Sketch>(saved[..size]) is none }
  expect bytes.try_decode<Sketch>(saved + [0]) is none
}

// README.md warns of this, since the bytes have no checksum.
test "a flipped bit can go unnoticed, but what's read is safe to use" {
  saved = small_saved_sketch()
  var accepted = 0
  for at in 0..saved.size {
    for bit in 0..8 {
      var damaged = copy saved
      damaged[at] ^= u8(1) << bit
      var sketch = bytes.try_decode<Sketch>(damaged) else continue
      accepted += 1
      report = sketch.report(1)
      for it in report.risers + report.fallers { sketch.add(it.key, -it.change) }
      expect sketch.minus(sketch) == Sketch.new(sketch.seed, sketch.shape)
    }
  }

  expect accepted > 0
}

test "a saved sketch reads back the same" (seed: u64, updates: [Update]) {
  sketch = drawn_sketch(seed, updates)
  expect bytes.try_decode<Sketch>(bytes.encode(sketch)) == sketch
}

// These have the same bytes as a Sketch and its buckets, but none of their rules.
data LooseSketch is Bytes { seed: u64, shape: LooseShape, rows: List<List<LooseBucket>> }
data LooseShape { key_size: Int, rows: Int, columns: Int }
data LooseBucket { total: Int, ones: List<[Int; 8]> }

test "bytes that break a sketch's rules are refused" {
  var loose =
    bytes.try_decode<LooseSketch>(bytes.encode(Sketch.new(1, small))) else panic("same layout")
  expect bytes.try_decode<Sketch>(bytes.encode(loose)) is not none
  match each(0..6) {
    0 => loose.rows.truncate(2)
    1 => loose.rows[2].truncate(3)
    2 => loose.rows[1][3].ones.truncate(1)
    3 => loose.rows[1][3].ones[1][7] = max_count + 1
    4 => loose.rows[0][0].total = -max_count - 1
    else => loose.shape.columns = 1 << 40
  }

  expect bytes.try_decode<Sketch>(bytes.encode(loose)) is none
}

test "a saved sketch with too many rows is refused, even if its lists agree" {
  shape = LooseShape { key_size: 1, rows: each(64, 65, 10_000), columns: 1 }
  rows = List.filled(shape.rows, List.filled(1, LooseBucket { total: 0, ones: [[0; 8]] }))
  loaded = bytes.try_decode<Sketch>(bytes.encode(LooseSketch { seed: 1, shape, rows }))
  expect (loaded is none) == (shape.rows > 64)
}

test "a saved sketch with a dimension of zero is refused, even if its lists agree" {
  shape = LooseShape { key_size: each(0, 1), rows: each(0, 1), columns: each(0, 1) }
  empty = LooseBucket { total: 0, ones: List.filled(shape.key_size, [0; 8]) }
  rows = List.filled(shape.rows, List.filled(shape.columns, empty))
  loaded = bytes.try_decode<Sketch>(bytes.encode(LooseSketch { seed: 1, shape, rows }))
  expect (loaded is none) == [shape.key_size, shape.rows, shape.columns].has(0)
}
