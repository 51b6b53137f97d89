// Reads sketches back from bytes, as a caller would.
import bytes
import movers { Mover, Report, Shape, Sketch }
import ./helpers { mover, sketch_of, usual }

// Users have files like this one, so don't write it again to make a test pass.
const saved_earlier: [u8] = embed "golden/two_movers.sketch"

test "a sketch that an earlier version saved still means the same" {
  riser = Mover { key: copy "2001:db8::7:aaaa".bytes, change: 100 }
  faller = Mover { key: copy "2001:db8::7:bbbb".bytes, change: -70 }
  var sketch = Sketch.new(0xfedc_ba98_7654_3210, Shape { key_size: 16, rows: 3, columns: 4 })
  for it in [riser, faller] { sketch.add(it.key, it.change) }

  loaded = bytes.try_decode<Sketch>(saved_earlier) else panic("it can't be read")
  expect loaded == sketch

  // The two keys share a bucket in one row.
  expect loaded.report(50) == Report { risers: [riser], fallers: [faller], crowded_buckets: 1 }
}

// A version that had no limit on rows saved these. Each has two columns, and key 1 at 500.
const saved_with_64_rows: [u8] = embed "golden/rows_64.sketch"
const saved_with_65_rows: [u8] = embed "golden/rows_65.sketch"

test "a sketch of 64 rows saves, reads back and reports" {
  sketch = sketch_of([(1, 500)], Shape { ..usual, rows: 64, columns: each(2, 1024) })
  loaded = bytes.try_decode<Sketch>(bytes.encode(sketch)) else panic("it can't be read")
  expect loaded == sketch
  expect loaded.report(100) == Report { risers: [mover(1, 500)], fallers: [], crowded_buckets: 0 }
  if sketch.shape.columns == 2 {
    expect bytes.try_decode<Sketch>(saved_with_64_rows) == sketch
  }
}

test "a sketch of 65 rows is refused, even though an earlier version saved it" {
  expect (bytes.try_decode<Sketch>(saved_with_65_rows)?.shape.rows) is none
}

fn day_of_traffic(day: Int) -> Sketch { sketch_of([(0, 1000), (day, 100 * day)]) }

test "a rolling week can be saved between gaining a day and losing one" {
  var old_week = day_of_traffic(1)
  for day in 2..=7 { old_week = old_week.plus(day_of_traffic(day)) }

  saved = bytes.encode(old_week.plus(day_of_traffic(8)))
  loaded = bytes.try_decode<Sketch>(saved) else panic("it can't be read")
  new_week = loaded.minus(day_of_traffic(1))
  expect new_week == sketch_of([(0, 7000)] + [2, 3, 4, 5, 6, 7, 8].map(day => (day, 100 * day)))
  expect new_week.minus(old_week).report(100)
    == Report { risers: [mover(8, 800)], fallers: [mover(1, -100)], crowded_buckets: 0 }
}

fn small_saved_sketch() -> List<u8> {
  var sketch = Sketch.new(1, Shape { key_size: 1, rows: 2, columns: 2 })
  sketch.add("a", 100)
  sketch.add("b", -70)
  bytes.encode(sketch)
}

test "a saved sketch that's cut short or has more after it is refused" {
  saved = small_saved_sketch()
  for size in 0..saved.size { expect bytes.try_decode<Sketch>(saved[..size]) is none }
  expect bytes.try_decode<Sketch>(saved + [0]) is none
}

// README.md warns of this, since the bytes have no checksum.
test "a flipped bit can go unnoticed, but what's read is safe to use" {
  saved = small_saved_sketch()
  var accepted = 0
  for at in 0..saved.size {
    for bit in 0..8 {
      var damaged = copy saved
      damaged[at] ^= u8(1) << bit
      var sketch = bytes.try_decode<Sketch>(damaged) else continue
      accepted += 1
      report = sketch.report(1)
      for it in report.risers + report.fallers { sketch.add(it.key, -it.change) }
      expect sketch.minus(sketch) == Sketch.new(sketch.seed, sketch.shape)
    }
  }

  expect accepted > 0
}
