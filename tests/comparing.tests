// Compares periods of different volume, as a caller would.
import movers { Growth, Mismatch, Mover, Overflow, Report, Shape, Sketch, WrongKeySize }

const a = 1
const b = 2
const c = 3
const usual = Shape { key_size: 4 }
const single_bucket = Shape { key_size: 4, rows: 1, columns: 1 }
const quiet = Report { risers: [], fallers: [], crowded_buckets: 0 }

fn key_of(n: Int) -> [u8; 4] { u32(n).be_bytes() }

fn mover(n: Int, change: Int) -> Mover { Mover { key: copy key_of(n)[..], change } }

fn sketch_of(counts: [(Int, Int)], shape: Shape = usual) -> Sketch {
  var sketch = Sketch.new(1, shape)
  for (n, count) in counts { sketch.add(key_of(n), count) }
  sketch
}

// The changes are 99 1/3, 99 2/3 and -100 1/3.
test "today is compared with an average day, and the lists go by the rounded changes" {
  days = sketch_of([(a, 302), (b, 301), (c, 301)])
  comparison = sketch_of([(a, 200), (b, 200)]).compare(days, Growth.new(2, 6))
  fallers: List<Mover> = [mover(c, -100)]
  expect comparison.report(99) == Report { ..quiet, risers: [mover(a, 99), mover(b, 99)], fallers }
  expect comparison.report(100) == Report { ..quiet, fallers }
  expect comparison.estimate(key_of(b)) == 99
  expect comparison.report(101) == quiet
}

test "only a change that's too large is an overflow, and not a large number along the way" {
  baseline = sketch_of([(a, 3_000_000_000_000_000_001)])
  period = sketch_of([(a, 4_000_000_000_000_000_000), (b, 7)])
  growth = Growth.new(4_000_000_000_000_000_000, 3_000_000_000_000_000_001)
  expect period.compare(baseline, growth).report(7) == Report { ..quiet, risers: [mover(b, 7)] }
  expect period.compare(baseline, Growth.new(2, 1)).report(7)
    == Report { ..quiet, risers: [mover(b, 7)], fallers: [mover(a, -2_000_000_000_000_000_002)] }
  expect period.compare(baseline, Growth.new(3, 1)) fails Overflow {}
}

test "two halves that reach the threshold together crowd their bucket" {
  baseline = sketch_of([(a, 1), (b, 1)], single_bucket)
  comparison = sketch_of([], single_bucket).compare(baseline, Growth.new(1, 2))
  expect comparison.report(1) == Report { ..quiet, crowded_buckets: 1 }
}

test "a period can be compared with an empty baseline" {
  comparison = sketch_of([(a, 5)]).compare(sketch_of([]), Growth.new(2, 1))
  expect comparison.report(1) == Report { ..quiet, risers: [mover(a, 5)] }
}

test "a key of another size has no estimate" {
  comparison = sketch_of([]).compare(sketch_of([]), Growth.new(2, 1))
  expect comparison.estimate("abc") fails WrongKeySize { expected: 4, found: 3 }
}

// Comparing with this would overflow.
fn hopeless_baseline(seed: u64, shape: Shape) -> Sketch {
  var baseline = Sketch.new(seed, shape)
  baseline.add(key_of(a), -movers.max_count)
  baseline
}

test "different seeds are refused before any other failure" {
  baseline = hopeless_baseline(2, each(usual, single_bucket))
  expect sketch_of([(a, 5)]).compare(baseline, Growth.new(2, 1)) fails Mismatch.different_seeds
}

test "different shapes are refused next" {
  baseline = hopeless_baseline(1, each(single_bucket, Shape { ..usual, rows: 4 }))
  expect sketch_of([(a, 5)]).compare(baseline, Growth.new(2, 1)) fails Mismatch.different_shapes
}
