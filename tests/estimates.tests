// Estimates keys' changes, as a caller would.
import movers { Growth, Report, Shape, Sketch, WrongKeySize, max_count }
import ./drawn_traffic {
  KeyNumber, Update, count_of, drawn_key, drawn_sketch, is_mostly_nearly_alone, key_count,
  median_noise, small,
}
import ./helpers { key_of, mover, sketch_of, usual }

const one_column = Shape { ..usual, columns: 1 }

// Key 159 shares its bucket with a flood in most rows.
test "small risers among floods are listed at their own changes" {
  counts = List.filled_by(200, i => (i + 1, if i < 100 { 1_000_000 } else { 150 }))
  report = sketch_of(counts, usual, 2).report(100)
  expect report.risers.first_where(it => it.key == key_of(159))?.change == 150
  expect report.risers == counts.map(((n, count)) => mover(n, count))
  expect report.fallers.is_empty() and report.crowded_buckets == 95
}

test "a flood and a faller in the same buckets are told apart" {
  sketch = sketch_of([(1, 1_000_000), (2, -150)], one_column)
  expect sketch.report(100)
    == Report { risers: [mover(1, 1_000_000)], fallers: [], crowded_buckets: 5 }
  expect sketch.estimate(key_of(2)) == -150

  // README.md warns of this. Key 3 never occurred, but it has two moving neighbors.
  expect sketch.estimate(key_of(3)) == -150
}

test "in a tie, the earliest byte decides, and then its lowest bit" {
  (faller, estimate) = each((2, 450), (256, 550))
  sketch = sketch_of([(0, 500), (1, 50), (faller, -50)], Shape { ..one_column, rows: 1 })
  expect sketch.estimate(key_of(0)) == estimate
}

test "an estimate of twice the largest count is shown in full" {
  sign = each(1, -1)
  sketch =
    sketch_of([(0, sign * max_count), (1, -sign * max_count), (0, sign * max_count)], one_column)
  report = sketch.report(1)
  expect report.risers + report.fallers == [mover(0, sign * 9_223_372_036_854_775_806)]
  expect report.risers.size == Int(sign > 0) and report.crowded_buckets == 5
  expect sketch.estimate(key_of(0)) == sign * 9_223_372_036_854_775_806
  expect sketch.estimate(key_of(1)) == -sign * max_count

  // The growth's terms make the comparison's numerators as large as they can be.
  comparison = sketch.compare(sketch_of([], one_column), Growth.new(1, max_count))
  expect comparison.report(1) == report
  expect comparison.estimate(key_of(1)) == -sign * max_count
}

// The changes are 899 2/3 and -10 2/3.
test "a comparison tells two keys apart, and rounds each toward zero" {
  comparison = sketch_of([(1, 1000)], one_column)
    .compare(sketch_of([(1, 301), (2, 32)], one_column), Growth.new(1, 3))
  expect comparison.report(100)
    == Report { risers: [mover(1, 899)], fallers: [], crowded_buckets: 0 }
  expect comparison.estimate(key_of(2)) == -10
}

test "a key of another size has no estimate" {
  expect Sketch.new(1, small).estimate("abc") fails WrongKeySize { expected: 2, found: 3 }
}

test "a key that's alone is estimated exactly" (seed: u64, update: Update) {
  expect drawn_sketch(seed, [update]).estimate(drawn_key(update.key)) == update.amount
}

test "an estimate is off by at most the median noise" (
  seed: u64,
  key: KeyNumber,
  updates: [Update],
) {
  error = drawn_sketch(seed, updates).estimate(drawn_key(key)) - count_of(key, updates)
  expect error.abs() <= median_noise(seed, key, updates)
}

test "one moving neighbor never blurs a key" (seed: u64, now: [Update], then: [Update]) {
  shape = Shape { ..small, rows: each(1, 2, 5) }
  (top, bottom) = each((1, 1), (1, 7), (13, 10))
  (period, baseline) = (drawn_sketch(seed, now, shape), drawn_sketch(seed, then, shape))
  (difference, comparison) =
    (period.minus(baseline), period.compare(baseline, Growth.new(top, bottom)))
  changes = List.filled_by(key_count, n => {
    count_of(KeyNumber(n), now) * bottom - count_of(KeyNumber(n), then) * top
  })

  report = if top == bottom { difference.report(1) } else { comparison.report(1) }
  for n, change in changes {
    if not is_mostly_nearly_alone(seed, shape, KeyNumber(n), changes) { continue }
    key = drawn_key(KeyNumber(n))
    expect comparison.estimate(key) == change / bottom
    if top == bottom { expect difference.estimate(key) == change }
    expect (report.risers + report.fallers).all(it => it.key != key or it.change == change / bottom)
  }
}
