// Reads the movers and the crowded buckets out of a sketch, as a caller would.
import movers { Mover, Report, Shape, Sketch, Threshold, max_count }
import ./drawn_traffic {
  KeyNumber, Update, count_of, drawn_key, drawn_sketch, key_count, median_noise, small,
}
import ./helpers { empty_report, mover, single_bucket, sketch_of }

test "movers that reach the threshold are listed by size, and then by key" {
  risers: List<(Int, Int)> = [(900, 900), (0x0101, 100), (0x0102, 100), (0x0201, 100)]
  fallers: List<(Int, Int)> = [(700, -700), (3, -100)]
  expect sketch_of(risers + fallers + [(1, 99), (2, -99)]).report(100) == Report {
    risers: risers.map(((n, change)) => mover(n, change)),
    fallers: fallers.map(((n, change)) => mover(n, change)),
    crowded_buckets: 0,
  }
}

// The buckets give up these keys in a different order.
test "equal changes are listed in the order of their keys' bytes" {
  change = each(100, -100)
  movers = List.filled_by(key_count, n => Mover { key: copy drawn_key(KeyNumber(n))[..], change })
  var sketch = Sketch.new(1, Shape { key_size: 2 })
  for it in movers.reversed() { sketch.add(it.key, it.change) }
  report = sketch.report(100)
  expect report.risers + report.fallers == movers
}

test "keys of any size are read back, even all zeros or all ones" {
  key = List.filled(each(1, 4, 13, 37), u8(each(0, 0x5c, 0xff)))
  riser = Mover { key, change: max_count }
  var sketch = Sketch.new(1, Shape { key_size: key.size, rows: each(1, 2, 5), columns: 3 })
  sketch.add(riser.key, riser.change)
  expect sketch.report(1) == Report { ..empty_report, risers: [riser] }
  expect sketch.report(Int.max_value()) == empty_report
}

test "identical periods report nothing" (seed: u64, updates: [Update], threshold: Threshold) {
  changes = drawn_sketch(seed, updates).minus(drawn_sketch(seed, updates.reversed()))
  expect changes.report(threshold) == empty_report
}

test "a change that clears the noise is reported once" (
  seed: u64,
  updates: [Update],
  threshold: Threshold,
) {
  report = drawn_sketch(seed, updates).report(threshold)
  for n in 0..key_count {
    key = KeyNumber(n)
    change = count_of(key, updates)
    if change.abs() - median_noise(seed, key, updates) >= threshold {
      listed = if change > 0 { report.risers } else { report.fallers }
      expect listed.count(it => it.key == drawn_key(key)) == 1
    }
  }
}

test "a listed key moved that way, to within the noise" (seed: u64, updates: [Update]) {
  threshold = each(1, 100)
  report = drawn_sketch(seed, updates).report(threshold)
  for n in 0..key_count {
    key = KeyNumber(n)
    (change, error) = (count_of(key, updates), median_noise(seed, key, updates))
    if report.risers.any(it => it.key == drawn_key(key)) { expect change + error >= threshold }
    if report.fallers.any(it => it.key == drawn_key(key)) { expect change - error <= -threshold }
  }
}

test "a lower threshold never drops a mover" (seed: u64, updates: [Update], threshold: Threshold) {
  sketch = drawn_sketch(seed, updates)
  (few, many) = (sketch.report(threshold), sketch.report(threshold.ceil_div(2)))
  expect few.risers.all(it => many.risers.has(it)) and few.fallers.all(it => many.fallers.has(it))
}

test "each mover has its estimate, and the lists are in order" (seed: u64, updates: [Update]) {
  threshold = each(1, 100)
  sketch = drawn_sketch(seed, updates, Shape { ..small, rows: each(2, 3) })
  report = sketch.report(threshold)
  for it in report.risers + report.fallers { expect it.change == sketch.estimate(it.key) }
  expect report.risers.all(it => it.change >= threshold)
  expect report.fallers.all(it => it.change <= -threshold)
  expect report.risers.map(it => -it.change).is_sorted()
  expect report.fallers.map(it => it.change).is_sorted()
}

test "a riser and a faller that cancel in one bucket are counted as a crowd" {
  sketch = sketch_of([(1, 500), (2, -500)], single_bucket)
  expect sketch.report(100) == Report { ..empty_report, crowded_buckets: 1 }
}

test "one neighbor can't silence a change that reaches the threshold" (own: Update, other: Update) {
  if own.key == other.key or own.amount == 0 { return }
  threshold = Int(own.amount).abs().ceil_div(each(1, 2))
  report = drawn_sketch(1, [own, other], Shape { ..small, rows: 1, columns: 1 }).report(threshold)
  listed = if own.amount > 0 { report.risers } else { report.fallers }
  expect listed.any(it => it.key == drawn_key(own.key)) or report.crowded_buckets == 1
}

// The bucket spells the larger change, but its total falls short of supporting it.
test "a bucket is crowded if a neighbor takes away its key's support" {
  (own, other, threshold) = each((-2, 1, 2), (198, -99, 100), (1000, -1, 1000))
  sketch = sketch_of([(2, own), (1, other)], single_bucket)
  expect sketch.report(threshold) == Report { ..empty_report, crowded_buckets: 1 }
}

test "a bucket that's read is still crowded if it hides a second mover" {
  sketch = sketch_of([(1, 5000), (2, 200)], single_bucket)
  expect sketch.report(200) == Report { risers: [mover(1, 5000)], fallers: [], crowded_buckets: 1 }
  expect sketch.report(201) == Report { ..empty_report, risers: [mover(1, 5000)] }
}

// The rule on crowding in NOTES.md leaves this out. Counting the first bucket would mean counting
// the second too.
test "a third key can make a hidden mover look like a change under the threshold" {
  hidden = sketch_of([(0, 5000), (1, 200), (3, -1)], single_bucket)
  harmless = sketch_of([(0, 5001), (1, 199), (2, -1)], single_bucket)
  expect hidden == harmless
  expect hidden.report(200) == Report { ..empty_report, risers: [mover(0, 5000)] }
}

// README.md warns of this. On every bit, one of the neighbors is on the key's side.
test "two neighbors can hold all of a mover's counters under the threshold" {
  sketch = sketch_of([(0, 100), (1, -1), (2, -1)], single_bucket)
  expect sketch.report(100) == empty_report
  expect sketch.report(98) == Report { ..empty_report, risers: [mover(0, 99)] }
}

// README.md warns of this. No reader could do better, since every counter is zero.
test "changes that cancel on both sides of every bit leave no trace in a bucket" {
  changes = [(0x0101, 500), (0x0102, -500), (0x0201, -500), (0x0202, 500)]
  expect sketch_of(changes, single_bucket) == Sketch.new(1, single_bucket)

  report = sketch_of(changes).report(100)
  expect report.risers == [mover(0x0101, 500), mover(0x0202, 500)]
  expect report.fallers == [mover(0x0102, -500), mover(0x0201, -500)]
}

// README.md warns of this. Each of the three keys has two of the fourth's bits.
test "small changes in one bucket can spell a key that never occurred" {
  sketch = sketch_of([(3, 60), (5, 60), (6, 60)], single_bucket)
  expect sketch.report(100) == Report { ..empty_report, risers: [mover(7, 120)] }
}
