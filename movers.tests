import sim
import tasks
import ./tests/drawn_traffic {
  KeyNumber, Update, count_of, drawn_key, drawn_sketch, key_count, median_noise, small,
}

test "a key is counted in one bucket of each row" {
  var sketch = Sketch.new(1, small)
  sketch.add("ab", 6)
  sketch.add("ab")
  expect sketch.rows.size == 3
  for buckets in sketch.rows { expect buckets.map(it => it.total).sorted() == [0, 0, 0, 7] }
}

fn can_make_rows(rows: Int) -> Bool {
  tasks.isolated(() => Sketch.new(1, Shape { ..small, rows }).rows.size == rows) catch _ { false }
}

test "asking for 65 rows is a caller's mistake, like asking for none" {
  sim.allow_panics(2)
  expect can_make_rows(1) and can_make_rows(64)
  expect not can_make_rows(0)
  expect not can_make_rows(65)
}

const empty_report = Report { risers: [], fallers: [], crowded_buckets: 0 }

// All keys share its one bucket, and so hash back to it.
const single_bucket = Shape { key_size: 2, rows: 1, columns: 1 }

fn mover(key: Str, change: Int) -> Mover { Mover { key: copy key.bytes, change } }

fn sketch_with(shape: Shape, changes: [Mover]) -> Sketch {
  var sketch = Sketch.new(1, shape)
  for it in changes { sketch.add(it.key, it.change) }
  sketch
}

test "movers that reach the threshold are listed by size, and then by key" {
  risers: List<Mover> = [mover("up", 900), mover("aa", 100), mover("ab", 100), mover("ba", 100)]
  fallers: List<Mover> = [mover("dn", -700), mover("ad", -100)]
  rest: List<Mover> = [mover("no", 99), mover("nn", -99)]
  sketch = sketch_with(Shape { key_size: 2 }, risers + fallers + rest)
  expect sketch.report(100) == Report { risers, fallers, crowded_buckets: 0 }
}

// The buckets give up these keys in a different order.
test "equal changes are listed in the order of their keys' bytes" {
  change = each(100, -100)
  movers = List.filled_by(key_count, n => Mover { key: copy drawn_key(KeyNumber(n))[..], change })
  report = sketch_with(Shape { key_size: 2 }, movers.reversed()).report(100)
  expect report.risers + report.fallers == movers
}

test "keys of any size are read back, even all zeros or all ones" {
  key = List.filled(each(1, 4, 13, 37), u8(each(0, 0x5c, 0xff)))
  riser = Mover { key, change: max_count }
  sketch = sketch_with(Shape { key_size: key.size, rows: each(1, 2, 5), columns: 3 }, [riser])
  expect sketch.report(1) == Report { ..empty_report, risers: [riser] }
  expect sketch.report(Int.max_value()) == empty_report
}

test "identical periods report nothing" (seed: u64, updates: [Update], threshold: Threshold) {
  changes = drawn_sketch(seed, updates).minus(drawn_sketch(seed, updates.reversed()))
  expect changes.report(threshold) == empty_report
}

test "a riser and a faller that cancel in one bucket are counted as a crowd" {
  sketch = sketch_with(single_bucket, [mover("up", 500), mover("dn", -500)])
  expect sketch.report(100) == Report { ..empty_report, crowded_buckets: 1 }
}

test "one neighbor can't silence a change that reaches the threshold" (own: Update, other: Update) {
  if own.key == other.key or own.amount == 0 { return }
  threshold = Int(own.amount).abs().ceil_div(each(1, 2))
  report = drawn_sketch(1, [own, other], single_bucket).report(threshold)
  listed = if own.amount > 0 { report.risers } else { report.fallers }
  expect listed.any(it => it.key == drawn_key(own.key)) or report.crowded_buckets == 1
}

// The bucket spells the larger change, but its total falls short of supporting it.
test "a bucket is crowded if a neighbor takes away its key's support" {
  (own, other, threshold) = each((-2, 1, 2), (198, -99, 100), (1000, -1, 1000))
  sketch = sketch_with(single_bucket, [mover("me", own), mover("it", other)])
  expect sketch.report(threshold) == Report { ..empty_report, crowded_buckets: 1 }
}

// README.md warns of this. On every bit, one of the neighbors is on the key's side.
test "two neighbors can hold all of a mover's counters under the threshold" {
  sketch = sketch_with(single_bucket, [mover("a0", 100), mover("a1", -1), mover("a2", -1)])
  expect sketch.report(100) == empty_report
  expect sketch.report(98) == Report { ..empty_report, risers: [mover("a0", 99)] }
}

// README.md warns of this. No reader could do better, since every counter is zero.
test "changes that cancel on both sides of every bit leave no trace in a bucket" {
  changes = [mover("aa", 500), mover("ab", -500), mover("ba", -500), mover("bb", 500)]
  expect sketch_with(single_bucket, changes) == Sketch.new(1, single_bucket)

  report = sketch_with(Shape { key_size: 2 }, changes).report(100)
  expect report.risers == [changes[0], changes[3]] and report.fallers == [changes[1], changes[2]]
}

test "a bucket that's read is still crowded if it hides a second mover" {
  sketch = sketch_with(single_bucket, [mover("up", 5000), mover("me", 200)])
  expect sketch.report(200)
    == Report { risers: [mover("up", 5000)], fallers: [], crowded_buckets: 1 }
  expect sketch.report(201) == Report { ..empty_report, risers: [mover("up", 5000)] }
}

// The rule on crowding in NOTES.md leaves this out. Counting the first bucket would mean counting
// the second too.
test "a third key can make a hidden mover look like a change under the threshold" {
  hidden = sketch_with(single_bucket, [mover("a0", 5000), mover("a1", 200), mover("a3", -1)])
  harmless = sketch_with(single_bucket, [mover("a0", 5001), mover("a1", 199), mover("a2", -1)])
  expect hidden == harmless
  expect hidden.report(200) == Report { ..empty_report, risers: [mover("a0", 5000)] }
}

test "a key that doesn't hash back isn't reported, even if its own bucket supports it" {
  var sketch = Sketch.new(1, Shape { key_size: 2, rows: 1, columns: 2 })
  home = column_of(hash_key(1, "up"), 0, 2)
  sketch.rows[0][home].add("up", 500)
  sketch.rows[0][home].add("me", 500)
  sketch.rows[0][1 - home].add("up", 500)
  expect sketch.grid().is_supported("up", 500)
  expect sketch.report(100) == Report { ..empty_report, crowded_buckets: 2 }
}

test "a key is reported only if more than half of the rows support it" {
  rows = each(1..=6)
  supporters = each(0..=rows)
  change = each(500, -500)
  var sketch = Sketch.new(1, Shape { ..small, rows })
  for row in 0..supporters {
    sketch.rows[row][column_of(hash_key(1, "up"), row, small.columns)].add("up", change)
  }

  report = sketch.report(100)
  expect report.risers + report.fallers
    == if 2 * supporters > rows { [mover("up", change)] } else { [] }
}

test "a change that clears the noise is reported once" (
  seed: u64,
  updates: [Update],
  threshold: Threshold,
) {
  report = drawn_sketch(seed, updates).report(threshold)
  for n in 0..key_count {
    key = KeyNumber(n)
    change = count_of(key, updates)
    if change.abs() - median_noise(seed, key, updates) >= threshold {
      listed = if change > 0 { report.risers } else { report.fallers }
      expect listed.count(it => it.key == drawn_key(key)) == 1
    }
  }
}

test "a listed key moved that way, to within the noise" (seed: u64, updates: [Update]) {
  threshold = each(1, 100)
  report = drawn_sketch(seed, updates).report(threshold)
  for n in 0..key_count {
    key = KeyNumber(n)
    (change, error) = (count_of(key, updates), median_noise(seed, key, updates))
    if report.risers.any(it => it.key == drawn_key(key)) { expect change + error >= threshold }
    if report.fallers.any(it => it.key == drawn_key(key)) { expect change - error <= -threshold }
  }
}

// README.md warns of this. Each of the three keys has two of the fourth's bits.
test "small changes in one bucket can spell a key that never occurred" {
  sketch = sketch_with(single_bucket, [mover("a3", 60), mover("a5", 60), mover("a6", 60)])
  expect sketch.report(100) == Report { ..empty_report, risers: [mover("a7", 120)] }
}

test "a lower threshold never drops a mover" (seed: u64, updates: [Update], threshold: Threshold) {
  sketch = drawn_sketch(seed, updates)
  (few, many) = (sketch.report(threshold), sketch.report(threshold.ceil_div(2)))
  expect few.risers.all(it => many.risers.has(it)) and few.fallers.all(it => many.fallers.has(it))
}

test "each mover has its estimate, and the lists are in order" (seed: u64, updates: [Update]) {
  threshold = each(1, 100)
  sketch = drawn_sketch(seed, updates, Shape { ..small, rows: each(2, 3) })
  report = sketch.report(threshold)
  for it in report.risers + report.fallers { expect it.change == sketch.estimate(it.key) }
  expect report.risers.all(it => it.change >= threshold)
  expect report.fallers.all(it => it.change <= -threshold)
  expect report.risers.map(it => -it.change).is_sorted()
  expect report.fallers.map(it => it.change).is_sorted()
}
