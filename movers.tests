import bytes
import sim
import tasks

const small = Shape { key_size: 2, rows: 3, columns: 4 }

test "a key is counted in one bucket of each row" {
  var sketch = Sketch.new(1, small)
  sketch.add("ab", 6)
  sketch.add("ab")
  expect sketch.rows.size == 3
  for buckets in sketch.rows { expect buckets.map(it => it.total).sorted() == [0, 0, 0, 7] }
}

fn can_make_rows(rows: Int) -> Bool {
  tasks.isolated(() => Sketch.new(1, Shape { ..small, rows }).rows.size == rows) catch _ { false }
}

test "asking for 65 rows is a caller's mistake, like asking for none" {
  sim.allow_panics(2)
  expect can_make_rows(1) and can_make_rows(64)
  expect not can_make_rows(0)
  expect not can_make_rows(65)
}

test "a number of rows from outside can be checked first" {
  rows = each(Int.min_value(), 0, 1, 64, 65, Int.max_value())
  expect (RowCount.of(rows) is not none) == (rows is 1 | 64)
}

test "a key of another size is refused" {
  key = each("", "a", "abc")
  var sketch = Sketch.new(1, small)
  expect sketch.add(key) fails WrongKeySize { expected: 2, found: key.size }
  expect sketch == Sketch.new(1, small)
}

test "an amount that no counter could hold is refused" {
  var sketch = Sketch.new(1, small)
  amount = each(max_count + 1, -max_count - 1, Int.max_value(), Int.min_value())
  expect sketch.add("ab", amount) fails Overflow {}
}

// Some of these keys only meet the full one in a later row.
test "an overflow in any row leaves every row as it was" {
  var full = Sketch.new(1, small), refusals = 0
  full.add("ab", max_count)
  for n in 0..64 {
    var sketch = copy full
    sketch.add(u16(n).be_bytes()) catch Overflow(_) {
      refusals += 1
      expect sketch == full
    }
  }

  expect 0 < refusals < 64
}

// With few keys, two updates often name the same one.
type KeyNumber = u16 where it < 12
data Event { key: KeyNumber, amount: i32 }

// The multiplier spreads the keys over both bytes.
fn key_of(number: KeyNumber) -> [u8; 2] { (number * 5003).be_bytes() }

fn sketch_of(seed: u64, events: [Event], shape: Shape = small) -> Sketch {
  var sketch = Sketch.new(seed, shape)
  for event in events { sketch.add(key_of(event.key), event.amount) }
  sketch
}

fn count_of(key: KeyNumber, events: [Event]) -> Int {
  events.filter(event => event.key == key).sum(event => Int(event.amount))
}

test "a difference is the sketch of the net changes" (seed: u64, now: [Event], then: [Event]) {
  var net = Sketch.new(seed, small)
  for n in 0..12 {
    key = KeyNumber(n)
    net.add(key_of(key), count_of(key, now) - count_of(key, then))
  }

  expect sketch_of(seed, now).minus(sketch_of(seed, then)) == net
}

test "a sum is the sketch of both streams" (seed: u64, east: [Event], west: [Event]) {
  expect sketch_of(seed, east).plus(sketch_of(seed, west)) == sketch_of(seed, east + west)
}

test "sketches with different seeds can't be combined" {
  expect Sketch.new(1, small).minus(Sketch.new(2, small)) fails Mismatch.different_seeds
  expect Sketch.new(1, small).plus(Sketch.new(2, small)) fails Mismatch.different_seeds
}

test "sketches with different shapes can't be combined" {
  shape = each(
    Shape { ..small, key_size: 3 },
    Shape { ..small, rows: 4 },
    Shape { ..small, rows: 4, columns: 3 },
    Shape { ..small, columns: 5 },
  )

  expect Sketch.new(1, small).minus(Sketch.new(1, shape)) fails Mismatch.different_shapes
  expect Sketch.new(1, shape).plus(Sketch.new(1, small)) fails Mismatch.different_shapes
}

test "if the seeds and the shapes both differ, the failure names the seeds" {
  other = Sketch.new(2, Shape { ..small, columns: 5 })
  expect Sketch.new(1, small).minus(other) fails Mismatch.different_seeds
  expect Sketch.new(1, small).plus(other) fails Mismatch.different_seeds
}

test "a failure says what's wrong, and never prints a seed" {
  expect "{Mismatch.different_seeds}" == "sketches with different seeds can't be combined"
  expect "{Mismatch.different_shapes}" == "sketches with different shapes can't be combined"
  expect "{Overflow {}}" == "a count would be further from zero than 4611686018427387903"
  expect "{WrongKeySize { expected: 4, found: 16 }}"
    == "the key has 16 bytes, but this sketch's keys have 4"
}

test "combining refuses to overflow" {
  var high = Sketch.new(1, small), low = Sketch.new(1, small)
  high.add("ab", max_count)
  low.add("ab", -1)
  expect high.minus(low) fails Overflow {}
  expect low.minus(high) fails Overflow {}
  expect high.plus(high) fails Overflow {}
  expect high.plus(low).minus(low) == high
}

test "a key that's alone is estimated exactly" (seed: u64, event: Event) {
  expect sketch_of(seed, [event]).estimate(key_of(event.key)) == event.amount
}

test "a key of another size has no estimate" {
  expect Sketch.new(1, small).estimate("abc") fails WrongKeySize { expected: 2, found: 3 }
}

// How far the other keys in a key's bucket moved, in all.
fn noise(seed: u64, key: KeyNumber, row: Size, events: [Event]) -> Int {
  own = column_of(hash_key(seed, key_of(key)), row, small.columns)
  var total = 0
  for n in 0..12 {
    other = KeyNumber(n)
    if other != key and column_of(hash_key(seed, key_of(other)), row, small.columns) == own {
      total += count_of(other, events).abs()
    }
  }

  total
}

fn median_noise(seed: u64, key: KeyNumber, events: [Event]) -> Int {
  List.filled_by(3, row => noise(seed, key, row, events)).sorted()[1]
}

test "an estimate is off by at most the median noise" (seed: u64, key: KeyNumber, events: [Event]) {
  error = sketch_of(seed, events).estimate(key_of(key)) - count_of(key, events)
  expect error.abs() <= median_noise(seed, key, events)
}

// Whether, in most rows, a key shares its bucket with at most one other key that changed.
fn is_mostly_nearly_alone(seed: u64, shape: Shape, key: KeyNumber, changes: [Int]) -> Bool {
  neighbors = List.filled_by(shape.rows, row => {
    homes =
      List.filled_by(12, n => column_of(hash_key(seed, key_of(KeyNumber(n))), row, shape.columns))
    List.filled_by(12, n => n != key and changes[n] != 0 and homes[n] == homes[key])
  })

  2 * neighbors.count(row => row.count(is_neighbor => is_neighbor) <= 1) > shape.rows
}

test "one moving neighbor never blurs a key" (seed: u64, now: [Event], then: [Event]) {
  shape = Shape { ..small, rows: each(1, 2, 5) }
  (top, bottom) = each((1, 1), (1, 7), (13, 10))
  (period, baseline) = (sketch_of(seed, now, shape), sketch_of(seed, then, shape))
  (difference, comparison) =
    (period.minus(baseline), period.compare(baseline, Growth.new(top, bottom)))
  changes = List.filled_by(12, n => {
    count_of(KeyNumber(n), now) * bottom - count_of(KeyNumber(n), then) * top
  })

  report = if top == bottom { difference.report(1) } else { comparison.report(1) }
  for n, change in changes {
    if not is_mostly_nearly_alone(seed, shape, KeyNumber(n), changes) { continue }
    key = key_of(KeyNumber(n))
    expect comparison.estimate(key) == change / bottom
    if top == bottom { expect difference.estimate(key) == change }
    expect (report.risers + report.fallers).all(it => it.key != key or it.change == change / bottom)
  }
}

const empty_report = Report { risers: [], fallers: [], crowded_buckets: 0 }

// All keys share its one bucket, and so hash back to it.
const single_bucket = Shape { key_size: 2, rows: 1, columns: 1 }

fn mover(key: Str, change: Int) -> Mover { Mover { key: copy key.bytes, change } }

fn sketch_with(shape: Shape, changes: [Mover]) -> Sketch {
  var sketch = Sketch.new(1, shape)
  for it in changes { sketch.add(it.key, it.change) }
  sketch
}

test "movers that reach the threshold are listed by size, and then by key" {
  risers: List<Mover> = [mover("up", 900), mover("aa", 100), mover("ab", 100), mover("ba", 100)]
  fallers: List<Mover> = [mover("dn", -700), mover("ad", -100)]
  rest: List<Mover> = [mover("no", 99), mover("nn", -99)]
  sketch = sketch_with(Shape { key_size: 2 }, risers + fallers + rest)
  expect sketch.report(100) == Report { risers, fallers, crowded_buckets: 0 }
}

// The buckets give up these keys in a different order.
test "equal changes are listed in the order of their keys' bytes" {
  change = each(100, -100)
  movers = List.filled_by(12, n => Mover { key: copy key_of(KeyNumber(n))[..], change })
  report = sketch_with(Shape { key_size: 2 }, movers.reversed()).report(100)
  expect report.risers + report.fallers == movers
}

test "keys of any size are read back, even all zeros or all ones" {
  key = List.filled(each(1, 4, 13, 37), u8(each(0, 0x5c, 0xff)))
  riser = Mover { key, change: max_count }
  sketch = sketch_with(Shape { key_size: key.size, rows: each(1, 2, 5), columns: 3 }, [riser])
  expect sketch.report(1) == Report { ..empty_report, risers: [riser] }
  expect sketch.report(Int.max_value()) == empty_report
}

test "identical periods report nothing" (seed: u64, events: [Event], threshold: Threshold) {
  changes = sketch_of(seed, events).minus(sketch_of(seed, events.reversed()))
  expect changes.report(threshold) == empty_report
}

test "a riser and a faller that cancel in one bucket are counted as a crowd" {
  sketch = sketch_with(single_bucket, [mover("up", 500), mover("dn", -500)])
  expect sketch.report(100) == Report { ..empty_report, crowded_buckets: 1 }
}

test "one neighbor can't silence a change that reaches the threshold" (own: Event, other: Event) {
  if own.key == other.key or own.amount == 0 { return }
  threshold = Int(own.amount).abs().ceil_div(each(1, 2))
  report = sketch_of(1, [own, other], single_bucket).report(threshold)
  listed = if own.amount > 0 { report.risers } else { report.fallers }
  expect listed.any(it => it.key == key_of(own.key)) or report.crowded_buckets == 1
}

// The bucket spells the larger change, but its total falls short of supporting it.
test "a bucket is crowded if a neighbor takes away its key's support" {
  (own, other, threshold) = each((-2, 1, 2), (198, -99, 100), (1000, -1, 1000))
  sketch = sketch_with(single_bucket, [mover("me", own), mover("it", other)])
  expect sketch.report(threshold) == Report { ..empty_report, crowded_buckets: 1 }
}

// README.md warns of this. On every bit, one of the neighbors is on the key's side.
test "two neighbors can hold all of a mover's counters under the threshold" {
  sketch = sketch_with(single_bucket, [mover("a0", 100), mover("a1", -1), mover("a2", -1)])
  expect sketch.report(100) == empty_report
  expect sketch.report(98) == Report { ..empty_report, risers: [mover("a0", 99)] }
}

// README.md warns of this. No reader could do better, since every counter is zero.
test "changes that cancel on both sides of every bit leave no trace in a bucket" {
  changes = [mover("aa", 500), mover("ab", -500), mover("ba", -500), mover("bb", 500)]
  expect sketch_with(single_bucket, changes) == Sketch.new(1, single_bucket)

  report = sketch_with(Shape { key_size: 2 }, changes).report(100)
  expect report.risers == [changes[0], changes[3]] and report.fallers == [changes[1], changes[2]]
}

test "a bucket that's read is still crowded if it hides a second mover" {
  sketch = sketch_with(single_bucket, [mover("up", 5000), mover("me", 200)])
  expect sketch.report(200)
    == Report { risers: [mover("up", 5000)], fallers: [], crowded_buckets: 1 }
  expect sketch.report(201) == Report { ..empty_report, risers: [mover("up", 5000)] }
}

// The rule on crowding in NOTES.md leaves this out. Counting the first bucket would mean counting
// the second too.
test "a third key can make a hidden mover look like a change under the threshold" {
  hidden = sketch_with(single_bucket, [mover("a0", 5000), mover("a1", 200), mover("a3", -1)])
  harmless = sketch_with(single_bucket, [mover("a0", 5001), mover("a1", 199), mover("a2", -1)])
  expect hidden == harmless
  expect hidden.report(200) == Report { ..empty_report, risers: [mover("a0", 5000)] }
}

test "a key that doesn't hash back isn't reported, even if its own bucket supports it" {
  var sketch = Sketch.new(1, Shape { key_size: 2, rows: 1, columns: 2 })
  home = column_of(hash_key(1, "up"), 0, 2)
  sketch.rows[0][home].add("up", 500)
  sketch.rows[0][home].add("me", 500)
  sketch.rows[0][1 - home].add("up", 500)
  expect sketch.grid().is_supported("up", 500)
  expect sketch.report(100) == Report { ..empty_report, crowded_buckets: 2 }
}

test "a key is reported only if more than half of the rows support it" {
  rows = each(1..=6)
  supporters = each(0..=rows)
  change = each(500, -500)
  var sketch = Sketch.new(1, Shape { ..small, rows })
  for row in 0..supporters {
    sketch.rows[row][column_of(hash_key(1, "up"), row, small.columns)].add("up", change)
  }

  report = sketch.report(100)
  expect report.risers + report.fallers
    == if 2 * supporters > rows { [mover("up", change)] } else { [] }
}

test "a change that clears the noise is reported once" (
  seed: u64,
  events: [Event],
  threshold: Threshold,
) {
  report = sketch_of(seed, events).report(threshold)
  for n in 0..12 {
    key = KeyNumber(n)
    change = count_of(key, events)
    if change.abs() - median_noise(seed, key, events) >= threshold {
      listed = if change > 0 { report.risers } else { report.fallers }
      expect listed.count(it => it.key == key_of(key)) == 1
    }
  }
}

test "a listed key moved that way, to within the noise" (seed: u64, events: [Event]) {
  threshold = each(1, 100)
  report = sketch_of(seed, events).report(threshold)
  for n in 0..12 {
    key = KeyNumber(n)
    (change, error) = (count_of(key, events), median_noise(seed, key, events))
    if report.risers.any(it => it.key == key_of(key)) { expect change + error >= threshold }
    if report.fallers.any(it => it.key == key_of(key)) { expect change - error <= -threshold }
  }
}

// README.md warns of this. Each of the three keys has two of the fourth's bits.
test "small changes in one bucket can spell a key that never occurred" {
  sketch = sketch_with(single_bucket, [mover("a3", 60), mover("a5", 60), mover("a6", 60)])
  expect sketch.report(100) == Report { ..empty_report, risers: [mover("a7", 120)] }
}

test "a lower threshold never drops a mover" (seed: u64, events: [Event], threshold: Threshold) {
  sketch = sketch_of(seed, events)
  (few, many) = (sketch.report(threshold), sketch.report(threshold.ceil_div(2)))
  expect few.risers.all(it => many.risers.has(it)) and few.fallers.all(it => many.fallers.has(it))
}

test "each mover has its estimate, and the lists are in order" (seed: u64, events: [Event]) {
  threshold = each(1, 100)
  sketch = sketch_of(seed, events, Shape { ..small, rows: each(2, 3) })
  report = sketch.report(threshold)
  for it in report.risers + report.fallers { expect it.change == sketch.estimate(it.key) }
  expect report.risers.all(it => it.change >= threshold)
  expect report.fallers.all(it => it.change <= -threshold)
  expect report.risers.map(it => -it.change).is_sorted()
  expect report.fallers.map(it => it.change).is_sorted()
}

test "a saved sketch reads back the same" (seed: u64, events: [Event]) {
  sketch = sketch_of(seed, events)
  expect bytes.try_decode<Sketch>(bytes.encode(sketch)) == sketch
}

// These have the same bytes as a Sketch and its buckets, but none of their rules.
data LooseSketch is Bytes { seed: u64, shape: LooseShape, rows: List<List<LooseBucket>> }
data LooseShape { key_size: Int, rows: Int, columns: Int }
data LooseBucket { total: Int, ones: List<[Int; 8]> }

test "bytes that break a sketch's rules are refused" {
  var loose =
    bytes.try_decode<LooseSketch>(bytes.encode(Sketch.new(1, small))) else panic("same layout")
  expect bytes.try_decode<Sketch>(bytes.encode(loose)) is not none
  match each(0..6) {
    0 => loose.rows.truncate(2)
    1 => loose.rows[2].truncate(3)
    2 => loose.rows[1][3].ones.truncate(1)
    3 => loose.rows[1][3].ones[1][7] = max_count + 1
    4 => loose.rows[0][0].total = -max_count - 1
    else => loose.shape.columns = 1 << 40
  }

  expect bytes.try_decode<Sketch>(bytes.encode(loose)) is none
}

test "a saved sketch with too many rows is refused, even if its lists agree" {
  shape = LooseShape { key_size: 1, rows: each(64, 65, 10_000), columns: 1 }
  rows = List.filled(shape.rows, List.filled(1, LooseBucket { total: 0, ones: [[0; 8]] }))
  loaded = bytes.try_decode<Sketch>(bytes.encode(LooseSketch { seed: 1, shape, rows }))
  expect (loaded is none) == (shape.rows > 64)
}

test "a saved sketch with a dimension of zero is refused, even if its lists agree" {
  shape = LooseShape { key_size: each(0, 1), rows: each(0, 1), columns: each(0, 1) }
  empty = LooseBucket { total: 0, ones: List.filled(shape.key_size, [0; 8]) }
  rows = List.filled(shape.rows, List.filled(shape.columns, empty))
  loaded = bytes.try_decode<Sketch>(bytes.encode(LooseSketch { seed: 1, shape, rows }))
  expect (loaded is none) == [shape.key_size, shape.rows, shape.columns].has(0)
}
