// Laws about whole periods. This file is only here for its proofs, and users can't import it.
import bytes
import ./movers {
  Cell, Entry, Estimate, Growth, Overflow, RefusedEntry, Threshold, WrongKeySize, Report, Shape,
  Sketch, home, is_counted_in, lists, total_in,
}
import ./growth { Ratio }
import ./bucket { Bit, Counters, Part, feeds, fits, goes_as_far, is_set }
import ./list_lemmas { count_grows }

// Adds up the amounts of one key.
spec fn count_of(key: [u8], entries: [Entry]) -> Int {
  entries.sum(entry => if entry.key == key { entry.amount } else { 0 })
}

// Whether `net` gives each key's change between two periods.
spec fn is_net(net: [Entry], later: [Entry], earlier: [Entry]) -> Bool {
  every key: List<u8> {
    count_of(key, net) == count_of(key, later) - count_of(key, earlier)
  }
}

// Whether a sketch's counters hold these entries, and nothing else.
spec fn is_sketch_of(sketch: Sketch, entries: [Entry]) -> Bool {
  every cell: Cell {
    sketch.counter(cell) == total_in(sketch.seed, sketch.shape, cell, entries)
  }
}

// Adds up all the amounts, ignoring their signs.
spec fn volume(entries: [Entry]) -> Int { entries.sum(entry => entry.amount.abs()) }

// Traffic that must never be refused, whatever the seed and the shape.
spec fn is_ordinary(shape: Shape, entries: [Entry]) -> Bool {
  fits(volume(entries)) and every entry in entries { entry.key.size == shape.key_size }
}

fn sketch_of(seed: u64, shape: Shape, entries: [Entry]) -> Sketch {
  claim if is_ordinary(shape, entries) { succeeds }
  claim if succeeds { result.seed == seed and result.shape == shape }
  claim if succeeds { is_sketch_of(result, entries) }
  claim if succeeds {
    every cell: Cell { result.counter(cell).abs() <= volume(entries) }
  }

  var sketch = Sketch.new(seed, shape)
  for at, entry in entries {
    invariant sketch.seed == seed and sketch.shape == shape

    proof movers.small_counters_hold(sketch, volume(entries[..at]), entry.key, entry.amount)
    sketch.add(entry.key, entry.amount)
  }

  sketch
}

fn difference_of(seed: u64, shape: Shape, later: [Entry], earlier: [Entry]) -> Sketch {
  claim if is_ordinary(shape, later + earlier) { succeeds }
  claim if succeeds { result.seed == seed and result.shape == shape }
  claim if succeeds {
    every net: List<Entry> {
      if is_net(net, later, earlier) { is_sketch_of(result, net) }
    }
  }

  claim if succeeds {
    every cell: Cell {
      result.counter(cell)
        == total_in(seed, shape, cell, later) - total_in(seed, shape, cell, earlier)
    }
  }

  (now, then) = (sketch_of(seed, shape, later), sketch_of(seed, shape, earlier))
  proof movers.small_counters_combine(now, volume(later), then, volume(earlier))
  difference = now.minus(then)
  prove every net: List<Entry> {
    every cell: Cell {
      if is_net(net, later, earlier) {
        difference.counter(cell) == total_in(seed, shape, cell, net)
      }
    }
  } by {
    totals_follow_counts(seed, shape, cell, later, earlier, net)
  }

  difference
}

// Subtracting two periods gives the sketch of any list of their net changes.
pub fn difference_is_net(
  seed: u64,
  shape: Shape,
  later: [Entry],
  earlier: [Entry],
  net: [Entry],
) -> Bool {
  proved require is_net(net, later, earlier)
  claim if is_ordinary(shape, later + earlier) and is_ordinary(shape, net) { succeeds }
  claim if succeeds { result }

  difference = difference_of(seed, shape, later, earlier)
  expected = sketch_of(seed, shape, net)
  proof movers.counters_decide(difference, expected)
  difference == expected
}

// Two periods in which every key has the same count report nothing.
pub fn subtract_identical(
  seed: u64,
  shape: Shape,
  later: [Entry],
  earlier: [Entry],
  threshold: Threshold,
) -> Report {
  proved require every key: List<u8> { count_of(key, later) == count_of(key, earlier) }
  claim if is_ordinary(shape, later + earlier) { succeeds }
  claim if succeeds {
    result.risers.is_empty() and result.fallers.is_empty() and result.crowded_buckets == 0
  }

  difference = difference_of(seed, shape, later, earlier)
  prove is_sketch_of(difference, [])
  proof movers.zeros_are_quiet(difference, threshold)
  difference.report(threshold)
}

// A change isn't missed if, in most rows, it beats all its neighbors together by the threshold.
pub fn find_clear_change(
  seed: u64,
  shape: Shape,
  later: [Entry],
  earlier: [Entry],
  net: [Entry],
  key: List<u8>,
  threshold: Threshold,
) -> Report {
  proved require is_net(net, later, earlier)
  proved require key.size == shape.key_size
  proved require 2
      * range_list(0, shape.rows).count(row => is_clear(seed, shape, net, key, row, threshold))
    > shape.rows
  claim if is_ordinary(shape, later + earlier) { succeeds }
  claim if succeeds {
    lists(if count_of(key, net) > 0 { result.risers } else { result.fallers }, key)
  }

  sketch = difference_of(seed, shape, later, earlier)
  spec goal = if count_of(key, net) > 0 { Int(threshold) } else { -threshold }
  prove every row in 0..shape.rows {
    if is_clear(seed, shape, net, key, row, threshold) {
      sketch.grid().is_read_in(row, key, threshold) and sketch.grid().is_backed_in(row, key, goal)
    }
  } by {
    clear_row_agrees(sketch, net, key, row, threshold)
  }

  // Without these two steps, the search takes most of a minute.
  prove sketch.grid().is_read(key, threshold)

  prove sketch.grid().has_majority(key, goal) by {
    count_grows(
      range_list(0, shape.rows),
      row => is_clear(seed, shape, net, key, row, threshold),
      row => sketch.grid().is_backed_in(row, key, goal),
    )
  }

  sketch.report(threshold)
}

// A key isn't dropped in silence if, in most rows, it outweighs its neighbors in a bucket that
// moved by the threshold. Either it's listed, or the report admits to a crowd.
pub fn find_or_flag_change(
  seed: u64,
  shape: Shape,
  later: [Entry],
  earlier: [Entry],
  net: [Entry],
  key: List<u8>,
  threshold: Threshold,
) -> Report {
  proved require is_net(net, later, earlier)
  proved require key.size == shape.key_size
  proved require 2
      * range_list(0, shape.rows).count(row => stands_out(seed, shape, net, key, row, threshold))
    > shape.rows
  claim if is_ordinary(shape, later + earlier) { succeeds }
  claim if succeeds {
    lists(if count_of(key, net) > 0 { result.risers } else { result.fallers }, key)
      or result.crowded_buckets > 0
  }

  sketch = difference_of(seed, shape, later, earlier)
  report = sketch.report(threshold)
  spec goal = if count_of(key, net) > 0 { Int(threshold) } else { -threshold }
  prove every row in 0..shape.rows {
    if report.crowded_buckets <= 0 and stands_out(seed, shape, net, key, row, threshold) {
      sketch.grid().is_read_in(row, key, threshold) and sketch.grid().is_backed_in(row, key, goal)
    }
  } by {
    leader_is_backed_or_crowded(sketch, net, key, row, threshold)
    movers.crowd_is_counted(sketch, row, home(seed, shape, key, row), threshold)
  }

  prove if report.crowded_buckets <= 0 { sketch.grid().is_read(key, threshold) } by {
    count_range(range_list(0, shape.rows), row => stands_out(seed, shape, net, key, row, threshold))
  }

  prove if report.crowded_buckets <= 0 { sketch.grid().has_majority(key, goal) } by {
    count_grows(
      range_list(0, shape.rows),
      row => stands_out(seed, shape, net, key, row, threshold),
      row => sketch.grid().is_backed_in(row, key, goal),
    )
  }

  report
}

// Two keys that share a bucket crowd it, if each beats the rest of the bucket by the threshold.
pub fn flag_shared_bucket(
  seed: u64,
  shape: Shape,
  later: [Entry],
  earlier: [Entry],
  net: [Entry],
  first: List<u8>,
  second: List<u8>,
  row: Size,
  threshold: Threshold,
) -> Report {
  proved require is_net(net, later, earlier)
  proved require first.size == shape.key_size, second.size == shape.key_size, first != second
  proved require row < shape.rows, home(seed, shape, first, row) == home(seed, shape, second, row)
  proved require min(count_of(first, net).abs(), count_of(second, net).abs())
    >= noise(seed, shape, without(second, net), first, row) + threshold
  claim if is_ordinary(shape, later + earlier) { succeeds }
  claim if succeeds { result.crowded_buckets > 0 }

  sketch = difference_of(seed, shape, later, earlier)
  proof two_movers_divide(sketch, net, first, second, row, threshold)
  proof movers.crowd_is_counted(sketch, row, home(seed, shape, first, row), threshold)
  sketch.report(threshold)
}

// An estimate is off by no more than the key's neighbors moved, in any majority of the rows.
pub fn estimate_change(
  seed: u64,
  shape: Shape,
  later: [Entry],
  earlier: [Entry],
  net: [Entry],
  key: List<u8>,
) -> Int {
  proved require is_net(net, later, earlier)
  claim if is_ordinary(shape, later + earlier) and key.size == shape.key_size { succeeds }
  claim if succeeds {
    every error: Int {
      if is_mostly_within(seed, shape, net, key, error) {
        (result - count_of(key, net)).abs() <= error
      }
    }
  }

  sketch = difference_of(seed, shape, later, earlier)
  estimate = sketch.estimate(key)
  prove every error: Int {
    if is_mostly_within(seed, shape, net, key, error) {
      (estimate - count_of(key, net)).abs() <= error
    }
  } by {
    estimate_is_close(sketch, net, key, estimate, error)
  }

  estimate
}

// A key isn't blamed for a change unless its own, with what its neighbors could add in any majority
// of the rows, reaches the threshold in that direction.
pub fn spare_steady_key(
  seed: u64,
  shape: Shape,
  later: [Entry],
  earlier: [Entry],
  net: [Entry],
  key: List<u8>,
  error: Int,
  threshold: Threshold,
) -> Report {
  proved require is_net(net, later, earlier)
  proved require key.size == shape.key_size, is_mostly_within(seed, shape, net, key, error)
  claim if is_ordinary(shape, later + earlier) { succeeds }
  claim if succeeds and lists(result.risers, key) { count_of(key, net) + error >= threshold }
  claim if succeeds and lists(result.fallers, key) { count_of(key, net) - error <= -threshold }

  sketch = difference_of(seed, shape, later, earlier)
  prove every estimate: Estimate {
    if sketch.grid().is_estimate(key, estimate) { (estimate - count_of(key, net)).abs() <= error }
  } by {
    estimate_is_close(sketch, net, key, estimate, error)
  }

  sketch.report(threshold)
}

// A key is shown with its true change if, in most rows, at most one of its neighbors changed.
pub fn show_true_change(
  seed: u64,
  shape: Shape,
  later: [Entry],
  earlier: [Entry],
  key: List<u8>,
  threshold: Threshold,
) -> (Int, Report) {
  spec periods = Periods { period: later, baseline: earlier, top: 1, bottom: 1 }
  spec change = count_of(key, later) - count_of(key, earlier)

  proved require key.size == shape.key_size, periods.is_mostly_nearly_alone(seed, shape, key)
  claim if is_ordinary(shape, later + earlier) { succeeds }
  claim if succeeds { result.0 == change and only_shows(result.1, key, change) }

  sketch = difference_of(seed, shape, later, earlier)
  prove every row in 0..shape.rows {
    every goal: Int {
      if periods.is_nearly_alone(seed, shape, key, row) {
        sketch.grid().figure_reaches(row, key, goal) == goes_as_far(change, goal)
      }
    }
  } by {
    it = sketch.bucket_at(row, home(seed, shape, key, row))
    figure_is_true(it, periods, seed, shape, key, row, goal)
  }

  prove sketch.grid().most_figures_round_to(key, change) by {
    count_grows(
      range_list(0, shape.rows),
      row => periods.is_nearly_alone(seed, shape, key, row),
      row => sketch.grid().figure_rounds_to(row, key, change),
    )
  }

  proof movers.majority_decides(sketch.grid(), key, change)
  (sketch.estimate(key), sketch.report(threshold))
}

// The same holds in a comparison, where the true change is rounded toward zero.
pub fn show_true_compared_change(
  seed: u64,
  shape: Shape,
  period: [Entry],
  baseline: [Entry],
  growth: Growth,
  key: List<u8>,
  threshold: Threshold,
) -> (Int, Report) {
  spec periods = Periods { period, baseline, top: growth.numerator, bottom: growth.denominator }
  spec change = periods.change_of(key) / growth.denominator

  proved require key.size == shape.key_size, periods.is_mostly_nearly_alone(seed, shape, key)
  claim if succeeds { result.0 == change and only_shows(result.1, key, change) }

  (now, then) = (sketch_of(seed, shape, period), sketch_of(seed, shape, baseline))
  comparison = now.compare(then, growth)
  prove every row in 0..shape.rows {
    every goal: Int {
      if goal != 0 and periods.is_nearly_alone(seed, shape, key, row) {
        comparison.grid().figure_reaches(row, key, goal) == goes_as_far(change, goal)
      }
    }
  } by {
    it = comparison.bucket_at(row, home(seed, shape, key, row))
    figure_is_true(it, periods, seed, shape, key, row, goal)
    rounding_keeps_reach(periods.change_of(key), growth.denominator, goal)
  }

  prove comparison.grid().most_figures_round_to(key, change) by {
    count_grows(
      range_list(0, shape.rows),
      row => periods.is_nearly_alone(seed, shape, key, row),
      row => comparison.grid().figure_rounds_to(row, key, change),
    )
  }

  proof movers.majority_decides(comparison.grid(), key, change)
  (comparison.estimate(key), comparison.report(threshold))
}

// Whether every key's count is its baseline count times the growth.
spec fn is_in_proportion(period: [Entry], baseline: [Entry], growth: Growth) -> Bool {
  every key: List<u8> {
    count_of(key, period) * growth.denominator == count_of(key, baseline) * growth.numerator
  }
}

// Keys that all grew alike report nothing, and aren't refused however large the growth's terms are.
pub fn compare_proportional(
  seed: u64,
  shape: Shape,
  period: [Entry],
  baseline: [Entry],
  growth: Growth,
  threshold: Threshold,
) -> Report {
  proved require is_in_proportion(period, baseline, growth)
  claim if is_ordinary(shape, period) and is_ordinary(shape, baseline) { succeeds }
  claim if succeeds {
    result.risers.is_empty() and result.fallers.is_empty() and result.crowded_buckets == 0
  }

  (now, then) = (sketch_of(seed, shape, period), sketch_of(seed, shape, baseline))
  prove every cell: Cell {
    now.counter(cell) * growth.denominator == then.counter(cell) * growth.numerator
  } by {
    totals_keep_proportion(seed, shape, cell, period, baseline, growth)
  }

  proof movers.proportional_counters_compare(now, then, growth)
  comparison = now.compare(then, growth)
  proof movers.no_changes_are_quiet(comparison.grid(), now, then, growth, threshold)
  comparison.report(threshold)
}

// A growth that more than half of the measured buckets share is the one that's measured.
pub fn measure_common_growth(period: Sketch, baseline: Sketch, top: Int, bottom: Int) -> Growth {
  spec ratios = period.ratios_to(baseline)

  proved require period.seed == baseline.seed, period.shape == baseline.shape, top > 0, bottom > 0
  proved require 2 * ratios.count(it => it.excess(top, bottom) == 0) > ratios.size
  claim succeeds and result.numerator * bottom == top * result.denominator

  proof growth.majority_is_median(ratios, top, bottom)
  period.measure_growth(baseline)
}

// The loop that callers wrote before there were batches. It stops at the first refusal.
fn add_singly(edit sketch: Sketch, entries: [Entry]) -> RefusedEntry? {
  claim (result is none) == (old sketch).admits_first(entries, entries.size)
  claim if result is none { sketch.is_after(old sketch, entries) }
  claim if result is some(refused) { (old sketch).is_first_refusal(entries, refused) }

  for position, entry in entries {
    invariant sketch.is_after(old sketch, entries[..position])
    invariant (old sketch).admits_first(entries, position)

    proof movers.room_is_in_counters(sketch, entry.key, entry.amount)
    sketch.add(entry.key, entry.amount) catch failure {
      return match failure {
        WrongKeySize(it) => RefusedEntry { position, reason: :wrong_key_size(it) }
        Overflow(it) => RefusedEntry { position, reason: :overflow(it) }
      }
    }
  }

  none
}

// However entries are split into batches, they give the sketch that single adds do. A batch is
// refused exactly where a single add first is, for the same reason, and then leaves no trace.
pub fn batches_match_single_adds(start: Sketch, batches: [List<Entry>]) -> Bool {
  claim result

  var batched = copy start, single = copy start
  for batch in batches {
    // They agree after every batch, so it can't matter where the splits are.
    invariant batched == single

    before = copy batched
    refusal = add_singly(edit single, batch)
    batched.add_batch(batch) catch refused { return refusal == refused and batched == before }
    if refusal is not none { return false }
    proof movers.counters_decide(batched, single)
  }

  batched == single
}

// However a sketch was come by, it has too few rows to stall a report.
pub proof fn rows_are_few(sketch: Sketch) { claim 1 <= sketch.shape.rows <= 64 }

// Sketches are equal exactly when their seeds, shapes and counters all are.
pub fn are_equal(a: Sketch, b: Sketch) -> Bool {
  spec is_alike = a.seed == b.seed
    and a.shape == b.shape
    and every cell: Cell { a.counter(cell) == b.counter(cell) }

  claim result == is_alike

  proof if is_alike { movers.counters_decide(a, b) }
  a == b
}

// Saving a sketch loses nothing.
pub proof fn saved_sketch_reads_back(sketch: Sketch) {
  claim bytes.try_decode<Sketch>(bytes.encode(sketch)) == sketch
}

// Two periods to compare at a growth of `top / bottom`. Subtracting is a growth of 1.
spec data Periods { period: List<Entry>, baseline: List<Entry>, top: Int, bottom: Int }

// A key's true change, times `bottom`.
spec fn Periods.change_of(self, key: [u8]) -> Int {
  count_of(key, @period) * @bottom - count_of(key, @baseline) * @top
}

// The true change in a counter, times `bottom`.
spec fn Periods.counter(self, seed: u64, shape: Shape, cell: Cell) -> Int {
  total_in(seed, shape, cell, @period) * @bottom - total_in(seed, shape, cell, @baseline) * @top
}

// Whether, in a key's bucket, nothing changed but for that key and `other`, which may be the same.
spec fn Periods.is_only_neighbor(
  self,
  seed: u64,
  shape: Shape,
  key: [u8],
  other: [u8],
  row: Int,
) -> Bool {
  0 <= row < shape.rows and other.size == key.size and every third: List<u8> {
    if third != key
        and third != other
        and home(seed, shape, third, row) == home(seed, shape, key, row) {
      @change_of(third) == 0
    }
  }
}

// Whether a key shares its bucket with at most one other key that changed.
spec fn Periods.is_nearly_alone(self, seed: u64, shape: Shape, key: [u8], row: Int) -> Bool {
  opaque

  any other: List<u8> { @is_only_neighbor(seed, shape, key, other, row) }
}

spec fn Periods.is_mostly_nearly_alone(self, seed: u64, shape: Shape, key: [u8]) -> Bool {
  2 * range_list(0, shape.rows).count(row => @is_nearly_alone(seed, shape, key, row)) > shape.rows
}

// Whether a report gives this change for the key, if it lists it at all.
spec fn only_shows(report: Report, key: [u8], change: Int) -> Bool {
  every mover in report.risers + report.fallers {
    if mover.key == key { mover.change == change }
  }
}

spec fn is_mostly_within(seed: u64, shape: Shape, net: [Entry], key: [u8], error: Int) -> Bool {
  2 * range_list(0, shape.rows).count(row => is_within(seed, shape, net, key, row, error))
    > shape.rows
}

spec fn is_within(seed: u64, shape: Shape, net: [Entry], key: [u8], row: Int, error: Int) -> Bool {
  0 <= row < shape.rows and noise(seed, shape, net, key, row) <= error
}

spec fn is_clear(
  seed: u64,
  shape: Shape,
  net: [Entry],
  key: [u8],
  row: Int,
  threshold: Int,
) -> Bool {
  0 <= row < shape.rows
    and count_of(key, net).abs() >= noise(seed, shape, net, key, row) + threshold
}

// Whether a key outweighs its neighbors, in a bucket whose total or a side of a bit moved by the
// threshold.
spec fn stands_out(
  seed: u64,
  shape: Shape,
  net: [Entry],
  key: [u8],
  row: Int,
  threshold: Int,
) -> Bool {
  if not (0 <= row < shape.rows) { return false }
  column = home(seed, shape, key, row)
  total = total_in(seed, shape, Cell { row, column, part: :total }, net)
  count_of(key, net).abs() > noise(seed, shape, net, key, row)
    and (total.abs() >= threshold or any at in 0..shape.key_size {
      any bit in 0..8 {
        ones = total_in(seed, shape, Cell { row, column, part: :ones(at, bit) }, net)
        ones.abs() >= threshold or (total - ones).abs() >= threshold
      }
    })
}

// How far the other keys in a key's bucket moved, in all.
spec fn noise(seed: u64, shape: Shape, net: [Entry], key: [u8], row: Size) -> Int {
  net.sum(
    entry => if entry.key != key
        and home(seed, shape, entry.key, row) == home(seed, shape, key, row) {
      entry.amount.abs()
    } else {
      0
    }
  )
}

proof fn clear_row_agrees(
  sketch: Sketch,
  net: [Entry],
  key: List<u8>,
  row: Size,
  threshold: Threshold,
) {
  require key.size == sketch.shape.key_size,
    is_clear(sketch.seed, sketch.shape, net, key, row, threshold)
  require is_sketch_of(sketch, net)
  claim sketch.grid().is_read_in(row, key, threshold)
  claim sketch.grid()
    .is_backed_in(row, key, if count_of(key, net) > 0 { Int(threshold) } else { -threshold })

  bucket_is_near_change(sketch, net, key, row)
}

proof fn leader_is_backed_or_crowded(
  sketch: Sketch,
  net: [Entry],
  key: List<u8>,
  row: Size,
  threshold: Threshold,
) {
  require key.size == sketch.shape.key_size, is_sketch_of(sketch, net)
  require stands_out(sketch.seed, sketch.shape, net, key, row, threshold)

  spec goal = if count_of(key, net) > 0 { Int(threshold) } else { -threshold }
  claim sketch.grid().is_read_in(row, key, threshold)
  claim sketch.grid().is_backed_in(row, key, goal)
    or sketch.grid().is_crowded(row, home(sketch.seed, sketch.shape, key, row), threshold)

  bucket_is_near_change(sketch, net, key, row)
  column = home(sketch.seed, sketch.shape, key, row)
  it = sketch.bucket_at(row, column)
  prove it.total == sketch.counter(Cell { row, column, part: :total })
  prove it.spells(key)
  prove every other: List<u8> {
    if it.spells(other) { other == key }
  } by {
    bucket.keys_part(other, key)
  }
}

// On a bit where two keys differ, each moves its own side.
proof fn two_movers_divide(
  sketch: Sketch,
  net: [Entry],
  first: List<u8>,
  second: List<u8>,
  row: Size,
  threshold: Threshold,
) {
  require first.size == sketch.shape.key_size, second.size == first.size, first != second
  require row < sketch.shape.rows, is_sketch_of(sketch, net)

  spec column = home(sketch.seed, sketch.shape, first, row)
  spec rest = noise(sketch.seed, sketch.shape, without(second, net), first, row)

  require home(sketch.seed, sketch.shape, second, row) == column
  require min(count_of(first, net).abs(), count_of(second, net).abs()) >= rest + threshold

  claim sketch.grid().is_crowded(row, column, threshold)

  it = sketch.bucket_at(row, column)
  total = Cell { row, column, part: :total }
  removing_a_key(sketch.seed, sketch.shape, total, second, net)
  prove every at in 0..first.size {
    every bit in 0..8 {
      if is_set(first[at], bit) != is_set(second[at], bit) {
        it.total_where(at, bit, true).abs() >= threshold
          and it.total_where(at, bit, false).abs() >= threshold
      }
    }
  } by {
    ones = Cell { row, column, part: :ones(at, bit) }
    prove it.counter(:ones(at, bit)) == sketch.counter(ones)
    removing_a_key(sketch.seed, sketch.shape, ones, second, net)
    noise_splits(sketch.seed, sketch.shape, without(second, net), first, row, at, bit)
  }

  bucket.keys_part(first, second)
}

// A bucket differs from one that held the key alone by no more than the noise.
proof fn bucket_is_near_change(sketch: Sketch, net: [Entry], key: List<u8>, row: Size) {
  require key.size == sketch.shape.key_size, row < sketch.shape.rows, is_sketch_of(sketch, net)

  spec column = home(sketch.seed, sketch.shape, key, row)
  spec it = sketch.bucket_at(row, column)
  claim (it.total - count_of(key, net)).abs() <= noise(sketch.seed, sketch.shape, net, key, row)
  claim every at in 0..key.size {
    every bit in 0..8 {
      (it.total_where(at, bit, is_set(key[at], bit)) - count_of(key, net)).abs()
          + it.total_where(at, bit, not is_set(key[at], bit)).abs()
        <= noise(sketch.seed, sketch.shape, net, key, row)
    }
  } by {
    noise_splits(sketch.seed, sketch.shape, net, key, row, at, bit)
  }

  noise_splits(sketch.seed, sketch.shape, net, key, row, 0, 0)
}

// A row's figure is one of the key's own sides, so it's within the noise of the true change.
proof fn figure_is_near_change(sketch: Sketch, net: [Entry], key: List<u8>, row: Size, goal: Int) {
  require key.size == sketch.shape.key_size, row < sketch.shape.rows, is_sketch_of(sketch, net)

  spec low = count_of(key, net) - noise(sketch.seed, sketch.shape, net, key, row)
  spec high = count_of(key, net) + noise(sketch.seed, sketch.shape, net, key, row)
  claim if sketch.grid().figure_reaches(row, key, goal) {
    goes_as_far(low, goal) or goes_as_far(high, goal)
  } else {
    not (goes_as_far(low, goal) and goes_as_far(high, goal))
  }

  bucket_is_near_change(sketch, net, key, row)
  it = sketch.bucket_at(row, home(sketch.seed, sketch.shape, key, row))
  bucket.figure_is_an_own_side(it, key, goal)
}

// Most figures are close to the true change, and most reach the estimate, so some row does both.
proof fn estimate_is_close(
  sketch: Sketch,
  net: [Entry],
  key: List<u8>,
  estimate: Estimate,
  error: Int,
) {
  require key.size == sketch.shape.key_size, sketch.grid().is_estimate(key, estimate)
  require is_mostly_within(sketch.seed, sketch.shape, net, key, error)
  require is_sketch_of(sketch, net)
  claim (estimate - count_of(key, net)).abs() <= error

  prove every row in 0..sketch.shape.rows {
    every goal: Int {
      if is_within(sketch.seed, sketch.shape, net, key, row, error) {
        if sketch.grid().figure_reaches(row, key, goal) {
          goes_as_far(count_of(key, net) - error, goal)
            or goes_as_far(count_of(key, net) + error, goal)
        } else {
          not (goes_as_far(count_of(key, net) - error, goal)
            and goes_as_far(count_of(key, net) + error, goal))
        }
      }
    }
  } by {
    figure_is_near_change(sketch, net, key, row, goal)
    noise_splits(sketch.seed, sketch.shape, net, key, row, 0, 0)
  }

  // The estimate goes at least as far from zero as the true change less the error.
  further = if count_of(key, net) > 0 { max(estimate, 0) + 1 } else { min(estimate, 0) - 1 }
  prove not sketch.grid().most_figures_reach(key, further)
  counts_overlap(
    range_list(0, sketch.shape.rows),
    row => is_within(sketch.seed, sketch.shape, net, key, row, error),
    row => not sketch.grid().figure_reaches(row, key, further),
  )

  // It goes no further than the true change plus the error.
  if estimate != 0 {
    prove sketch.grid().most_figures_reach(key, estimate)
    counts_overlap(
      range_list(0, sketch.shape.rows),
      row => is_within(sketch.seed, sketch.shape, net, key, row, error),
      row => sketch.grid().figure_reaches(row, key, estimate),
    )
  }
}

// In a row where a key has at most one moving neighbor, its figure is its true change.
proof fn figure_is_true<B: Counters>(
  it: B,
  periods: Periods,
  seed: u64,
  shape: Shape,
  key: List<u8>,
  row: Size,
  goal: Int,
) {
  spec column = home(seed, shape, key, row)

  require key.size == shape.key_size, it.key_size() == key.size
  require every part: Part {
    it.counter(part) == periods.counter(seed, shape, Cell { row, column, part })
  }

  spec is_true =
    it.figure_reaches(key, goal) == goes_as_far(periods.change_of(key), goal * it.denominator())
  claim if periods.is_nearly_alone(seed, shape, key, row) { is_true }

  prove every other: List<u8> {
    if periods.is_only_neighbor(seed, shape, key, other, row) { is_true }
  } by {
    is_neighbor = other != key and home(seed, shape, other, row) == column
    theirs = if is_neighbor { periods.change_of(other) } else { 0 }
    prove every part: Part {
      it.counter(part)
        == (if feeds(key, part) { periods.change_of(key) } else { 0 })
          + if feeds(other, part) { theirs } else { 0 }
    } by {
      two_keys_fill_counter(periods, seed, shape, Cell { row, column, part }, key, other)
    }

    bucket.one_neighbor_is_parted(it, key, periods.change_of(key), other, theirs, goal)
  }
}

proof fn rounding_keeps_reach(top: Int, bottom: Int, goal: Int) {
  require bottom > 0, goal != 0
  claim goes_as_far(top / bottom, goal) == goes_as_far(top, goal * bottom)
}

// If no third key in a counter changed, it holds just the two keys' changes.
proof fn two_keys_fill_counter(
  periods: Periods,
  seed: u64,
  shape: Shape,
  cell: Cell,
  key: [u8],
  other: [u8],
) {
  require every third: List<u8> {
    if third != key and third != other and is_counted_in(seed, shape, third, cell) {
      periods.change_of(third) == 0
    }
  }

  claim periods.counter(seed, shape, cell)
    == (if is_counted_in(seed, shape, key, cell) { periods.change_of(key) } else { 0 })
      + if other != key and is_counted_in(seed, shape, other, cell) {
        periods.change_of(other)
      } else {
        0
      }

  removing_a_change(periods, seed, shape, cell, key)
  removing_a_change(periods.without(key), seed, shape, cell, other)
  steady_keys_cancel(periods.without(key).without(other), seed, shape, cell)
}

proof fn steady_keys_cancel(periods: Periods, seed: u64, shape: Shape, cell: Cell) {
  require every key: List<u8> {
    if is_counted_in(seed, shape, key, cell) { periods.change_of(key) == 0 }
  }

  claim periods.counter(seed, shape, cell) == 0
  decreases periods.period.size + periods.baseline.size

  if periods.period.size + periods.baseline.size > 0 {
    key = if periods.period.size > 0 { periods.period[0].key } else { periods.baseline[0].key }
    removing_a_change(periods, seed, shape, cell, key)
    steady_keys_cancel(periods.without(key), seed, shape, cell)
  }
}

spec fn Periods.without(self, key: [u8]) -> Periods {
  Periods { ..self, period: without(key, @period), baseline: without(key, @baseline) }
}

proof fn removing_a_change(periods: Periods, seed: u64, shape: Shape, cell: Cell, key: [u8]) {
  claim every other: List<u8> {
    periods.without(key).change_of(other) == if other == key { 0 } else { periods.change_of(other) }
  }

  claim periods.counter(seed, shape, cell)
    == periods.without(key).counter(seed, shape, cell)
      + if is_counted_in(seed, shape, key, cell) { periods.change_of(key) } else { 0 }

  removing_a_key(seed, shape, cell, key, periods.period)
  removing_a_key(seed, shape, cell, key, periods.baseline)
}

// A key's own change lands on its side of a bit, and the noise is split between the two sides.
proof fn noise_splits(
  seed: u64,
  shape: Shape,
  net: [Entry],
  key: List<u8>,
  row: Size,
  at: Size,
  bit: Bit,
) {
  require row < shape.rows, at < key.size

  spec column = home(seed, shape, key, row)
  spec ones = total_in(seed, shape, Cell { row, column, part: :ones(at, bit) }, net)
  spec zeros = total_in(seed, shape, Cell { row, column, part: :total }, net) - ones
  claim if is_set(key[at], bit) {
    (ones - count_of(key, net)).abs() + zeros.abs() <= noise(seed, shape, net, key, row)
  } else {
    (zeros - count_of(key, net)).abs() + ones.abs() <= noise(seed, shape, net, key, row)
  }

  if net.size > 0 {
    noise_splits(seed, shape, net[..net.size - 1], key, row, at, bit)
  }
}

// A counter depends on each key's count, and not on how that was split up or ordered. The induction
// removes one key at a time from all three lists.
proof fn totals_follow_counts(
  seed: u64,
  shape: Shape,
  cell: Cell,
  later: [Entry],
  earlier: [Entry],
  net: [Entry],
) {
  require is_net(net, later, earlier)
  claim total_in(seed, shape, cell, net)
    == total_in(seed, shape, cell, later) - total_in(seed, shape, cell, earlier)
  decreases later.size + earlier.size + net.size

  if later.size + earlier.size + net.size > 0 {
    key = if later.size > 0 {
      later[0].key
    } else if earlier.size > 0 {
      earlier[0].key
    } else {
      net[0].key
    }

    removing_a_key(seed, shape, cell, key, later)
    removing_a_key(seed, shape, cell, key, earlier)
    removing_a_key(seed, shape, cell, key, net)
    totals_follow_counts(
      seed,
      shape,
      cell,
      without(key, later),
      without(key, earlier),
      without(key, net),
    )
  }
}

// Counters are in the same proportion as the keys' counts, by the same induction.
proof fn totals_keep_proportion(
  seed: u64,
  shape: Shape,
  cell: Cell,
  period: [Entry],
  baseline: [Entry],
  growth: Growth,
) {
  require is_in_proportion(period, baseline, growth)
  claim total_in(seed, shape, cell, period) * growth.denominator
    == total_in(seed, shape, cell, baseline) * growth.numerator
  decreases period.size + baseline.size

  if period.size + baseline.size > 0 {
    key = if period.size > 0 { period[0].key } else { baseline[0].key }
    removing_a_key(seed, shape, cell, key, period)
    removing_a_key(seed, shape, cell, key, baseline)
    totals_keep_proportion(seed, shape, cell, without(key, period), without(key, baseline), growth)
  }
}

spec fn without(key: [u8], entries: [Entry]) -> [Entry] {
  entries.filter(entry => entry.key != key)
}

proof fn removing_a_key(seed: u64, shape: Shape, cell: Cell, key: [u8], entries: [Entry]) {
  claim without(key, entries).size <= entries.size
  claim if entries.size > 0 and entries[0].key == key { without(key, entries).size < entries.size }
  claim every other: List<u8> {
    count_of(other, without(key, entries))
      == if other == key { 0 } else { count_of(other, entries) }
  }

  claim total_in(seed, shape, cell, entries)
    == total_in(seed, shape, cell, without(key, entries))
      + if is_counted_in(seed, shape, key, cell) { count_of(key, entries) } else { 0 }
}
