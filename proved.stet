// Laws about whole periods. This file is only here for its proofs, and users can't import it.
// Each `pub` function is a law, and comes just after the definitions that it brings in. The lemmas
// are in the parts.

import bytes
import ./movers {
  Cell, Comparison, Entry, Estimate, Growth, Overflow, RefusedEntry, Threshold, WrongKeySize,
  Report, Shape, Sketch, home, is_counted_in, lists, total_in,
}
import ./growth { Ratio }
import ./bucket { Bit, Counters, Part, feeds, fits, goes_as_far, is_set }
import ./list_lemmas { count_grows, sum_distributes }

part proved/counting, proved/estimates, proved/noise

// The traffic of two periods, the sketches to count it in, and the growth to compare them at.
pub data Periods {
  seed: u64,
  shape: Shape,
  period: List<Entry>,
  baseline: List<Entry>,
  growth: Growth,
}

// The laws about subtracting require this, so that a key's change is the difference of its counts.
spec fn Periods.has_growth_of_one(self) -> Bool {
  @growth.numerator == 1 and @growth.denominator == 1
}

// Adds up the amounts of one key.
spec fn count_of(key: [u8], entries: [Entry]) -> Int {
  entries.sum(entry => if entry.key == key { entry.amount } else { 0 })
}

// A key's true change, times the growth's denominator.
spec fn Periods.change_of(self, key: [u8]) -> Int {
  count_of(key, @period) * @growth.denominator - count_of(key, @baseline) * @growth.numerator
}

// Traffic that must never be refused, whatever the seed and the shape.
spec fn is_ordinary(shape: Shape, entries: [Entry]) -> Bool {
  fits(volume(entries)) and every entry in entries { entry.key.size == shape.key_size }
}

spec fn Periods.are_ordinary(self) -> Bool { is_ordinary(@shape, @period + @baseline) }

// Adds up all the amounts, ignoring their signs.
spec fn volume(entries: [Entry]) -> Int { entries.sum(entry => entry.amount.abs()) }

// Subtracting two periods gives the sketch of any list of their net changes.
pub fn difference_is_net(periods: Periods, net: [Entry]) -> Bool {
  proved require periods.has_growth_of_one()
  proved require every key: List<u8> { count_of(key, net) == periods.change_of(key) }
  claim if periods.are_ordinary() and is_ordinary(periods.shape, net) { succeeds }
  claim if succeeds { result }

  difference = periods.subtract()
  expected = sketch_of(periods.seed, periods.shape, net)
  prove every cell: Cell { difference.counter(cell) == expected.counter(cell) } by {
    net_changes_fill_counter(periods, cell, net)
  }

  proof movers.counters_decide(difference, expected)
  difference == expected
}

spec fn Periods.are_steady(self) -> Bool {
  every key: List<u8> { @change_of(key) == 0 }
}

spec fn is_empty(report: Report) -> Bool {
  report.risers.is_empty() and report.fallers.is_empty() and report.crowded_buckets == 0
}

// Two periods in which every key has the same count report nothing.
pub fn subtract_identical(periods: Periods, threshold: Threshold) -> Report {
  proved require periods.has_growth_of_one(), periods.are_steady()
  claim if periods.are_ordinary() { succeeds }
  claim if succeeds { is_empty(result) }

  difference = periods.subtract()
  proof steady_periods_cancel(periods)
  proof movers.zeros_are_quiet(difference, threshold)
  difference.report(threshold)
}

// Keys that all grew alike report nothing, and aren't refused however large the growth's terms are.
pub fn compare_proportional(periods: Periods, threshold: Threshold) -> Report {
  proved require periods.are_steady()
  claim if is_ordinary(periods.shape, periods.period)
      and is_ordinary(periods.shape, periods.baseline) {
    succeeds
  }

  claim if succeeds { is_empty(result) }

  (period, baseline) = periods.sketches()
  proof steady_periods_cancel(periods)
  proof movers.proportional_counters_compare(period, baseline, periods.growth)
  comparison = period.compare(baseline, periods.growth)
  proof movers.no_changes_are_quiet(comparison.grid(), period, baseline, periods.growth, threshold)
  comparison.report(threshold)
}

// The column that a key hashes to.
spec fn Periods.home(self, key: [u8], row: Size) -> Int { home(@seed, @shape, key, row) }

// Whether two different keys share a bucket in a row.
spec fn Periods.are_neighbors(self, key: [u8], other: [u8], row: Size) -> Bool {
  other != key and @home(other, row) == @home(key, row)
}

// How far the other keys in a key's bucket moved, in all.
spec fn Periods.noise(self, key: [u8], row: Size) -> Int {
  @noise_from(keys_in(@period + @baseline), key, row)
}

spec fn Periods.noise_from(self, others: [List<u8>], key: [u8], row: Size) -> Int {
  others.sum(other => if @are_neighbors(key, other, row) { @change_of(other).abs() } else { 0 })
}

// Lists each key that occurs, once.
spec fn keys_in(entries: [Entry]) -> [List<u8>] {
  claim result.all_distinct(key => key)
  claim every entry in entries { result.has(entry.key) }

  last = entries.last() else return []
  earlier = keys_in(entries[..entries.size - 1])
  if earlier.has(last.key) { earlier } else { earlier + [last.key] }
}

// Whether a key's change beats all its neighbors' together by the threshold.
spec fn Periods.is_clear(self, key: [u8], row: Int, threshold: Int) -> Bool {
  0 <= row < @shape.rows and @change_of(key).abs() >= @noise(key, row) + threshold
}

spec fn Periods.is_mostly_clear(self, key: [u8], threshold: Int) -> Bool {
  2 * range_list(0, @shape.rows).count(row => @is_clear(key, row, threshold)) > @shape.rows
}

// A change isn't missed if, in most rows, it beats all its neighbors together by the threshold.
pub fn find_clear_change(periods: Periods, key: List<u8>, threshold: Threshold) -> Report {
  proved require periods.has_growth_of_one(), key.size == periods.shape.key_size
  proved require periods.is_mostly_clear(key, threshold)
  claim if periods.are_ordinary() { succeeds }
  claim if succeeds {
    lists(if periods.change_of(key) > 0 { result.risers } else { result.fallers }, key)
  }

  difference = periods.subtract()
  proof clear_change_is_supported(periods, difference, key, threshold)
  difference.report(threshold)
}

// The true change in a counter, times the growth's denominator.
spec fn Periods.counter(self, cell: Cell) -> Int {
  total_in(@seed, @shape, cell, @period) * @growth.denominator
    - total_in(@seed, @shape, cell, @baseline) * @growth.numerator
}

// Whether a key outweighs its neighbors, in a bucket whose total or a side of a bit moved by the
// threshold.
spec fn Periods.stands_out(self, key: [u8], row: Int, threshold: Int) -> Bool {
  if not (0 <= row < @shape.rows) { return false }
  column = @home(key, row)
  total = @counter(Cell { row, column, part: :total })
  @change_of(key).abs() > @noise(key, row)
    and (total.abs() >= threshold or any at in 0..@shape.key_size {
      any bit in 0..8 {
        ones = @counter(Cell { row, column, part: :ones(at, bit) })
        ones.abs() >= threshold or (total - ones).abs() >= threshold
      }
    })
}

spec fn Periods.mostly_stands_out(self, key: [u8], threshold: Int) -> Bool {
  2 * range_list(0, @shape.rows).count(row => @stands_out(key, row, threshold)) > @shape.rows
}

// A key isn't dropped in silence if, in most rows, it outweighs its neighbors in a bucket that
// moved by the threshold. Either it's listed, or the report admits to a crowd.
pub fn find_or_flag_change(periods: Periods, key: List<u8>, threshold: Threshold) -> Report {
  proved require periods.has_growth_of_one(), key.size == periods.shape.key_size
  proved require periods.mostly_stands_out(key, threshold)
  claim if periods.are_ordinary() { succeeds }
  claim if succeeds {
    lists(if periods.change_of(key) > 0 { result.risers } else { result.fallers }, key)
      or result.crowded_buckets > 0
  }

  difference = periods.subtract()
  report = difference.report(threshold)
  proof leader_is_supported_or_flagged(periods, difference, report, key, threshold)
  report
}

// The same periods, as if one key had never occurred.
spec fn Periods.without(self, key: [u8]) -> Periods {
  Periods { ..self, period: without(key, @period), baseline: without(key, @baseline) }
}

spec fn without(key: [u8], entries: [Entry]) -> [Entry] {
  entries.filter(entry => entry.key != key)
}

// Two keys that share a bucket crowd it, if each beats the rest of the bucket by the threshold.
pub fn flag_shared_bucket(
  periods: Periods,
  first: List<u8>,
  second: List<u8>,
  row: Size,
  threshold: Threshold,
) -> Report {
  proved require periods.has_growth_of_one()
  proved require first.size == periods.shape.key_size, second.size == first.size
  proved require row < periods.shape.rows, periods.are_neighbors(first, second, row)
  proved require min(periods.change_of(first).abs(), periods.change_of(second).abs())
    >= periods.without(second).noise(first, row) + threshold
  claim if periods.are_ordinary() { succeeds }
  claim if succeeds { result.crowded_buckets > 0 }

  difference = periods.subtract()
  proof two_movers_divide(periods, difference, first, second, row, threshold)
  proof movers.crowd_is_counted(difference, row, periods.home(first, row), threshold)
  difference.report(threshold)
}

spec fn Periods.is_within(self, key: [u8], row: Int, error: Int) -> Bool {
  0 <= row < @shape.rows and @noise(key, row) <= error
}

spec fn Periods.is_mostly_within(self, key: [u8], error: Int) -> Bool {
  2 * range_list(0, @shape.rows).count(row => @is_within(key, row, error)) > @shape.rows
}

// An estimate is off by no more than the key's neighbors moved, in any majority of the rows.
pub fn estimate_change(periods: Periods, key: List<u8>) -> Int {
  proved require periods.has_growth_of_one()
  claim if periods.are_ordinary() and key.size == periods.shape.key_size { succeeds }
  claim if succeeds {
    every error: Int {
      if periods.is_mostly_within(key, error) { (result - periods.change_of(key)).abs() <= error }
    }
  }

  difference = periods.subtract()
  estimate = difference.estimate(key)
  prove every error: Int {
    if periods.is_mostly_within(key, error) { (estimate - periods.change_of(key)).abs() <= error }
  } by {
    estimate_is_close(periods, difference, key, estimate, error)
  }

  estimate
}

// A key isn't blamed for a change unless its own, with what its neighbors could add in any majority
// of the rows, reaches the threshold in that direction.
pub fn spare_steady_key(
  periods: Periods,
  key: List<u8>,
  error: Int,
  threshold: Threshold,
) -> Report {
  spec change = periods.change_of(key)

  proved require periods.has_growth_of_one(), key.size == periods.shape.key_size
  proved require periods.is_mostly_within(key, error)
  claim if periods.are_ordinary() { succeeds }
  claim if succeeds and lists(result.risers, key) { change + error >= threshold }
  claim if succeeds and lists(result.fallers, key) { change - error <= -threshold }

  difference = periods.subtract()
  prove every estimate: Estimate {
    if difference.grid().is_estimate(key, estimate) { (estimate - change).abs() <= error }
  } by {
    estimate_is_close(periods, difference, key, estimate, error)
  }

  difference.report(threshold)
}

// Whether, in a key's bucket, nothing changed but for that key and `other`, which may be the same.
spec fn Periods.is_only_neighbor(self, key: [u8], other: [u8], row: Int) -> Bool {
  0 <= row < @shape.rows and other.size == key.size and every third: List<u8> {
    if third != other and @are_neighbors(key, third, row) { @change_of(third) == 0 }
  }
}

// Whether a key shares its bucket with at most one other key that changed.
spec fn Periods.is_nearly_alone(self, key: [u8], row: Int) -> Bool {
  opaque

  any other: List<u8> { @is_only_neighbor(key, other, row) }
}

spec fn Periods.is_mostly_nearly_alone(self, key: [u8]) -> Bool {
  2 * range_list(0, @shape.rows).count(row => @is_nearly_alone(key, row)) > @shape.rows
}

// Whether a report gives this change for the key, if it lists it at all.
spec fn only_shows(report: Report, key: [u8], change: Int) -> Bool {
  every mover in report.risers + report.fallers {
    if mover.key == key { mover.change == change }
  }
}

// A key is shown with its true change if, in most rows, at most one of its neighbors changed.
pub fn show_true_change(periods: Periods, key: List<u8>, threshold: Threshold) -> (Int, Report) {
  spec change = periods.change_of(key)

  proved require periods.has_growth_of_one(), key.size == periods.shape.key_size
  proved require periods.is_mostly_nearly_alone(key)
  claim if periods.are_ordinary() { succeeds }
  claim if succeeds { result.0 == change and only_shows(result.1, key, change) }

  difference = periods.subtract()
  proof most_figures_are_true(periods, difference, key)
  proof movers.majority_decides(difference.grid(), key, change)
  (difference.estimate(key), difference.report(threshold))
}

// The same holds in a comparison, where the true change is rounded toward zero.
pub fn show_true_compared_change(
  periods: Periods,
  key: List<u8>,
  threshold: Threshold,
) -> (Int, Report) {
  spec change = periods.change_of(key) / periods.growth.denominator

  proved require key.size == periods.shape.key_size, periods.is_mostly_nearly_alone(key)
  claim if succeeds { result.0 == change and only_shows(result.1, key, change) }

  (period, baseline) = periods.sketches()
  comparison = period.compare(baseline, periods.growth)
  proof most_compared_figures_are_true(periods, period, baseline, comparison, key)
  proof movers.majority_decides(comparison.grid(), key, change)
  (comparison.estimate(key), comparison.report(threshold))
}

// A growth that more than half of the measured buckets share is the one that's measured. This law
// is about buckets and not keys, so it takes any two sketches.
pub fn measure_common_growth(period: Sketch, baseline: Sketch, top: Int, bottom: Int) -> Growth {
  spec ratios = period.ratios_to(baseline)

  proved require period.seed == baseline.seed, period.shape == baseline.shape, top > 0, bottom > 0
  proved require 2 * ratios.count(it => it.excess(top, bottom) == 0) > ratios.size
  claim succeeds and result.numerator * bottom == top * result.denominator

  proof growth.majority_is_median(ratios, top, bottom)
  period.measure_growth(baseline)
}

// The loop that callers wrote before there were batches. It stops at the first refusal.
fn add_singly(edit sketch: Sketch, entries: [Entry]) -> RefusedEntry? {
  claim (result is none) == (old sketch).admits_first(entries, entries.size)
  claim if result is none { sketch.is_after(old sketch, entries) }
  claim if result is some(refused) { (old sketch).is_first_refusal(entries, refused) }

  for position, entry in entries {
    invariant sketch.is_after(old sketch, entries[..position])
    invariant (old sketch).admits_first(entries, position)

    proof movers.room_is_in_counters(sketch, entry.key, entry.amount)
    sketch.add(entry.key, entry.amount) catch failure {
      return match failure {
        WrongKeySize(it) => RefusedEntry { position, reason: :wrong_key_size(it) }
        Overflow(it) => RefusedEntry { position, reason: :overflow(it) }
      }
    }
  }

  none
}

// However entries are split into batches, they give the sketch that single adds do. A batch is
// refused exactly where a single add first is, for the same reason, and then leaves no trace.
pub fn batches_match_single_adds(start: Sketch, batches: [List<Entry>]) -> Bool {
  claim result

  var batched = copy start, single = copy start
  for batch in batches {
    // They agree after every batch, so it can't matter where the splits are.
    invariant batched == single

    before = copy batched
    refusal = add_singly(edit single, batch)
    batched.add_batch(batch) catch refused { return refusal == refused and batched == before }
    if refusal is not none { return false }
    proof movers.counters_decide(batched, single)
  }

  batched == single
}

// However a sketch was come by, it has too few rows to stall a report.
pub proof fn rows_are_few(sketch: Sketch) { claim 1 <= sketch.shape.rows <= 64 }

// Sketches are equal exactly when their seeds, shapes and counters all are.
pub fn are_equal(a: Sketch, b: Sketch) -> Bool {
  spec is_alike = a.seed == b.seed
    and a.shape == b.shape
    and every cell: Cell { a.counter(cell) == b.counter(cell) }

  claim result == is_alike

  proof if is_alike { movers.counters_decide(a, b) }
  a == b
}

// Saving a sketch loses nothing.
pub proof fn saved_sketch_reads_back(sketch: Sketch) {
  claim bytes.try_decode<Sketch>(bytes.encode(sketch)) == sketch
}
