// Finds the keys whose counts changed most between two periods.

pub module

must only panic explicitly

import bytes { Bytes }
import ./bucket { Bucket, Counters, Part, Sign, feeds, fits, goes_as_far }
import ./fraction_bucket { FractionBucket, can_compare, change_numerator }
import ./growth { Ratio, is_median, is_mostly_positive, median_growth }
import ./hashing { column_of, hash_key }
import ./list_lemmas { count_grows, counts_agree, one_is_counted }
import ./median { median }

// This file has all the public types and calls. Each part has the private code of one subject, the
// definitions that its claims use, and its lemmas.
part movers/adding, movers/batches, movers/combining, movers/comparing, movers/counters
part movers/estimates, movers/reports

pub type Count = bucket.Count

// No amount or counter can be further from zero than this, which is 2^62 - 1.
pub const max_count = bucket.max_count

// An estimated change can be up to twice `max_count` from zero.
pub type Estimate = bucket.Estimate

pub type Threshold = Int where it >= 1
pub type Dimension = Size where it >= 1

// A report's time can grow with the square of the rows, and saved bytes choose their own shape.
pub const max_rows = 64

// The rows that a sketch can have. Check a number from outside with `RowCount.of`.
pub type RowCount = Dimension where it <= max_rows

// An exact fraction, made from two whole numbers from 1 to `max_count`.
pub type Growth = growth.Growth
pub type GrowthTerm = growth.Term

// Every key is `key_size` bytes long, and goes to one of the `columns` buckets in each row.
pub data Shape { key_size: Dimension, rows: Dimension = 5, columns: Dimension = 1024 }

// The limit on rows is here and not in Shape, since narrowing a saved field would make callers who
// save sketches give up all their old data (`stet doc SCHEMAS`).
pub type Sketch { pub readonly seed: u64, pub readonly shape: Shape, rows: List<List<Bucket>> }
  claim @shape.rows <= max_rows
  claim @rows.size == @shape.rows
  claim every buckets in @rows { buckets.size == @shape.columns }
  claim every buckets in @rows {
    every it in buckets { it.ones.size == @shape.key_size }
  }

// A period can outlast a process, or be counted on several machines. The bytes include the seed.
pub Sketch is Bytes

// Two sketches are equal exactly when their seeds, shapes and counters all are.
pub Sketch is Equal

// The changes between a period and a baseline that's scaled by a growth, as exact fractions.
pub type Comparison { seed: u64, shape: Shape, rows: List<List<FractionBucket>> }
  claim @rows.size == @shape.rows
  claim every buckets in @rows { buckets.size == @shape.columns }
  claim every buckets in @rows {
    every it in buckets { it.key_size() == @shape.key_size }
  }

// One item of a batch. The amount may be negative.
pub data Entry { key: List<u8>, amount: Int }

// The change is an estimate. It's positive for a riser, and negative for a faller.
pub data Mover { key: List<u8>, change: Estimate }

// Each list begins with its largest change. Crowded buckets, which are counted over all the rows,
// may hide movers that aren't listed.
pub data Report { risers: List<Mover>, fallers: List<Mover>, crowded_buckets: Int }

pub data WrongKeySize { expected: Int, found: Int }

WrongKeySize is Shown {
  fn text(self) -> Text {
    "the key has {@found} bytes, but this sketch's keys have {@expected}"
  }
}

pub data Overflow {}

Overflow is Shown {
  fn text(self) -> Text { "a count would be further from zero than {max_count}" }
}

// The first entry of a batch that a single add would refuse. Positions count from 0.
pub data RefusedEntry { position: Size, reason: Refusal }

// What that single add would fail with.
pub type Refusal = wrong_key_size(WrongKeySize) | overflow(Overflow)

RefusedEntry is Shown {
  fn text(self) -> Text {
    reason = match @reason {
      :wrong_key_size(failure) => failure.text()
      :overflow(failure) => failure.text()
    }

    "the batch was refused at position {@position}: {reason}"
  }
}

// Two sketches put the same key in different buckets, so their counters can't be compared.
pub type Mismatch = different_seeds | different_shapes

// This leaves out the seeds, since they may be secret.
Mismatch is Shown {
  fn text(self) -> Text {
    match self {
      :different_seeds => "sketches with different seeds can't be combined"
      :different_shapes => "sketches with different shapes can't be combined"
    }
  }
}

// No bucket's total is above zero in the baseline, or the median growth isn't above zero.
pub data NoMeasurableGrowth {}

NoMeasurableGrowth is Shown {
  fn text(self) -> Text { "no growth can be measured" }
}

// Returns an empty sketch. Sketches that will be combined need the same seed and shape.
pub fn Sketch.new(seed: u64, shape: Shape) -> Sketch {
  require shape.rows <= max_rows
  claim result.seed == seed and result.shape == shape
  claim every cell: Cell { result.counter(cell) == 0 }

  row = List.filled(shape.columns, Bucket.new(shape.key_size))
  Sketch { seed, shape, rows: List.filled(shape.rows, row) }
}

// Adds to a key's count. The amount may be negative. A call that fails changes nothing.
pub fn Sketch.add(edit self, key: [u8], amount: Int = 1) fails WrongKeySize | Overflow {
  claim @seed == old @seed and @shape == old @shape
  claim if key.size != @shape.key_size {
    fails WrongKeySize { expected, found } and expected == @shape.key_size and found == key.size
  } else if (old self).can_hold(key, amount) {
    succeeds
  } else {
    fails Overflow
  }

  claim if fails { identical(self, old self) }
  claim if succeeds {
    every cell: Cell {
      @counter(cell)
        == (old self).counter(cell)
          + if is_counted_in(@seed, @shape, key, cell) { amount } else { 0 }
    }
  }

  check_size(key, @shape)
  count = Count.of(amount) else fail Overflow {}
  hash = hash_key(@seed, key)

  // A wide sketch doesn't fit in the cache, so wait for all the rows' memory at once.
  for row, buckets in @rows { buckets[column_of(hash, row, @shape.columns)].prefetch() }
  for row, buckets in @rows {
    if not buckets[column_of(hash, row, @shape.columns)].has_room(key, count) { fail Overflow {} }
  }

  for row in 0..@rows.size {
    invariant every cell: Cell {
      @counter(cell)
        == (old self).counter(cell)
          + if cell.row < row and is_counted_in(@seed, @shape, key, cell) { amount } else { 0 }
    }

    @rows[row][column_of(hash, row, @shape.columns)].add(key, count)
  }
}

// Adds the entries in order, as single adds would. A call that fails changes nothing.
pub fn Sketch.add_batch(edit self, entries: [Entry]) fails RefusedEntry {
  claim @seed == old @seed and @shape == old @shape
  claim succeeds == (old self).admits_first(entries, entries.size)
  claim if succeeds { @is_after(old self, entries) }
  claim if fails { self == old self }
  claim if fails refused { (old self).is_first_refusal(entries, refused) }

  for position, entry in entries {
    invariant @is_after(old self, entries[..position])
    invariant (old self).admits_first(entries, position)

    proof room_is_in_counters(self, entry.key, entry.amount)
    @add(entry.key, entry.amount) catch failure {
      // Working on a copy would cost a small batch as much as the whole sketch is wide.
      @take_back(entries[..position], proof_only(old self))
      reason: Refusal = match failure {
        WrongKeySize(it) => :wrong_key_size(it)
        Overflow(it) => :overflow(it)
      }

      fail RefusedEntry { position, reason }
    }
  }
}

// Returns the sketch of each key's net change since an earlier period.
pub fn Sketch.minus(self, earlier: Sketch) -> Sketch fails Mismatch | Overflow {
  claim (fails Mismatch.different_seeds) == (@seed != earlier.seed)
  claim (fails Mismatch.different_shapes) == (@seed == earlier.seed and @shape != earlier.shape)
  claim succeeds == (@seed == earlier.seed and @can_combine(earlier, :minus))
  claim if succeeds { result.seed == @seed and result.shape == @shape }
  claim if succeeds {
    every cell: Cell {
      result.counter(cell) == @counter(cell) - earlier.counter(cell)
    }
  }

  @combined(earlier, :minus)
}

// Returns the sketch of both streams together, such as two servers' shares of one period.
pub fn Sketch.plus(self, other: Sketch) -> Sketch fails Mismatch | Overflow {
  claim (fails Mismatch.different_seeds) == (@seed != other.seed)
  claim (fails Mismatch.different_shapes) == (@seed == other.seed and @shape != other.shape)
  claim succeeds == (@seed == other.seed and @can_combine(other, :plus))
  claim if succeeds { result.seed == @seed and result.shape == @shape }
  claim if succeeds {
    every cell: Cell { result.counter(cell) == @counter(cell) + other.counter(cell) }
  }

  @combined(other, :plus)
}

// Compares periods of different volume. A key's change is its count here, less the growth times its
// count in the baseline.
pub fn Sketch.compare(self, baseline: Sketch, growth: Growth) -> Comparison
    fails Mismatch | Overflow {
  claim if @seed != baseline.seed {
    fails Mismatch.different_seeds
  } else if @shape != baseline.shape {
    fails Mismatch.different_shapes
  } else if @can_compare_with(baseline, growth) {
    succeeds
  } else {
    fails Overflow
  }

  claim if succeeds { result.grid().holds_changes(self, baseline, growth) }

  @check_match(baseline)
  rows = List.filled_by(@shape.rows, row => List.filled_by(@shape.columns, column => {
    FractionBucket.between(@rows[row][column], baseline.rows[row][column], growth)
      else fail Overflow {}
  }))

  Comparison { seed: @seed, shape: @shape, rows }
}

// Measures the growth since a baseline, as the median of the buckets' own. One flooding key would
// distort the ratio of the whole volumes, but it moves only one bucket in each row.
pub fn Sketch.measure_growth(self, baseline: Sketch) -> Growth fails Mismatch | NoMeasurableGrowth {
  claim if @seed != baseline.seed {
    fails Mismatch.different_seeds
  } else if @shape != baseline.shape {
    fails Mismatch.different_shapes
  } else if is_mostly_positive(@ratios_to(baseline)) {
    succeeds
  } else {
    fails NoMeasurableGrowth
  }

  claim if succeeds {
    is_median(@ratios_to(baseline), result.numerator, result.denominator)
  }

  @check_match(baseline)
  var ratios = List<Ratio>()
  for row in 0..@shape.rows {
    invariant ratios == range_list(0, row).flat_map(r => @ratios_in(baseline, r, @shape.columns))

    spec earlier = ratios
    for column in 0..@shape.columns {
      invariant ratios == earlier + @ratios_in(baseline, row, column)

      denominator = GrowthTerm.of(baseline.rows[row][column].total) else continue
      ratios.push(Ratio { numerator: @rows[row][column].total, denominator })
    }
  }

  median_growth(ratios) else fail NoMeasurableGrowth {}
}

// Estimates any key's change, whether or not it would be reported. It's exact if, in most rows, at
// most one other key in its bucket changed. Two or more can blur it.
pub fn Sketch.estimate(self, key: [u8]) -> Int fails WrongKeySize {
  claim fails == (key.size != @shape.key_size)
  claim if succeeds { @grid().is_estimate(key, result) }

  check_size(key, @shape)
  @grid().median_figure(key)
}

// Finds the keys whose counts seem to have changed by at least the threshold.
pub fn Sketch.report(self, threshold: Threshold) -> Report {
  claim @grid().is_report(result, threshold)

  @grid().report(threshold)
}

// Estimates any key's change, rounded toward zero.
pub fn Comparison.estimate(self, key: [u8]) -> Int fails WrongKeySize {
  claim fails == (key.size != @shape.key_size)
  claim if succeeds { @grid().is_estimate(key, result) }

  check_size(key, @shape)
  @grid().median_figure(key)
}

// Finds the keys that seem to have moved against the trend by at least the threshold, in the
// period's units. Only the changes that it shows are rounded, toward zero.
pub fn Comparison.report(self, threshold: Threshold) -> Report {
  claim @grid().is_report(result, threshold)

  @grid().report(threshold)
}

fn check_size(key: [u8], shape: Shape) fails WrongKeySize {
  if key.size != shape.key_size {
    fail WrongKeySize { expected: shape.key_size, found: key.size }
  }
}

fn Sketch.check_match(self, other: Sketch) fails Mismatch {
  if other.seed != @seed { fail Mismatch.different_seeds }
  if other.shape != @shape { fail Mismatch.different_shapes }
}
