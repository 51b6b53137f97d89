// Runs the real calls on lists of entries, and ties their counters to each key's count.

part of proved

fn sketch_of(seed: u64, shape: Shape, entries: [Entry]) -> Sketch {
  claim if is_ordinary(shape, entries) { succeeds }
  claim if succeeds { result.seed == seed and result.shape == shape }
  claim if succeeds { is_sketch_of(result, entries) }
  claim if succeeds {
    every cell: Cell { result.counter(cell).abs() <= volume(entries) }
  }

  var sketch = Sketch.new(seed, shape)
  for at, entry in entries {
    invariant sketch.seed == seed and sketch.shape == shape

    proof movers.small_counters_hold(sketch, volume(entries[..at]), entry.key, entry.amount)
    sketch.add(entry.key, entry.amount)
  }

  sketch
}

// Returns the sketches of the period and the baseline.
fn Periods.sketches(self) -> (Sketch, Sketch) {
  claim if is_ordinary(@shape, @period) and is_ordinary(@shape, @baseline) { succeeds }
  claim if succeeds { @are_counted_in(result.0, result.1) }

  (sketch_of(@seed, @shape, @period), sketch_of(@seed, @shape, @baseline))
}

fn Periods.subtract(self) -> Sketch {
  proved require @has_growth_of_one()
  claim if @are_ordinary() { succeeds }
  claim if succeeds { @has_difference(result) }

  (period, baseline) = @sketches()
  proof movers.small_counters_combine(period, volume(@period), baseline, volume(@baseline))
  period.minus(baseline)
}

// Whether a sketch's counters hold these entries, and nothing else.
spec fn is_sketch_of(sketch: Sketch, entries: [Entry]) -> Bool {
  every cell: Cell {
    sketch.counter(cell) == total_in(sketch.seed, sketch.shape, cell, entries)
  }
}

spec fn Periods.are_counted_in(self, period: Sketch, baseline: Sketch) -> Bool {
  period.seed == @seed
    and period.shape == @shape
    and is_sketch_of(period, @period)
    and baseline.seed == @seed
    and baseline.shape == @shape
    and is_sketch_of(baseline, @baseline)
}

// How much of a counter's true change comes from one key.
spec fn Periods.share_of(self, key: [u8], cell: Cell) -> Int {
  if is_counted_in(@seed, @shape, key, cell) { @change_of(key) } else { 0 }
}

// Whether a sketch's counters hold the true changes.
spec fn Periods.has_difference(self, sketch: Sketch) -> Bool {
  sketch.seed == @seed
    and sketch.shape == @shape
    and every cell: Cell { sketch.counter(cell) == @counter(cell) }
}

// A counter depends on each key's count, and not on how that was split up or ordered. The induction
// removes one key at a time, and the lemmas below follow from it.
proof fn totals_follow_counts(
  seed: u64,
  shape: Shape,
  cell: Cell,
  entries: [Entry],
  keys: [List<u8>],
) {
  require keys.all_distinct(key => key), every entry in entries { keys.has(entry.key) }
  claim total_in(seed, shape, cell, entries)
    == keys.sum(key => if is_counted_in(seed, shape, key, cell) {
      count_of(key, entries)
    } else {
      0
    })

  decreases keys.size

  if keys.last() is some(last) {
    removing_a_key(seed, shape, cell, last, entries)
    totals_follow_counts(seed, shape, cell, without(last, entries), keys[..keys.size - 1])
  }
}

proof fn shares_fill_counter(periods: Periods, cell: Cell, keys: [List<u8>]) {
  require keys.all_distinct(key => key)
  require every entry in periods.period + periods.baseline { keys.has(entry.key) }
  claim periods.counter(cell) == keys.sum(key => periods.share_of(key, cell))

  Periods { seed, shape, period, baseline, growth } = periods
  totals_follow_counts(seed, shape, cell, period, keys)

  // The baseline's total is a sum over the same keys, so the two can be subtracted key by key.
  totals_follow_counts(seed, shape, cell, baseline, keys)
  sum_distributes(
    keys,
    key => periods.share_of(key, cell),
    key => if is_counted_in(seed, shape, key, cell) { count_of(key, period) } else { 0 },
    growth.denominator,
    key => if is_counted_in(seed, shape, key, cell) { count_of(key, baseline) } else { 0 },
    growth.numerator,
  )
}

proof fn net_changes_fill_counter(periods: Periods, cell: Cell, net: [Entry]) {
  require every key: List<u8> { count_of(key, net) == periods.change_of(key) }
  claim periods.counter(cell) == total_in(periods.seed, periods.shape, cell, net)

  keys = keys_in(periods.period + periods.baseline + net)
  shares_fill_counter(periods, cell, keys)
  totals_follow_counts(periods.seed, periods.shape, cell, net, keys)
}

proof fn steady_keys_cancel(periods: Periods, cell: Cell) {
  require every key: List<u8> { periods.share_of(key, cell) == 0 }
  claim periods.counter(cell) == 0

  keys = keys_in(periods.period + periods.baseline)
  shares_fill_counter(periods, cell, keys)
  sum_same(keys, key => periods.share_of(key, cell), _ => 0)
}

proof fn steady_periods_cancel(periods: Periods) {
  require periods.are_steady()
  claim every cell: Cell { periods.counter(cell) == 0 } by { steady_keys_cancel(periods, cell) }
}

proof fn removing_a_change(periods: Periods, cell: Cell, key: [u8]) {
  claim every other: List<u8> {
    periods.without(key).change_of(other) == if other == key { 0 } else { periods.change_of(other) }
  }

  claim periods.counter(cell) == periods.without(key).counter(cell) + periods.share_of(key, cell)

  removing_a_key(periods.seed, periods.shape, cell, key, periods.period)
  removing_a_key(periods.seed, periods.shape, cell, key, periods.baseline)
}

proof fn removing_a_key(seed: u64, shape: Shape, cell: Cell, key: [u8], entries: [Entry]) {
  claim without(key, entries).size <= entries.size
  claim if entries.size > 0 and entries[0].key == key { without(key, entries).size < entries.size }
  claim every other: List<u8> {
    count_of(other, without(key, entries))
      == if other == key { 0 } else { count_of(other, entries) }
  }

  claim total_in(seed, shape, cell, entries)
    == total_in(seed, shape, cell, without(key, entries))
      + if is_counted_in(seed, shape, key, cell) { count_of(key, entries) } else { 0 }
}
