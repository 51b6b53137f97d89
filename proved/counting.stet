// Runs the real calls on lists of entries, and ties their counters to each key's count.

part of proved

fn sketch_of(seed: u64, shape: Shape, entries: [Entry]) -> Sketch {
  claim if is_ordinary(shape, entries) { succeeds }
  claim if succeeds { result.seed == seed and result.shape == shape }
  claim if succeeds { is_sketch_of(result, entries) }
  claim if succeeds {
    every cell: Cell { result.counter(cell).abs() <= volume(entries) }
  }

  var sketch = Sketch.new(seed, shape)
  for at, entry in entries {
    invariant sketch.seed == seed and sketch.shape == shape

    proof movers.small_counters_hold(sketch, volume(entries[..at]), entry.key, entry.amount)
    sketch.add(entry.key, entry.amount)
  }

  sketch
}

fn difference_of(seed: u64, shape: Shape, later: [Entry], earlier: [Entry]) -> Sketch {
  claim if is_ordinary(shape, later + earlier) { succeeds }
  claim if succeeds { result.seed == seed and result.shape == shape }
  claim if succeeds {
    every net: List<Entry> {
      if is_net(net, later, earlier) { is_sketch_of(result, net) }
    }
  }

  claim if succeeds {
    every cell: Cell {
      result.counter(cell)
        == total_in(seed, shape, cell, later) - total_in(seed, shape, cell, earlier)
    }
  }

  (now, then) = (sketch_of(seed, shape, later), sketch_of(seed, shape, earlier))
  proof movers.small_counters_combine(now, volume(later), then, volume(earlier))
  difference = now.minus(then)
  prove every net: List<Entry> {
    every cell: Cell {
      if is_net(net, later, earlier) {
        difference.counter(cell) == total_in(seed, shape, cell, net)
      }
    }
  } by {
    totals_follow_counts(seed, shape, cell, later, earlier, net)
  }

  difference
}

// Whether a sketch's counters hold these entries, and nothing else.
spec fn is_sketch_of(sketch: Sketch, entries: [Entry]) -> Bool {
  every cell: Cell {
    sketch.counter(cell) == total_in(sketch.seed, sketch.shape, cell, entries)
  }
}

// The true change in a counter, times `bottom`.
spec fn Periods.counter(self, seed: u64, shape: Shape, cell: Cell) -> Int {
  total_in(seed, shape, cell, @period) * @bottom - total_in(seed, shape, cell, @baseline) * @top
}

// A counter depends on each key's count, and not on how that was split up or ordered. The induction
// removes one key at a time from all three lists.
proof fn totals_follow_counts(
  seed: u64,
  shape: Shape,
  cell: Cell,
  later: [Entry],
  earlier: [Entry],
  net: [Entry],
) {
  require is_net(net, later, earlier)
  claim total_in(seed, shape, cell, net)
    == total_in(seed, shape, cell, later) - total_in(seed, shape, cell, earlier)
  decreases later.size + earlier.size + net.size

  if later.size + earlier.size + net.size > 0 {
    key = if later.size > 0 {
      later[0].key
    } else if earlier.size > 0 {
      earlier[0].key
    } else {
      net[0].key
    }

    removing_a_key(seed, shape, cell, key, later)
    removing_a_key(seed, shape, cell, key, earlier)
    removing_a_key(seed, shape, cell, key, net)
    totals_follow_counts(
      seed,
      shape,
      cell,
      without(key, later),
      without(key, earlier),
      without(key, net),
    )
  }
}

// Counters are in the same proportion as the keys' counts, by the same induction.
proof fn totals_keep_proportion(
  seed: u64,
  shape: Shape,
  cell: Cell,
  period: [Entry],
  baseline: [Entry],
  growth: Growth,
) {
  require is_in_proportion(period, baseline, growth)
  claim total_in(seed, shape, cell, period) * growth.denominator
    == total_in(seed, shape, cell, baseline) * growth.numerator
  decreases period.size + baseline.size

  if period.size + baseline.size > 0 {
    key = if period.size > 0 { period[0].key } else { baseline[0].key }
    removing_a_key(seed, shape, cell, key, period)
    removing_a_key(seed, shape, cell, key, baseline)
    totals_keep_proportion(seed, shape, cell, without(key, period), without(key, baseline), growth)
  }
}

proof fn steady_keys_cancel(periods: Periods, seed: u64, shape: Shape, cell: Cell) {
  require every key: List<u8> {
    if is_counted_in(seed, shape, key, cell) { periods.change_of(key) == 0 }
  }

  claim periods.counter(seed, shape, cell) == 0
  decreases periods.period.size + periods.baseline.size

  if periods.period.size + periods.baseline.size > 0 {
    key = if periods.period.size > 0 { periods.period[0].key } else { periods.baseline[0].key }
    removing_a_change(periods, seed, shape, cell, key)
    steady_keys_cancel(periods.without(key), seed, shape, cell)
  }
}

proof fn removing_a_change(periods: Periods, seed: u64, shape: Shape, cell: Cell, key: [u8]) {
  claim every other: List<u8> {
    periods.without(key).change_of(other) == if other == key { 0 } else { periods.change_of(other) }
  }

  claim periods.counter(seed, shape, cell)
    == periods.without(key).counter(seed, shape, cell)
      + if is_counted_in(seed, shape, key, cell) { periods.change_of(key) } else { 0 }

  removing_a_key(seed, shape, cell, key, periods.period)
  removing_a_key(seed, shape, cell, key, periods.baseline)
}

proof fn removing_a_key(seed: u64, shape: Shape, cell: Cell, key: [u8], entries: [Entry]) {
  claim without(key, entries).size <= entries.size
  claim if entries.size > 0 and entries[0].key == key { without(key, entries).size < entries.size }
  claim every other: List<u8> {
    count_of(other, without(key, entries))
      == if other == key { 0 } else { count_of(other, entries) }
  }

  claim total_in(seed, shape, cell, entries)
    == total_in(seed, shape, cell, without(key, entries))
      + if is_counted_in(seed, shape, key, cell) { count_of(key, entries) } else { 0 }
}
