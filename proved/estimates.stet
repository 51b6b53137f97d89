// Why an estimate is within the noise, and exact if at most one neighbor changed.

part of proved

// Most figures are close to the true change, and most reach the estimate, so some row does both.
proof fn estimate_is_close(
  periods: Periods,
  sketch: Sketch,
  key: List<u8>,
  estimate: Estimate,
  error: Int,
) {
  require periods.has_difference(sketch), key.size == periods.shape.key_size
  require sketch.grid().is_estimate(key, estimate), periods.is_mostly_within(key, error)

  spec change = periods.change_of(key)
  claim (estimate - change).abs() <= error

  prove every row in 0..periods.shape.rows {
    every goal: Int {
      if periods.is_within(key, row, error) {
        if sketch.grid().figure_reaches(row, key, goal) {
          goes_as_far(change - error, goal) or goes_as_far(change + error, goal)
        } else {
          not (goes_as_far(change - error, goal) and goes_as_far(change + error, goal))
        }
      }
    }
  } by {
    figure_is_near_change(periods, sketch, key, row, goal)
    noise_splits(periods, key, row, 0, 0)
  }

  // The estimate goes at least as far from zero as the true change less the error.
  further = if change > 0 { max(estimate, 0) + 1 } else { min(estimate, 0) - 1 }
  prove not sketch.grid().most_figures_reach(key, further)
  counts_overlap(
    range_list(0, periods.shape.rows),
    row => periods.is_within(key, row, error),
    row => not sketch.grid().figure_reaches(row, key, further),
  )

  // It goes no further than the true change plus the error.
  if estimate != 0 {
    prove sketch.grid().most_figures_reach(key, estimate)
    counts_overlap(
      range_list(0, periods.shape.rows),
      row => periods.is_within(key, row, error),
      row => sketch.grid().figure_reaches(row, key, estimate),
    )
  }
}

// A row's figure is one of the key's own sides, so it's within the noise of the true change.
proof fn figure_is_near_change(
  periods: Periods,
  sketch: Sketch,
  key: List<u8>,
  row: Size,
  goal: Int,
) {
  require periods.has_difference(sketch),
    key.size == periods.shape.key_size,
    row < periods.shape.rows

  spec low = periods.change_of(key) - periods.noise(key, row)
  spec high = periods.change_of(key) + periods.noise(key, row)
  claim if sketch.grid().figure_reaches(row, key, goal) {
    goes_as_far(low, goal) or goes_as_far(high, goal)
  } else {
    not (goes_as_far(low, goal) and goes_as_far(high, goal))
  }

  bucket_is_near_change(periods, sketch, key, row)
  bucket.figure_is_an_own_side(sketch.bucket_at(row, periods.home(key, row)), key, goal)
}

proof fn most_figures_are_true(periods: Periods, sketch: Sketch, key: List<u8>) {
  require periods.has_difference(sketch)
  require key.size == periods.shape.key_size, periods.is_mostly_nearly_alone(key)

  spec change = periods.change_of(key)
  claim sketch.grid().most_figures_round_to(key, change)

  prove every row in 0..periods.shape.rows {
    every goal: Int {
      if periods.is_nearly_alone(key, row) {
        sketch.grid().figure_reaches(row, key, goal) == goes_as_far(change, goal)
      }
    }
  } by {
    figure_is_true(periods, sketch.bucket_at(row, periods.home(key, row)), key, row, goal)
  }

  count_grows(
    range_list(0, periods.shape.rows),
    row => periods.is_nearly_alone(key, row),
    row => sketch.grid().figure_rounds_to(row, key, change),
  )
}

proof fn most_compared_figures_are_true(
  periods: Periods,
  period: Sketch,
  baseline: Sketch,
  comparison: Comparison,
  key: List<u8>,
) {
  require periods.are_counted_in(period, baseline)
  require comparison.grid().holds_changes(period, baseline, periods.growth)
  require key.size == periods.shape.key_size, periods.is_mostly_nearly_alone(key)

  spec change = periods.change_of(key) / periods.growth.denominator
  claim comparison.grid().most_figures_round_to(key, change)

  prove every row in 0..periods.shape.rows {
    every goal: Int {
      if goal != 0 and periods.is_nearly_alone(key, row) {
        comparison.grid().figure_reaches(row, key, goal) == goes_as_far(change, goal)
      }
    }
  } by {
    figure_is_true(periods, comparison.bucket_at(row, periods.home(key, row)), key, row, goal)
    rounding_keeps_reach(periods.change_of(key), periods.growth.denominator, goal)
  }

  count_grows(
    range_list(0, periods.shape.rows),
    row => periods.is_nearly_alone(key, row),
    row => comparison.grid().figure_rounds_to(row, key, change),
  )
}

// In a row where a key has at most one moving neighbor, its figure is its true change.
proof fn figure_is_true<B: Counters>(periods: Periods, it: B, key: List<u8>, row: Size, goal: Int) {
  spec column = periods.home(key, row)

  require key.size == periods.shape.key_size, it.key_size() == key.size
  require every part: Part {
    it.counter(part) == periods.counter(Cell { row, column, part })
  }

  spec is_true =
    it.figure_reaches(key, goal) == goes_as_far(periods.change_of(key), goal * it.denominator())
  claim if periods.is_nearly_alone(key, row) { is_true }

  prove every other: List<u8> {
    if periods.is_only_neighbor(key, other, row) { is_true }
  } by {
    theirs = if periods.are_neighbors(key, other, row) { periods.change_of(other) } else { 0 }
    prove every part: Part {
      it.counter(part)
        == (if feeds(key, part) { periods.change_of(key) } else { 0 })
          + if feeds(other, part) { theirs } else { 0 }
    } by {
      two_keys_fill_counter(periods, Cell { row, column, part }, key, other)
    }

    bucket.one_neighbor_is_parted(it, key, periods.change_of(key), other, theirs, goal)
  }
}

// If no third key in a counter changed, it holds just the two keys' changes.
proof fn two_keys_fill_counter(periods: Periods, cell: Cell, key: [u8], other: [u8]) {
  require every third: List<u8> {
    if third != key and third != other { periods.share_of(third, cell) == 0 }
  }

  claim periods.counter(cell)
    == periods.share_of(key, cell) + if other != key { periods.share_of(other, cell) } else { 0 }

  removing_a_change(periods, cell, key)
  removing_a_change(periods.without(key), cell, other)
  steady_keys_cancel(periods.without(key).without(other), cell)
}

proof fn rounding_keeps_reach(top: Int, bottom: Int, goal: Int) {
  require bottom > 0, goal != 0
  claim goes_as_far(top / bottom, goal) == goes_as_far(top, goal * bottom)
}
