// How far a key's neighbors can move its bucket, and what that means for a report.

part of proved

// The threshold, in the direction of a key's true change.
spec fn Periods.goal_for(self, key: [u8], threshold: Int) -> Int {
  if @change_of(key) > 0 { threshold } else { -threshold }
}

proof fn clear_change_is_supported(
  periods: Periods,
  sketch: Sketch,
  key: List<u8>,
  threshold: Threshold,
) {
  require periods.has_difference(sketch)
  require key.size == periods.shape.key_size, periods.is_mostly_clear(key, threshold)

  spec goal = periods.goal_for(key, threshold)
  claim sketch.grid().is_read(key, threshold)
  claim sketch.grid().has_majority(key, goal) by {
    count_grows(
      range_list(0, periods.shape.rows),
      row => periods.is_clear(key, row, threshold),
      row => sketch.grid().is_backed_in(row, key, goal),
    )
  }

  prove every row in 0..periods.shape.rows {
    if periods.is_clear(key, row, threshold) {
      sketch.grid().is_read_in(row, key, threshold) and sketch.grid().is_backed_in(row, key, goal)
    }
  } by {
    clear_row_agrees(periods, sketch, key, row, threshold)
  }
}

proof fn clear_row_agrees(
  periods: Periods,
  sketch: Sketch,
  key: List<u8>,
  row: Size,
  threshold: Threshold,
) {
  require periods.has_difference(sketch)
  require key.size == periods.shape.key_size, periods.is_clear(key, row, threshold)
  claim sketch.grid().is_read_in(row, key, threshold)
  claim sketch.grid().is_backed_in(row, key, periods.goal_for(key, threshold))

  bucket_is_near_change(periods, sketch, key, row)
}

proof fn leader_is_supported_or_flagged(
  periods: Periods,
  sketch: Sketch,
  report: Report,
  key: List<u8>,
  threshold: Threshold,
) {
  require periods.has_difference(sketch), sketch.grid().is_report(report, threshold)
  require key.size == periods.shape.key_size, periods.mostly_stands_out(key, threshold)

  spec rows = range_list(0, periods.shape.rows)
  spec goal = periods.goal_for(key, threshold)
  claim if report.crowded_buckets <= 0 { sketch.grid().is_read(key, threshold) } by {
    count_range(rows, row => periods.stands_out(key, row, threshold))
  }

  claim if report.crowded_buckets <= 0 { sketch.grid().has_majority(key, goal) } by {
    count_grows(
      rows,
      row => periods.stands_out(key, row, threshold),
      row => sketch.grid().is_backed_in(row, key, goal),
    )
  }

  prove every row in 0..periods.shape.rows {
    if report.crowded_buckets <= 0 and periods.stands_out(key, row, threshold) {
      sketch.grid().is_read_in(row, key, threshold) and sketch.grid().is_backed_in(row, key, goal)
    }
  } by {
    leader_is_backed_or_crowded(periods, sketch, key, row, threshold)
    movers.crowd_is_counted(sketch, row, periods.home(key, row), threshold)
  }
}

proof fn leader_is_backed_or_crowded(
  periods: Periods,
  sketch: Sketch,
  key: List<u8>,
  row: Size,
  threshold: Threshold,
) {
  require periods.has_difference(sketch)
  require key.size == periods.shape.key_size, periods.stands_out(key, row, threshold)
  claim sketch.grid().is_read_in(row, key, threshold)
  claim sketch.grid().is_backed_in(row, key, periods.goal_for(key, threshold))
    or sketch.grid().is_crowded(row, periods.home(key, row), threshold)

  bucket_is_near_change(periods, sketch, key, row)
  column = periods.home(key, row)
  it = sketch.bucket_at(row, column)
  prove it.total == sketch.counter(Cell { row, column, part: :total })
  prove it.spells(key)
  prove every other: List<u8> {
    if it.spells(other) { other == key }
  } by {
    bucket.keys_part(other, key)
  }
}

// On a bit where two keys differ, each moves its own side.
proof fn two_movers_divide(
  periods: Periods,
  sketch: Sketch,
  first: List<u8>,
  second: List<u8>,
  row: Size,
  threshold: Threshold,
) {
  require periods.has_difference(sketch)
  require first.size == periods.shape.key_size, second.size == first.size
  require row < periods.shape.rows, periods.are_neighbors(first, second, row)
  require min(periods.change_of(first).abs(), periods.change_of(second).abs())
    >= periods.without(second).noise(first, row) + threshold

  spec column = periods.home(first, row)
  claim sketch.grid().is_crowded(row, column, threshold)

  it = sketch.bucket_at(row, column)
  removing_a_change(periods, Cell { row, column, part: :total }, second)
  prove every at in 0..first.size {
    every bit in 0..8 {
      if is_set(first[at], bit) != is_set(second[at], bit) {
        it.total_where(at, bit, true).abs() >= threshold
          and it.total_where(at, bit, false).abs() >= threshold
      }
    }
  } by {
    ones = Cell { row, column, part: :ones(at, bit) }
    prove it.counter(:ones(at, bit)) == sketch.counter(ones)
    removing_a_change(periods, ones, second)
    noise_splits(periods.without(second), first, row, at, bit)
  }

  bucket.keys_part(first, second)
}

// A bucket differs from one that held the key alone by no more than the noise.
proof fn bucket_is_near_change(periods: Periods, sketch: Sketch, key: List<u8>, row: Size) {
  require periods.has_difference(sketch),
    key.size == periods.shape.key_size,
    row < periods.shape.rows

  spec it = sketch.bucket_at(row, periods.home(key, row))
  claim (it.total - periods.change_of(key)).abs() <= periods.noise(key, row)
  claim every at in 0..key.size {
    every bit in 0..8 {
      (it.total_where(at, bit, is_set(key[at], bit)) - periods.change_of(key)).abs()
          + it.total_where(at, bit, not is_set(key[at], bit)).abs()
        <= periods.noise(key, row)
    }
  } by {
    noise_splits(periods, key, row, at, bit)
  }

  noise_splits(periods, key, row, 0, 0)
}

// A key's own change lands on its side of a bit, and the noise is split between the two sides.
proof fn noise_splits(periods: Periods, key: List<u8>, row: Size, at: Size, bit: Bit) {
  require row < periods.shape.rows, at < key.size

  spec total_cell = Cell { row, column: periods.home(key, row), part: :total }
  spec ones_cell = Cell { ..total_cell, part: :ones(at, bit) }
  claim stray(
    periods.counter(total_cell),
    periods.counter(ones_cell),
    is_set(key[at], bit),
    periods.change_of(key),
  ) <= periods.noise(key, row)

  keys = keys_in(periods.period + periods.baseline)
  shares_fill_counter(periods, total_cell, keys)
  shares_fill_counter(periods, ones_cell, keys)
  prove keys.has(key) or periods.change_of(key) == 0
  shares_split(periods, keys, key, row, at, bit)
}

// The same holds of the shares of any list of keys.
proof fn shares_split(
  periods: Periods,
  keys: [List<u8>],
  key: List<u8>,
  row: Size,
  at: Size,
  bit: Bit,
) {
  require row < periods.shape.rows, at < key.size, keys.all_distinct(it => it)

  spec total_cell = Cell { row, column: periods.home(key, row), part: :total }
  spec ones_cell = Cell { ..total_cell, part: :ones(at, bit) }
  spec total = keys.sum(it => periods.share_of(it, total_cell))
  spec ones = keys.sum(it => periods.share_of(it, ones_cell))
  spec own = if keys.has(key) { periods.change_of(key) } else { 0 }
  claim stray(total, ones, is_set(key[at], bit), own) <= periods.noise_from(keys, key, row)

  if keys.size > 0 {
    shares_split(periods, keys[..keys.size - 1], key, row, at, bit)
  }
}

// How far the two sides of a bit are, in all, from holding just a key's own change.
spec fn stray(total: Int, ones: Int, key_has_bit: Bool, own: Int) -> Int {
  zeros = total - ones
  if key_has_bit { (ones - own).abs() + zeros.abs() } else { (zeros - own).abs() + ones.abs() }
}
