// Reads the movers out of a grid, and counts its crowded buckets.

part of movers

fn Grid.report(self, threshold: Threshold) -> Report {
  claim @is_report(result, threshold)

  var candidates = Set<List<u8>>(), crowded_buckets = 0
  for row in 0..@shape.rows {
    invariant every key: List<u8> {
      candidates.has(key) == any r in 0..row { @is_read_in(r, key, threshold) }
    }

    invariant crowded_buckets
      == range_list(0, row).sum(r => @crowds_in(r, @shape.columns, threshold))

    spec earlier_keys = candidates
    spec earlier_crowds = crowded_buckets
    for column in 0..@shape.columns {
      invariant every key: List<u8> {
        candidates.has(key)
          == (earlier_keys.has(key)
            or (@is_read_in(row, key, threshold) and home(@seed, @shape, key, row) < column))
      }

      invariant crowded_buckets == earlier_crowds + @crowds_in(row, column, threshold)

      bucket = @rows[row][column]
      if bucket.is_quiet(threshold) { continue }
      key = @decoded_key(row, column)
      is_explained = key is some(found) and explains(found, bucket, threshold)
      if not is_explained { crowded_buckets += 1 }

      // Other rows may support a key that was read from a crowded bucket.
      if key is some(found) { candidates.add(found) }
    }
  }

  Report {
    risers: @movers_among(candidates, threshold),
    fallers: @movers_among(candidates, -threshold),
    crowded_buckets,
  }
}

// Whether one key accounts for all that moved in a bucket. If its neighbors take away its support,
// or move as far as the threshold themselves, a mover may go unlisted.
fn explains<B: Counters>(key: [u8], it: B, threshold: Threshold) -> Bool {
  proved require key.size == it.key_size()

  (it.supports(key, threshold) or it.supports(key, -threshold)) and not it.is_divided(threshold)
}

// Returns the key that a bucket spells, if it hashes back to that bucket. A mixture of several keys
// seldom does.
fn Grid.decoded_key(self, row: Size, column: Size) -> List<u8>? {
  require row < @shape.rows, column < @shape.columns
  claim if result is some(key) { @decodes_to(row, column, key) }
  claim every key: List<u8> {
    if @decodes_to(row, column, key) { result == some(key) }
  }

  key = try @rows[row][column].spelled_key()
  if column_of(hash_key(@seed, key), row, @shape.columns) == column { key } else { none }
}

// Lists the candidates for which most rows support the goal, with the largest first.
fn Grid.movers_among(self, candidates: Set<List<u8>>, goal: Int) -> List<Mover> {
  proved require goal != 0
  proved require every key in candidates { key.size == @shape.key_size }
  claim every key: List<u8> {
    lists(result, key) == (candidates.has(key) and @has_majority(key, goal))
  }

  claim every mover in result { @is_estimate(mover.key, mover.change) }
  claim every mover in result { goes_as_far(mover.change, goal) }
  claim is_in_order(result) and result.all_distinct(mover => mover.key)

  var movers = List<Mover>()
  for key in candidates {
    invariant every mover in movers { candidates.has(mover.key) and @has_majority(mover.key, goal) }

    invariant every mover in movers {
      not _rest.has(mover.key) and @is_estimate(mover.key, mover.change)
    }

    invariant every mover in movers { goes_as_far(mover.change, goal) }
    invariant movers.all_distinct(mover => mover.key)
    invariant every k in candidates {
      if not _rest.has(k) and @has_majority(k, goal) { lists(movers, k) }
    }

    prove if @has_majority(key, goal) { @most_figures_reach(key, goal) } by {
      support_moves_figures(self, key, goal)
    }

    if @is_supported(key, goal) { movers.push(Mover { key, change: @median_figure(key) }) }
  }

  movers.sorted_by(mover => (-mover.change.abs(), mover.key[..]))
}

fn Grid.is_supported(self, key: [u8], goal: Int) -> Bool {
  require key.size == @shape.key_size
  claim result == @has_majority(key, goal)

  hash = hash_key(@seed, key)
  var supporters = 0
  for row, buckets in @rows {
    invariant supporters == range_list(0, row).count(r => @is_backed_in(r, key, goal))

    if buckets[column_of(hash, row, @shape.columns)].supports(key, goal) { supporters += 1 }
  }

  supporters > @shape.rows / 2
}

// The claims are written in terms of these definitions.

// All that a report promises: which keys it lists, their changes, their order, and the crowds.
internal spec fn Grid.is_report(self, report: Report, threshold: Int) -> Bool {
  (every key: List<u8> {
    lists(report.risers, key) == (@is_read(key, threshold) and @has_majority(key, threshold))
  })
    and (every key: List<u8> {
      lists(report.fallers, key) == (@is_read(key, threshold) and @has_majority(key, -threshold))
    })
    and (every mover in report.risers {
      @is_estimate(mover.key, mover.change) and mover.change >= threshold
    })
    and (every mover in report.fallers {
      @is_estimate(mover.key, mover.change) and mover.change <= -threshold
    })
    and is_in_order(report.risers)
    and is_in_order(report.fallers)
    and (report.risers + report.fallers).all_distinct(mover => mover.key)
    and report.crowded_buckets
      == range_list(0, @shape.rows).sum(row => @crowds_in(row, @shape.columns, threshold))
}

internal spec fn lists(movers: [Mover], key: [u8]) -> Bool {
  any mover in movers { mover.key == key }
}

// Larger changes come first, and equal ones are in the order of their keys' bytes.
spec fn is_in_order(movers: [Mover]) -> Bool {
  every later in 0..movers.size {
    every earlier in 0..later {
      movers[earlier].change.abs() > movers[later].change.abs()
        or (movers[earlier].change == movers[later].change
          and movers[earlier].key < movers[later].key)
    }
  }
}

// Whether a bucket spells a key that hashes back to it.
spec fn Grid.decodes_to(self, row: Int, column: Int, key: [u8]) -> Bool {
  0 <= row < @rows.size
    and column == home(@seed, @shape, key, row)
    and @rows[row][column].spells(key)
}

internal spec fn Grid.is_read_in(self, row: Int, key: [u8], threshold: Int) -> Bool {
  0 <= row < @rows.size
    and @decodes_to(row, home(@seed, @shape, key, row), key)
    and not @rows[row][home(@seed, @shape, key, row)].stays_under(threshold)
}

internal spec fn Grid.is_read(self, key: [u8], threshold: Int) -> Bool {
  any row in 0..@shape.rows { @is_read_in(row, key, threshold) }
}

internal spec fn Grid.is_backed_in(self, row: Int, key: [u8], goal: Int) -> Bool {
  0 <= row < @rows.size and @rows[row][home(@seed, @shape, key, row)].backs(key, goal)
}

internal spec fn Grid.has_majority(self, key: [u8], goal: Int) -> Bool {
  2 * range_list(0, @shape.rows).count(row => @is_backed_in(row, key, goal)) > @shape.rows
}

// Whether a bucket moved as far as the threshold, and no one key of its own accounts for that.
internal spec fn Grid.is_crowded(self, row: Int, column: Int, threshold: Int) -> Bool {
  if not (0 <= row < @rows.size and 0 <= column < @shape.columns) { return false }
  it = @rows[row][column]
  not it.stays_under(threshold)
    and (it.moves_on_both_sides(threshold) or not any key: List<u8> {
      @decodes_to(row, column, key) and (it.backs(key, threshold) or it.backs(key, -threshold))
    })
}

// Counts the crowded buckets among the first columns of a row.
spec fn Grid.crowds_in(self, row: Int, columns: Int, threshold: Int) -> Int {
  range_list(0, columns).count(column => @is_crowded(row, column, threshold))
}

// These lemmas are steps in the proofs.

// A sketch whose counters are all zero has no key to read, and no crowded bucket.
internal proof fn zeros_are_quiet(sketch: Sketch, threshold: Threshold) {
  require every cell: Cell { sketch.counter(cell) == 0 }
  claim every key: List<u8> { not sketch.grid().is_read(key, threshold) }
  claim range_list(0, sketch.shape.rows)
      .sum(row => sketch.grid().crowds_in(row, sketch.shape.columns, threshold))
    == 0

  prove every row in 0..sketch.shape.rows {
    every column in 0..sketch.shape.columns { sketch.rows[row][column].stays_under(threshold) }
  } by {
    prove sketch.counter(Cell { row, column, part: :total }) == 0
    prove every at in 0..sketch.shape.key_size {
      every bit in 0..8 { sketch.rows[row][column].counter(:ones(at, bit)) == 0 }
    } by {
      prove sketch.counter(Cell { row, column, part: :ones(at, bit) }) == 0
    }
  }
}

// One crowded bucket is enough to show in a report's count.
internal proof fn crowd_is_counted(sketch: Sketch, row: Int, column: Int, threshold: Int) {
  claim if sketch.grid().is_crowded(row, column, threshold) {
    range_list(0, sketch.shape.rows)
        .sum(r => sketch.grid().crowds_in(r, sketch.shape.columns, threshold))
      > 0
  }

  if sketch.grid().is_crowded(row, column, threshold) {
    (rows, columns) = (range_list(0, sketch.shape.rows), sketch.shape.columns)
    one_is_counted(columns, column, c => sketch.grid().is_crowded(row, c, threshold))

    // No other row's count can take that away.
    sum_without(rows, row, r => sketch.grid().crowds_in(r, columns, threshold))
  }
}

// A row that supports a goal has a figure that reaches it.
proof fn support_moves_figures<B: Counters>(grid: Grid<B>, key: [u8], goal: Int) {
  require key.size == grid.shape.key_size
  claim if grid.has_majority(key, goal) { grid.most_figures_reach(key, goal) }

  prove every row in 0..grid.shape.rows {
    if grid.is_backed_in(row, key, goal) { grid.figure_reaches(row, key, goal) }
  } by {
    bucket.figure_is_an_own_side(grid.rows[row][home(grid.seed, grid.shape, key, row)], key, goal)
  }

  count_grows(
    range_list(0, grid.shape.rows),
    row => grid.is_backed_in(row, key, goal),
    row => grid.figure_reaches(row, key, goal),
  )
}
