// What a comparison holds, and what a growth is measured from.

part of movers

// The claims are written in terms of these definitions.

spec fn Sketch.can_compare_with(self, baseline: Sketch, growth: Growth) -> Bool {
  @shape == baseline.shape and every row in 0..@shape.rows {
    every column in 0..@shape.columns {
      can_compare(@rows[row][column], baseline.rows[row][column], growth)
    }
  }
}

// Whether each counter is exactly the period's, less the growth times the baseline's.
internal spec fn Grid.holds_changes(
  self,
  period: Sketch,
  baseline: Sketch,
  growth: Growth,
) -> Bool {
  @seed == period.seed and @shape == period.shape and every row in 0..@shape.rows {
    every column in 0..@shape.columns {
      it = @rows[row][column]
      it.denominator() == growth.denominator and every part: Part {
        cell = Cell { row, column, part }
        it.counter(part) == change_numerator(period.counter(cell), baseline.counter(cell), growth)
      }
    }
  }
}

// The growth of every bucket, in all rows, whose total in the baseline is above zero.
internal spec fn Sketch.ratios_to(self, baseline: Sketch) -> [Ratio] {
  range_list(0, @shape.rows).flat_map(row => @ratios_in(baseline, row, @shape.columns))
}

// The same, among the first columns of a row.
spec fn Sketch.ratios_in(self, baseline: Sketch, row: Int, columns: Int) -> [Ratio] {
  range_list(0, columns).flat_map(column => {
    (now, then) = (@total_at(row, column), baseline.total_at(row, column))
    if then > 0 { [Ratio { numerator: now, denominator: then }] } else { [] }
  })
}

spec fn Sketch.total_at(self, row: Int, column: Int) -> Count {
  if 0 <= row < @rows.size and 0 <= column < @rows[row].size { @rows[row][column].total } else { 0 }
}

// These lemmas are steps in the proofs.

// Counters that are all in proportion can be compared, since every change is zero.
internal proof fn proportional_counters_compare(period: Sketch, baseline: Sketch, growth: Growth) {
  require period.shape == baseline.shape
  require every cell: Cell {
    change_numerator(period.counter(cell), baseline.counter(cell), growth) == 0
  }

  claim period.can_compare_with(baseline, growth)

  prove every row in 0..period.shape.rows {
    every column in 0..period.shape.columns {
      can_compare(period.rows[row][column], baseline.rows[row][column], growth)
    }
  } by {
    total = Cell { row, column, part: :total }
    prove change_numerator(period.counter(total), baseline.counter(total), growth) == 0
    (now, then) = (period.rows[row][column], baseline.rows[row][column])
    prove every at in 0..period.shape.key_size {
      every bit in 0..8 {
        change_numerator(now.ones[at][bit], then.ones[at][bit], growth) == 0
      }
    } by {
      ones = Cell { row, column, part: :ones(at, bit) }
      prove change_numerator(period.counter(ones), baseline.counter(ones), growth) == 0
    }
  }
}

// Their comparison has no key to read, and no crowded bucket.
internal proof fn no_changes_are_quiet(
  grid: Grid<FractionBucket>,
  period: Sketch,
  baseline: Sketch,
  growth: Growth,
  threshold: Threshold,
) {
  require grid.holds_changes(period, baseline, growth)
  require every cell: Cell {
    change_numerator(period.counter(cell), baseline.counter(cell), growth) == 0
  }

  claim every key: List<u8> { not grid.is_read(key, threshold) }
  claim range_list(0, grid.shape.rows)
      .sum(row => grid.crowds_in(row, grid.shape.columns, threshold))
    == 0

  prove every row in 0..grid.shape.rows {
    every column in 0..grid.shape.columns { grid.rows[row][column].stays_under(threshold) }
  }
}
