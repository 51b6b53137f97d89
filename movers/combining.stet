// Adds two sketches together, or subtracts one from the other.

part of movers

fn Sketch.combined(self, other: Sketch, sign: Sign) -> Sketch fails Mismatch | Overflow {
  claim if @seed != other.seed {
    fails Mismatch.different_seeds
  } else if @shape != other.shape {
    fails Mismatch.different_shapes
  } else if @can_combine(other, sign) {
    succeeds
  } else {
    fails Overflow
  }

  claim if succeeds { result.seed == @seed and result.shape == @shape }
  claim if succeeds {
    every cell: Cell {
      result.counter(cell) == @counter(cell) + sign.factor * other.counter(cell)
    }
  }

  @check_match(other)
  rows = List.filled_by(@shape.rows, row => List.filled_by(@shape.columns, column => {
    @rows[row][column].combined(other.rows[row][column], sign) else fail Overflow {}
  }))

  Sketch { seed: @seed, shape: @shape, rows }
}

// The claims are written in terms of these definitions.

spec fn Sketch.can_combine(self, other: Sketch, sign: Sign) -> Bool {
  @shape == other.shape and every row in 0..@shape.rows {
    every column in 0..@shape.columns {
      @rows[row][column].can_combine(other.rows[row][column], sign)
    }
  }
}

// These lemmas are steps in the proofs.

// Two sketches can be subtracted if their fullest counters could be added.
internal proof fn small_counters_combine(a: Sketch, a_limit: Int, b: Sketch, b_limit: Int) {
  require every cell: Cell { a.counter(cell).abs() <= a_limit }
  require every cell: Cell { b.counter(cell).abs() <= b_limit }
  claim if a.shape == b.shape and fits(a_limit + b_limit) { a.can_combine(b, :minus) }

  limit_covers_buckets(a, a_limit)
  limit_covers_buckets(b, b_limit)
}
