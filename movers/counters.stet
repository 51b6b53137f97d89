// The ways to look at counters that the other parts share: as a Grid, or one Cell at a time.

part of movers

// Borrows rows of any kind of bucket, so that there's one set of rules for reading them.
internal type Grid<B: Counters> { seed: u64, shape: Shape, rows: [List<B>] }
  claim @rows.size == @shape.rows
  claim every buckets in @rows { buckets.size == @shape.columns }
  claim every buckets in @rows {
    every it in buckets { it.key_size() == @shape.key_size }
  }

internal fn Sketch.grid(self) -> Grid<Bucket> { Grid { seed: @seed, shape: @shape, rows: @rows } }

internal fn Comparison.grid(self) -> Grid<FractionBucket> {
  Grid { seed: @seed, shape: @shape, rows: @rows }
}

// The claims are written in terms of these definitions.

internal spec fn Sketch.bucket_at(self, row: Int, column: Int) -> Bucket {
  require 0 <= row < @shape.rows, 0 <= column < @shape.columns

  @rows[row][column]
}

internal spec fn Comparison.bucket_at(self, row: Int, column: Int) -> FractionBucket {
  require 0 <= row < @shape.rows, 0 <= column < @shape.columns

  @rows[row][column]
}

// The column that a key hashes to.
internal spec fn home(seed: u64, shape: Shape, key: [u8], row: Size) -> Int {
  column_of(hash_key(seed, key), row, shape.columns)
}

// Names one of a sketch's counters.
internal data Cell { row: Size, column: Size, part: Part }

internal spec fn Sketch.counter(self, cell: Cell) -> Int {
  if cell.row < @rows.size and cell.column < @rows[cell.row].size {
    @rows[cell.row][cell.column].counter(cell.part)
  } else {
    0
  }
}

// Whether a counter includes a key's amounts.
internal spec fn is_counted_in(seed: u64, shape: Shape, key: [u8], cell: Cell) -> Bool {
  cell.row < shape.rows
    and cell.column == home(seed, shape, key, cell.row)
    and feeds(key, cell.part)
}

// Adds up the amounts of all the keys that a counter includes.
internal spec fn total_in(seed: u64, shape: Shape, cell: Cell, entries: [Entry]) -> Int {
  entries.sum(entry => if is_counted_in(seed, shape, entry.key, cell) { entry.amount } else { 0 })
}

// These lemmas are steps in the proofs.

// A sketch holds nothing but its seed, its shape and its counters.
internal proof fn counters_decide(a: Sketch, b: Sketch) {
  require a.seed == b.seed, a.shape == b.shape
  require every cell: Cell { a.counter(cell) == b.counter(cell) }
  claim a == b

  prove every row in 0..a.rows.size {
    every column in 0..a.rows[row].size { a.rows[row][column] == b.rows[row][column] }
  } by {
    prove every part: Part {
      a.rows[row][column].counter(part) == b.rows[row][column].counter(part)
    } by {
      prove a.counter(Cell { row, column, part }) == b.counter(Cell { row, column, part })
    }

    bucket.counters_decide(a.rows[row][column], b.rows[row][column])
  }
}

proof fn limit_covers_buckets(sketch: Sketch, limit: Int) {
  require every cell: Cell { sketch.counter(cell).abs() <= limit }
  claim limit >= 0 by {
    prove sketch.counter(Cell { row: 0, column: 0, part: :total }).abs() <= limit
  }

  claim every row in 0..sketch.shape.rows {
    every column in 0..sketch.shape.columns { sketch.rows[row][column].total.abs() <= limit }
  } by {
    prove sketch.counter(Cell { row, column, part: :total }).abs() <= limit
  }

  claim every row in 0..sketch.shape.rows {
    every column in 0..sketch.shape.columns {
      every at in 0..sketch.shape.key_size {
        every bit in 0..8 { sketch.rows[row][column].ones[at][bit].abs() <= limit }
      }
    }
  } by {
    prove sketch.counter(Cell { row, column, part: :ones(at, bit) }).abs() <= limit
  }
}
