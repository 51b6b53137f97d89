// When a sketch has room for a single add.

part of movers

// The claims are written in terms of these definitions.

spec fn Sketch.can_hold(self, key: [u8], amount: Int) -> Bool {
  fits(amount)
    and every row, buckets in @rows { buckets[home(@seed, @shape, key, row)].can_hold(key, amount) }
}

// These lemmas are steps in the proofs.

// There's room for an amount exactly when every counter would still fit.
internal proof fn room_is_in_counters(sketch: Sketch, key: [u8], amount: Int) {
  spec has_room = fits(amount) and every cell: Cell {
    fits(
      sketch.counter(cell)
        + if is_counted_in(sketch.seed, sketch.shape, key, cell) { amount } else { 0 }
    )
  }

  claim if key.size == sketch.shape.key_size { sketch.can_hold(key, amount) == has_room }

  if key.size == sketch.shape.key_size and has_room {
    prove every row in 0..sketch.shape.rows {
      sketch.rows[row][home(sketch.seed, sketch.shape, key, row)].can_hold(key, amount)
    } by {
      column = home(sketch.seed, sketch.shape, key, row)
      prove fits(sketch.counter(Cell { row, column, part: :total }) + amount)
      prove every at in 0..key.size {
        every bit in 0..8 {
          if bucket.is_set(key[at], bit) { fits(sketch.rows[row][column].ones[at][bit] + amount) }
        }
      } by {
        ones = Cell { row, column, part: :ones(at, bit) }
        prove if is_counted_in(sketch.seed, sketch.shape, key, ones) {
          fits(sketch.counter(ones) + amount)
        }
      }
    }
  }
}

// There's room for an amount if there would be in the fullest counter.
internal proof fn small_counters_hold(sketch: Sketch, limit: Int, key: [u8], amount: Int) {
  require every cell: Cell { sketch.counter(cell).abs() <= limit }
  claim if key.size == sketch.shape.key_size and fits(limit + amount.abs()) {
    sketch.can_hold(key, amount)
  }

  limit_covers_buckets(sketch, limit)
}
