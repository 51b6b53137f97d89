// How far a key's neighbors can move its bucket, and what that means for a report.

part of proved

proof fn clear_row_agrees(
  sketch: Sketch,
  net: [Entry],
  key: List<u8>,
  row: Size,
  threshold: Threshold,
) {
  require key.size == sketch.shape.key_size,
    is_clear(sketch.seed, sketch.shape, net, key, row, threshold)
  require is_sketch_of(sketch, net)
  claim sketch.grid().is_read_in(row, key, threshold)
  claim sketch.grid()
    .is_backed_in(row, key, if count_of(key, net) > 0 { Int(threshold) } else { -threshold })

  bucket_is_near_change(sketch, net, key, row)
}

proof fn leader_is_backed_or_crowded(
  sketch: Sketch,
  net: [Entry],
  key: List<u8>,
  row: Size,
  threshold: Threshold,
) {
  require key.size == sketch.shape.key_size, is_sketch_of(sketch, net)
  require stands_out(sketch.seed, sketch.shape, net, key, row, threshold)

  spec goal = if count_of(key, net) > 0 { Int(threshold) } else { -threshold }
  claim sketch.grid().is_read_in(row, key, threshold)
  claim sketch.grid().is_backed_in(row, key, goal)
    or sketch.grid().is_crowded(row, home(sketch.seed, sketch.shape, key, row), threshold)

  bucket_is_near_change(sketch, net, key, row)
  column = home(sketch.seed, sketch.shape, key, row)
  it = sketch.bucket_at(row, column)
  prove it.total == sketch.counter(Cell { row, column, part: :total })
  prove it.spells(key)
  prove every other: List<u8> {
    if it.spells(other) { other == key }
  } by {
    bucket.keys_part(other, key)
  }
}

// On a bit where two keys differ, each moves its own side.
proof fn two_movers_divide(
  sketch: Sketch,
  net: [Entry],
  first: List<u8>,
  second: List<u8>,
  row: Size,
  threshold: Threshold,
) {
  require first.size == sketch.shape.key_size, second.size == first.size, first != second
  require row < sketch.shape.rows, is_sketch_of(sketch, net)

  spec column = home(sketch.seed, sketch.shape, first, row)
  spec rest = noise(sketch.seed, sketch.shape, without(second, net), first, row)

  require home(sketch.seed, sketch.shape, second, row) == column
  require min(count_of(first, net).abs(), count_of(second, net).abs()) >= rest + threshold

  claim sketch.grid().is_crowded(row, column, threshold)

  it = sketch.bucket_at(row, column)
  total = Cell { row, column, part: :total }
  removing_a_key(sketch.seed, sketch.shape, total, second, net)
  prove every at in 0..first.size {
    every bit in 0..8 {
      if is_set(first[at], bit) != is_set(second[at], bit) {
        it.total_where(at, bit, true).abs() >= threshold
          and it.total_where(at, bit, false).abs() >= threshold
      }
    }
  } by {
    ones = Cell { row, column, part: :ones(at, bit) }
    prove it.counter(:ones(at, bit)) == sketch.counter(ones)
    removing_a_key(sketch.seed, sketch.shape, ones, second, net)
    noise_splits(sketch.seed, sketch.shape, without(second, net), first, row, at, bit)
  }

  bucket.keys_part(first, second)
}

// A bucket differs from one that held the key alone by no more than the noise.
proof fn bucket_is_near_change(sketch: Sketch, net: [Entry], key: List<u8>, row: Size) {
  require key.size == sketch.shape.key_size, row < sketch.shape.rows, is_sketch_of(sketch, net)

  spec column = home(sketch.seed, sketch.shape, key, row)
  spec it = sketch.bucket_at(row, column)
  claim (it.total - count_of(key, net)).abs() <= noise(sketch.seed, sketch.shape, net, key, row)
  claim every at in 0..key.size {
    every bit in 0..8 {
      (it.total_where(at, bit, is_set(key[at], bit)) - count_of(key, net)).abs()
          + it.total_where(at, bit, not is_set(key[at], bit)).abs()
        <= noise(sketch.seed, sketch.shape, net, key, row)
    }
  } by {
    noise_splits(sketch.seed, sketch.shape, net, key, row, at, bit)
  }

  noise_splits(sketch.seed, sketch.shape, net, key, row, 0, 0)
}

// A key's own change lands on its side of a bit, and the noise is split between the two sides.
proof fn noise_splits(
  seed: u64,
  shape: Shape,
  net: [Entry],
  key: List<u8>,
  row: Size,
  at: Size,
  bit: Bit,
) {
  require row < shape.rows, at < key.size

  spec column = home(seed, shape, key, row)
  spec ones = total_in(seed, shape, Cell { row, column, part: :ones(at, bit) }, net)
  spec zeros = total_in(seed, shape, Cell { row, column, part: :total }, net) - ones
  claim if is_set(key[at], bit) {
    (ones - count_of(key, net)).abs() + zeros.abs() <= noise(seed, shape, net, key, row)
  } else {
    (zeros - count_of(key, net)).abs() + ones.abs() <= noise(seed, shape, net, key, row)
  }

  if net.size > 0 {
    noise_splits(seed, shape, net[..net.size - 1], key, row, at, bit)
  }
}
