// Adds sketches together and subtracts them, as a caller would.
import movers { Mismatch, Overflow, Shape, Sketch, max_count }
import ./drawn_traffic { KeyNumber, Update, count_of, drawn_key, drawn_sketch, key_count, small }

test "a difference is the sketch of the net changes" (seed: u64, now: [Update], then: [Update]) {
  var net = Sketch.new(seed, small)
  for n in 0..key_count {
    key = KeyNumber(n)
    net.add(drawn_key(key), count_of(key, now) - count_of(key, then))
  }

  expect drawn_sketch(seed, now).minus(drawn_sketch(seed, then)) == net
}

test "a sum is the sketch of both streams" (seed: u64, east: [Update], west: [Update]) {
  expect drawn_sketch(seed, east).plus(drawn_sketch(seed, west)) == drawn_sketch(seed, east + west)
}

test "sketches with different seeds can't be combined" {
  expect Sketch.new(1, small).minus(Sketch.new(2, small)) fails Mismatch.different_seeds
  expect Sketch.new(1, small).plus(Sketch.new(2, small)) fails Mismatch.different_seeds
}

test "sketches with different shapes can't be combined" {
  shape = each(
    Shape { ..small, key_size: 3 },
    Shape { ..small, rows: 4 },
    Shape { ..small, rows: 4, columns: 3 },
    Shape { ..small, columns: 5 },
  )

  expect Sketch.new(1, small).minus(Sketch.new(1, shape)) fails Mismatch.different_shapes
  expect Sketch.new(1, shape).plus(Sketch.new(1, small)) fails Mismatch.different_shapes
}

test "if the seeds and the shapes both differ, the failure names the seeds" {
  other = Sketch.new(2, Shape { ..small, columns: 5 })
  expect Sketch.new(1, small).minus(other) fails Mismatch.different_seeds
  expect Sketch.new(1, small).plus(other) fails Mismatch.different_seeds
}

test "a mismatch says what's wrong, and never prints a seed" {
  expect "{Mismatch.different_seeds}" == "sketches with different seeds can't be combined"
  expect "{Mismatch.different_shapes}" == "sketches with different shapes can't be combined"
}

test "combining refuses to overflow" {
  var high = Sketch.new(1, small), low = Sketch.new(1, small)
  high.add("ab", max_count)
  low.add("ab", -1)
  expect high.minus(low) fails Overflow {}
  expect low.minus(high) fails Overflow {}
  expect high.plus(high) fails Overflow {}
  expect high.plus(low).minus(low) == high
}
