import ./bucket { bucket_of }

fn changes(period: [(u8, Count)], baseline: [(u8, Count)], growth: Growth) -> FractionBucket? {
  FractionBucket.between(bucket_of(period), bucket_of(baseline), growth)
}

// The changes are 3/4 and 1/4, which would both round to 0.
test "the side that moved further gives the bit, even by less than 1" {
  it = changes([(1, 1), (2, 1)], [(1, 1), (2, 3)], Growth.new(1, 4)) else panic("it fits")
  expect it.spelled_key() == [1]
  expect not it.is_quiet(1) and not it.supports([1], 1)
}

test "a fraction short of the threshold doesn't reach it" {
  sign = each(1, -1)
  it = changes([(1, sign * 100)], [(1, sign)], Growth.new(1, max_count)) else panic("it fits")
  expect it.total_numerator() == it.numerator_of(sign * 100) - sign
  expect it.figure([1]) == sign * 99
  expect it.supports([1], sign * 99) and not it.supports([1], sign * 100)
  expect it.is_quiet(100) and it.is_quiet(Int.max_value())
}

test "a change overflows if it's past the limit by any fraction" {
  sign = each(1, -1)
  tiny = Growth.new(1, max_count)
  expect changes([(1, sign * max_count)], [], tiny) is not none
  expect changes([(1, sign * max_count)], [(1, -sign)], tiny) is none
}

test "each bit's counter can overflow, and not just the total" {
  expect changes([], [(1, max_count), (2, -max_count)], Growth.new(2, 1)) is none
}

test "the baseline times the growth may be out of range, if the change isn't" {
  it = changes([(1, max_count)], [(1, max_count)], Growth.new(2, 1)) else panic("it fits")
  expect it.total_numerator() == it.numerator_of(-max_count)
}
