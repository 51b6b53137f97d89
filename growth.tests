test "a growth reads back in lowest terms" {
  (given, lowest) = each(
    ((2, 6), (1, 3)),
    ((13, 10), (13, 10)),
    ((max_count, max_count), (1, 1)),
    ((max_count, 3), (max_count / 3, 1)),
    ((1, max_count), (1, max_count)),
  )

  growth = Growth.new(given.0, given.1)
  expect (growth.numerator, growth.denominator) == lowest
}

expect Growth.new(26, 20) == Growth.new(13, 10)
expect "{Growth.new(4, 2)}" == "2/1"

test "a number out of range can't be part of a growth" {
  expect Term.of(each(0, -1, max_count + 1)) is none
}
