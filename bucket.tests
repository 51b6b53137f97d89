pub data NoRoom {}

pub fn bucket_of(changes: [(u8, Count)]) -> Bucket {
  var bucket = Bucket.new(1)
  for (key, amount) in changes {
    if not bucket.has_room([key], amount) { fail NoRoom {} }
    bucket.add([key], amount)
  }

  bucket
}

test "an amount goes to the total, and to the counter of each bit that's set" {
  var bucket = Bucket.new(2)
  bucket.add([0b0000_0101, 0b1000_0000], 7)
  bucket.add([0b0000_0110, 0], -2)
  expect bucket.total == 5
  expect bucket.ones == [[7, -2, 5, 0, 0, 0, 0, 0], [0, 0, 0, 0, 0, 0, 0, 7]]
}

test "a bit's counter can be full while the total has room" {
  sign = each(1, -1)
  var bucket = Bucket.new(1)
  bucket.add([1], sign * max_count)
  bucket.add([2], -sign * max_count)
  expect bucket.total == 0
  expect not bucket.has_room([1], sign)
  expect bucket.has_room([1], -sign) and bucket.has_room([4], sign)
}

test "combining checks each bit's counter, and not just the total" {
  var bucket = Bucket.new(1)
  bucket.add([1], max_count)
  bucket.add([2], -max_count)
  expect bucket.combined(bucket, :plus) is none
  expect bucket.combined(bucket, :minus) == Bucket.new(1)
}

test "a key can't borrow the support of a large neighbor" {
  sign = each(1, -1)
  bucket = bucket_of([(0b01, sign * 1000), (0b10, sign * 7)])
  expect bucket.supports([0b01], sign * 1000) and not bucket.supports([0b01], sign * 1001)
  expect bucket.supports([0b10], sign * 7) and not bucket.supports([0b10], sign * 8)
  expect not bucket.supports([0b11], sign * 8)  // This one has a bit from each.
  expect not bucket.supports([0b101], sign)
  expect not bucket.supports([0b01], -sign)
}

test "a neighbor that moves the other way takes support away" {
  bucket = bucket_of([(1, 100), (2, -30)])
  expect bucket.supports([1], 70) and not bucket.supports([1], 71)
  expect not bucket.supports([2], -1)
}

test "a change that outweighs the rest together spells its key" (key: u8, rest: [(u8, i32)]) {
  sign = each(1, -1)
  var bucket = bucket_of(rest.map(((other, amount)) => (other, Count(amount))))
  bucket.add([key], sign * (rest.sum(((_, amount)) => Int(amount).abs()) + 1))
  expect bucket.spelled_key() == [key]
}

test "a riser and a faller that cancel in the total aren't quiet, and spell nothing" {
  bucket = bucket_of([(1, 50), (2, -50)])
  expect bucket.total == 0
  expect not bucket.is_quiet(50) and bucket.is_quiet(51)
  expect bucket.is_divided(50) and not bucket.is_divided(51)
  expect bucket.spelled_key() is none
}

test "one key never divides a bucket" (key: u8, amount: Count) {
  expect not bucket_of([(key, amount)]).is_divided(1)
}

test "the largest counts can be read" {
  bucket = bucket_of([(1, max_count), (0, -max_count), (0, -max_count)])
  expect bucket.spelled_key() == [0]
  expect bucket.supports([0], -max_count) and not bucket.supports([0], -max_count - 1)
  expect not bucket.is_quiet(2 * max_count) and bucket.is_quiet(Int.max_value())
}
