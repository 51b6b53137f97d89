// The expected columns come from a separate implementation of SipHash-2-4 and SplitMix64.
test "a key's columns never change" {
  hash = hash_key(2027, [192, 0, 2, 1])
  expect List.filled_by(5, row => column_of(hash, row, 1000)) == [792, 283, 814, 568, 952]
}

test "consecutive keys spread evenly, and independently in each row" {
  var pairs = [0; 16]
  for n in 0..16_000 {
    hash = hash_key(1, u32(n).be_bytes())
    pairs[4 * column_of(hash, 0, 4) + column_of(hash, 1, 4)] += 1
  }

  expect pairs.all(count => 900 <= count <= 1100)
}

test "every bit of the seed matters" {
  expect hash_key(u64(1) << each(0..64), "key") != hash_key(0, "key")
}
