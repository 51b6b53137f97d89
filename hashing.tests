// The expected numbers come from a separate implementation of SipHash-2-4 and SplitMix64.
test "a key's columns never change" {
  hash = hash_key(2027, [192, 0, 2, 1])
  expect List.filled_by(5, row => column_of(hash, row, 1000)) == [792, 283, 814, 568, 952]
}

// SipHash reads eight bytes at a time, and only the low byte of the key's size.
test "the hash of a key of any size never changes" {
  hashes = [1, 8, 9, 16, 37, 300].map(
    size => hash_key(0xfedc_ba98_7654_3210, List.filled_by(size, at => u8.wrap(at)))
  )
  expect hashes == [
    0xe257_aadd_cb36_182e,
    0x71be_629b_0537_2039,
    0x261a_6ff6_e440_de75,
    0x747f_e0a8_2553_9e40,
    0x0835_608e_a5b9_0ee2,
    0xbc42_e883_9165_7d06,
  ]
}

test column_of {
  0xfedc_ba98_7654_3210, 0, 1       => 0
  0xfedc_ba98_7654_3210, 0, 1024    => 952
  0xfedc_ba98_7654_3210, 5, 1024    => 196
  0xfedc_ba98_7654_3210, 64, 1024   => 389
  0xfedc_ba98_7654_3210, 1000, 3    => 2
  0xfedc_ba98_7654_3210, 2, 1 << 40 => 39_563_459_156
}

test "consecutive keys spread evenly, and independently in each row" {
  var pairs = [0; 16]
  for n in 0..16_000 {
    hash = hash_key(1, u32(n).be_bytes())
    pairs[4 * column_of(hash, 0, 4) + column_of(hash, 1, 4)] += 1
  }

  expect pairs.all(count => 900 <= count <= 1100)
}

test "every bit of the seed matters" {
  expect hash_key(u64(1) << each(0..64), "key") != hash_key(0, "key")
}

test "every bit of a long key matters" {
  zeros = List.filled(37, u8(0))
  for at in 0..zeros.size {
    for bit in 0..8 {
      var key = copy zeros
      key[at] = u8(1) << bit
      expect hash_key(1, key) != hash_key(1, zeros)
    }
  }
}
