// One bucket of a sketch: a total, and a counter for each bit of the key.

// The sum or difference of any two counts fits in an Int, so it can be tested before it's stored.
pub const max_count = (1 << 62) - 1

pub type Count = Int where -max_count <= it <= max_count

pub type Sign = plus | minus

type Bit = Int where 0 <= it < 8

// ones[at][bit] is the part of the total that came from keys with that bit set in byte `at`. Those
// are Ints and not Counts, because a range test on each store keeps `add` from being vectorized.
pub type Bucket { pub readonly total: Count, pub readonly ones: List<[Int; 8]> }
  claim every counters in @ones {
    every counter in counters { is_count(counter) }
  }

pub fn Bucket.new(key_size: Size) -> Bucket {
  Bucket { total: 0, ones: List.filled(key_size, [0; 8]) }
}

// Starts to load the counters into the processor's cache.
pub fn Bucket.prefetch(self) {
  for at in 0..@ones.size { @ones.prefetch(at) }
}

// Whether every counter would still be a Count after `add`.
pub simd fn Bucket.has_room(self, key: [u8], amount: Count) -> Bool {
  require key.size == @ones.size

  var overflows = [0; 8]
  for at, byte in key {
    counters = @ones[at]
    for bit in 0..8 {
      sum = counters[bit] +% share(byte, bit, amount)
      overflows[bit] |= Int(sum < -max_count) | Int(sum > max_count)
    }
  }

  is_count(@total + amount) and overflows.all(flag => flag == 0)
}

// Call `has_room` first. It's what keeps the unguarded additions here from wrapping.
pub simd fn Bucket.add(edit self, key: [u8], amount: Count) {
  require key.size == @ones.size

  @total += amount
  for at, byte in key {
    edit counters = @ones[at]
    for bit in 0..8 { counters[bit] = counters[bit] +% share(byte, bit, amount) }
  }
}

// Adds another bucket's counters to this one's, or subtracts them. Returns none on an overflow.
pub fn Bucket.combined(self, other: Bucket, sign: Sign) -> Bucket? {
  require other.ones.size == @ones.size

  total = try Count.of(@total + signed(other.total, sign))
  var ones = copy @ones
  for at in 0..ones.size {
    for bit in 0..8 {
      ones[at][bit] = try Count.of(@ones[at][bit] + signed(other.ones[at][bit], sign))
    }
  }

  Bucket { total, ones }
}

// Whether every count that the key belongs to moved at least as far as `change`, and the same way.
// The total alone would let any key borrow the support of a large neighbor.
pub fn Bucket.supports(self, key: [u8], change: Int) -> Bool {
  require key.size == @ones.size

  for at, byte in key {
    for bit in 0..8 {
      if not reaches(@side(at, bit, has_bit(byte, bit)), change) { return false }
    }
  }

  reaches(@total, change)
}

fn reaches(count: Int, change: Int) -> Bool {
  if change > 0 { count >= change } else { count <= change }
}

// Whether nothing here moved as far as the threshold. The total alone can't say, since a riser and
// a faller may cancel in it.
pub fn Bucket.is_quiet(self, threshold: Int) -> Bool {
  if @total.abs() >= threshold { return false }
  for at in 0..@ones.size {
    for bit in 0..8 {
      if max(@moved(at, bit, true), @moved(at, bit, false)) >= threshold { return false }
    }
  }

  true
}

// Whether both sides of some bit moved as far as the threshold, which one key can't do.
pub fn Bucket.is_divided(self, threshold: Int) -> Bool {
  for at in 0..@ones.size {
    for bit in 0..8 {
      if min(@moved(at, bit, true), @moved(at, bit, false)) >= threshold { return true }
    }
  }

  false
}

// Reads each bit from the side that moved further, or returns none if there's a tie. That gives the
// key of a change that outweighs all the others together. Without one, it may give any key.
pub fn Bucket.spelled_key(self) -> List<u8>? {
  var key = List<u8>()
  for at in 0..@ones.size { key.push(try @spelled_byte(at)) }
  key
}

fn Bucket.spelled_byte(self, at: Int) -> u8? {
  require 0 <= at < @ones.size

  var byte: u8 = 0
  for bit in 0..8 {
    (set, clear) = (@moved(at, bit, true), @moved(at, bit, false))
    if set == clear { return none }
    if set > clear { byte |= u8(1) << bit }
  }

  byte
}

fn Bucket.moved(self, at: Int, bit: Bit, is_set: Bool) -> Int {
  require 0 <= at < @ones.size

  @side(at, bit, is_set).abs()
}

// Each bit splits the total in two sides: the keys that have it set, and those that don't.
fn Bucket.side(self, at: Int, bit: Bit, is_set: Bool) -> Int {
  require 0 <= at < @ones.size

  if is_set { @ones[at][bit] } else { @total - @ones[at][bit] }
}

pub fn signed(n: Int, sign: Sign) -> Int {
  match sign {
    :plus => n
    :minus => -n
  }
}

fn share(byte: u8, bit: Bit, amount: Count) -> Count {
  if has_bit(byte, bit) { amount } else { 0 }
}

fn has_bit(byte: u8, bit: Bit) -> Bool { (Int(byte) & (1 << bit)) != 0 }

fn is_count(n: Int) -> Bool { -max_count <= n <= max_count }
