// One bucket of a sketch: a total, and a counter for each bit of the key.

import bytes { Bytes }

// The sum or difference of any two counts fits in an Int, so it can be tested before it's stored.
pub const max_count = (1 << 62) - 1

pub type Count = Int where -max_count <= it <= max_count

// One side of a bit is a total less a counter, so it can go twice as far as a Count.
pub type Estimate = Int where -2 * max_count <= it <= 2 * max_count

pub table Sign | factor: Int {
  plus         | 1
  minus        | -1
}

pub type Bit = Int where 0 <= it < 8

// ones[at][bit] is the part of the total that came from keys with that bit set in byte `at`. Those
// are Ints and not Counts, because a range test on each store keeps `add` from being vectorized.
pub type Bucket { pub readonly total: Count, pub readonly ones: List<[Int; 8]> }
  claim every counters in @ones {
    every counter in counters { is_count(counter) }
  }

pub Bucket is Bytes

pub fn Bucket.new(key_size: Size) -> Bucket {
  claim result.ones.size == key_size
  claim every part: Part { result.counter(part) == 0 }

  Bucket { total: 0, ones: List.filled(key_size, [0; 8]) }
}

// Starts to load the counters into the processor's cache.
pub fn Bucket.prefetch(self) {
  for at in 0..@ones.size { @ones.prefetch(at) }
}

// Whether every counter would still be a Count after `add`.
pub simd fn Bucket.has_room(self, key: [u8], amount: Count) -> Bool {
  require key.size == @ones.size
  claim result == @can_hold(key, amount)

  var overflows = [0; 8]
  for at, byte in key {
    invariant every b in 0..8 {
      (overflows[b] == 0) == every a in 0..at { is_count(@ones[a][b] + share(key[a], b, amount)) }
    }

    counters = @ones[at]
    for bit in 0..8 {
      sum = counters[bit] +% share(byte, bit, amount)
      overflows[bit] |= Int(sum < -max_count) | Int(sum > max_count)
    }
  }

  is_count(@total + amount) and overflows.all(flag => flag == 0)
}

// The additions are unguarded so that they can be vectorized. The claim shows that none wraps.
pub simd fn Bucket.add(edit self, key: [u8], amount: Count) {
  require key.size == @ones.size
  proved require @can_hold(key, amount)
  claim @ones.size == key.size
  claim every part: Part {
    @counter(part) == (old self).counter(part) + if feeds(key, part) { amount } else { 0 }
  }

  @total += amount
  for at, byte in key {
    invariant every a in 0..key.size {
      every b in 0..8 {
        @ones[a][b] == (old @ones)[a][b] + if a < at { share(key[a], b, amount) } else { 0 }
      }
    }

    edit counters = @ones[at]
    for bit in 0..8 { counters[bit] = counters[bit] +% share(byte, bit, amount) }
  }
}

// Adds another bucket's counters to this one's, or subtracts them. Returns none on an overflow.
pub fn Bucket.combined(self, other: Bucket, sign: Sign) -> Bucket? {
  require other.ones.size == @ones.size
  claim (result is not none) == @can_combine(other, sign)
  claim if result is some(bucket) {
    bucket.ones.size == @ones.size and every part: Part {
      bucket.counter(part) == @counter(part) + sign.factor * other.counter(part)
    }
  }

  total = try Count.of(@total + sign.factor * other.total)
  var ones = copy @ones
  for at in 0..ones.size {
    var counters = [0; 8]
    for bit in 0..8 {
      counters[bit] = try Count.of(@ones[at][bit] + sign.factor * other.ones[at][bit])
    }

    ones[at] = counters
  }

  Bucket { total, ones }
}

// What it takes to read a bucket. Its counters are fractions with one denominator, so they can be
// compared exactly, by their numerators.
//
// A *goal* is a threshold with a sign. A count reaches it by going at least as far from zero, in
// the same direction.
internal trait Counters {
  // Each kind of bucket has its own, since an i128 would make a Bucket twice as slow to read.
  type Numerator: Number

  key_size(self) -> Size uses nothing
  numerator_of(self, whole: Int) -> Self.Numerator uses nothing
  total_numerator(self) -> Self.Numerator uses nothing

  // Each bit splits the total in two sides: the keys that have it set, and those that don't.
  side(self, at: Int, bit: Bit, value: Bool) -> Self.Numerator uses nothing
    proved require 0 <= at < @key_size()

  // How far the total, or a side, is from zero.
  total_moved(self) -> Self.Numerator uses nothing

  moved(self, at: Int, bit: Bit, value: Bool) -> Self.Numerator uses nothing
    proved require 0 <= at < @key_size()

  // Rounds toward zero, so the result reaches a whole number exactly when the side does.
  rounded_side(self, at: Int, bit: Bit, value: Bool) -> Estimate uses nothing
    proved require 0 <= at < @key_size()
    claim every goal: Int {
      if goal != 0 {
        goes_as_far(result, goal) == @side_reaches(at, bit, value, goal)
      }
    }

  // The claims are about these: a counter's value is `counter(part) / denominator()`.
  spec counter(self, part: Part) -> Int
  spec denominator(self) -> Int
}

pub Bucket is Counters {
  fn key_size(self) -> Size { @ones.size }
  fn numerator_of(self, whole: Int) -> Int { whole }
  fn total_numerator(self) -> Int { @total }

  fn side(self, at: Int, bit: Bit, value: Bool) -> Int {
    if value { @ones[at][bit] } else { @total - @ones[at][bit] }
  }

  fn total_moved(self) -> Int { @total.abs() }
  fn moved(self, at: Int, bit: Bit, value: Bool) -> Int { @side(at, bit, value).abs() }
  fn rounded_side(self, at: Int, bit: Bit, value: Bool) -> Estimate { @side(at, bit, value) }

  spec fn counter(self, part: Part) -> Int {
    match part {
      :total => @total
      :ones(at, bit) => if at < @ones.size { @ones[at][bit] } else { 0 }
    }
  }

  spec fn denominator(self) -> Int { 1 }
}

// Whether every count that the key belongs to moved at least as far as the goal, and the same way.
// The total alone would let any key borrow the support of a large neighbor.
internal fn Counters.supports(self, key: [u8], goal: Int) -> Bool {
  require key.size == @key_size()
  claim result == @backs(key, goal)

  goal_numerator = @numerator_of(goal)
  for at, byte in key {
    for bit in 0..8 {
      if not reaches(@side(at, bit, has_bit(byte, bit)), goal_numerator) { return false }
    }
  }

  reaches(@total_numerator(), goal_numerator)
}

fn reaches<N: Number>(count: N, goal: N) -> Bool {
  if goal > 0 { count >= goal } else { count <= goal }
}

// What this bucket says of a key's change: the key's own side of its clearest bit, rounded.
internal fn Counters.figure(self, key: [u8]) -> Estimate {
  require key.size == @key_size(), key.size > 0
  claim every goal: Int {
    if goal != 0 { goes_as_far(result, goal) == @figure_reaches(key, goal) }
  }

  (at, bit) = @clearest_bit(key)
  @rounded_side(at, bit, has_bit(key[at], bit))
}

// Finds the bit whose other side is furthest from zero, since that parts the key from the most of
// its neighbors' change. A tie goes to the earliest byte, and then to its lowest bit.
fn Counters.clearest_bit(self, key: [u8]) -> (Size, Bit) {
  require key.size > 0
  proved require key.size == @key_size()
  claim result.0 < key.size  // An importer's check of `figure` only uses short claims.
  claim @is_clearest(key, result.0, result.1)

  var clearest: (Size, Bit) = (0, 0)
  var furthest = @moved(0, 0, not has_bit(key[0], 0))
  for at, byte in key {
    invariant clearest.0 < key.size
      and furthest == @moved(clearest.0, clearest.1, not is_set(key[clearest.0], clearest.1))
    invariant @is_clearest_before(key, clearest.0, clearest.1, 8 * at)

    for bit in 0..8 {
      invariant clearest.0 < key.size
        and furthest == @moved(clearest.0, clearest.1, not is_set(key[clearest.0], clearest.1))
      invariant @is_clearest_before(key, clearest.0, clearest.1, 8 * at + bit)

      other_side = @moved(at, bit, not has_bit(byte, bit))
      if other_side > furthest {
        clearest = (at, bit)
        furthest = other_side
      }
    }
  }

  clearest
}

// Whether nothing here moved as far as the threshold. The total alone can't say, since a riser and
// a faller may cancel in it.
internal fn Counters.is_quiet(self, threshold: Int) -> Bool {
  claim result == @stays_under(threshold)

  limit = @numerator_of(threshold)
  if @total_moved() >= limit { return false }
  for at in 0..@key_size() {
    for bit in 0..8 {
      if max(@moved(at, bit, true), @moved(at, bit, false)) >= limit { return false }
    }
  }

  true
}

// Whether both sides of some bit moved as far as the threshold, which one key can't do.
internal fn Counters.is_divided(self, threshold: Int) -> Bool {
  claim result == @moves_on_both_sides(threshold)

  limit = @numerator_of(threshold)
  for at in 0..@key_size() {
    for bit in 0..8 {
      if min(@moved(at, bit, true), @moved(at, bit, false)) >= limit { return true }
    }
  }

  false
}

// Reads each bit from the side that moved further, or returns none if there's a tie. That gives the
// key of a change that outweighs all the others together. Without one, it may give any key.
internal fn Counters.spelled_key(self) -> List<u8>? {
  claim if result is some(key) { @spells(key) }
  claim every key: List<u8> {
    if @spells(key) { result == some(key) }
  }

  var key = List<u8>()
  for at in 0..@key_size() {
    invariant key.size == at and every a in 0..at { @spells_byte(a, key[a]) }
    invariant every a in 0..at {
      every other: u8 {
        if @spells_byte(a, other) { other == key[a] }
      }
    }

    key.push(try @spelled_byte(at))
  }

  key
}

fn Counters.spelled_byte(self, at: Int) -> u8? {
  proved require 0 <= at < @key_size()
  claim if result is some(byte) { @spells_byte(at, byte) }
  claim every byte: u8 {
    if @spells_byte(at, byte) { result == some(byte) }
  }

  var byte: u8 = 0
  for bit in 0..8 {
    (set, clear) = (@moved(at, bit, true), @moved(at, bit, false))
    if set == clear { return none }
    if set > clear { byte |= u8(1) << bit }
  }

  byte
}

fn share(byte: u8, bit: Bit, amount: Count) -> Count {
  if has_bit(byte, bit) { amount } else { 0 }
}

fn has_bit(byte: u8, bit: Bit) -> Bool {
  claim result == is_set(byte, bit)

  (Int(byte) & (1 << bit)) != 0
}

fn is_count(n: Int) -> Bool {
  claim result == fits(n)

  -max_count <= n <= max_count
}

// The claims are written in terms of these definitions.

// Names one of a bucket's counters.
pub type Part = total | ones(Size, Bit)

// Whether a counter includes a key's amounts, if the key is in its bucket.
pub spec fn feeds(key: [u8], part: Part) -> Bool {
  match part {
    :total => true
    :ones(at, bit) => at < key.size and is_set(key[at], bit)
  }
}

pub spec fn is_set(byte: u8, bit: Bit) -> Bool { (byte >> bit) % 2 == 1 }

pub spec fn fits(n: Int) -> Bool { -(1 << 62) < n < 1 << 62 }

pub spec fn Bucket.can_hold(self, key: [u8], amount: Int) -> Bool {
  key.size == @ones.size and fits(@total + amount) and every at in 0..key.size {
    every bit in 0..8 {
      if is_set(key[at], bit) { fits(@ones[at][bit] + amount) }
    }
  }
}

pub spec fn Bucket.can_combine(self, other: Bucket, sign: Sign) -> Bool {
  other.ones.size == @ones.size
    and fits(@total + sign.factor * other.total)
    and every at in 0..@ones.size {
      every bit in 0..8 { fits(@ones[at][bit] + sign.factor * other.ones[at][bit]) }
    }
}

// The part of the total that came from keys whose bit has the given value.
internal spec fn Counters.total_where(self, at: Size, bit: Bit, value: Bool) -> Int {
  if value { @counter(:ones(at, bit)) } else { @counter(:total) - @counter(:ones(at, bit)) }
}

internal spec fn Counters.total_reaches(self, goal: Int) -> Bool {
  goes_as_far(@counter(:total), goal * @denominator())
}

internal spec fn Counters.side_reaches(self, at: Size, bit: Bit, value: Bool, goal: Int) -> Bool {
  goes_as_far(@total_where(at, bit, value), goal * @denominator())
}

// How far from zero the side of a bit is that a key isn't on.
internal spec fn Counters.other_side_moved(self, key: [u8], at: Size, bit: Bit) -> Int {
  if at < key.size { @total_where(at, bit, not is_set(key[at], bit)).abs() } else { 0 }
}

// Whether a bit's other side is further from zero than every earlier bit's, and as far as the rest.
internal spec fn Counters.is_clearest(self, key: [u8], at: Size, bit: Bit) -> Bool {
  @is_clearest_before(key, at, bit, 8 * key.size)
}

// The same, but of the later bits it only looks at those among the key's first `end`.
spec fn Counters.is_clearest_before(self, key: [u8], at: Size, bit: Bit, end: Int) -> Bool {
  at < key.size and every a in 0..key.size {
    every b in 0..8 {
      if 8 * a + b < 8 * at + bit {
        @other_side_moved(key, a, b) < @other_side_moved(key, at, bit)
      } else if 8 * a + b < end {
        @other_side_moved(key, a, b) <= @other_side_moved(key, at, bit)
      }
    }
  }
}

// Whether the key's own side of its clearest bit goes as far as a goal, before any rounding.
internal spec fn Counters.figure_reaches(self, key: [u8], goal: Int) -> Bool {
  opaque

  any at in 0..key.size {
    any bit in 0..8 {
      @is_clearest(key, at, bit) and @side_reaches(at, bit, is_set(key[at], bit), goal)
    }
  }
}

internal spec fn Counters.backs(self, key: [u8], goal: Int) -> Bool {
  @total_reaches(goal) and every at in 0..key.size {
    every bit in 0..8 {
      goes_as_far(@total_where(at, bit, is_set(key[at], bit)), goal * @denominator())
    }
  }
}

pub spec fn goes_as_far(count: Int, goal: Int) -> Bool { 0 < goal <= count or count <= goal <= 0 }

internal spec fn Counters.stays_under(self, threshold: Int) -> Bool {
  @counter(:total).abs() < threshold * @denominator() and every at in 0..@key_size() {
    every bit in 0..8 {
      @total_where(at, bit, true).abs() < threshold * @denominator()
        and @total_where(at, bit, false).abs() < threshold * @denominator()
    }
  }
}

internal spec fn Counters.moves_on_both_sides(self, threshold: Int) -> Bool {
  any at in 0..@key_size() {
    any bit in 0..8 {
      @total_where(at, bit, true).abs() >= threshold * @denominator()
        and @total_where(at, bit, false).abs() >= threshold * @denominator()
    }
  }
}

// Whether the key is on the side that moved further, for every bit.
internal spec fn Counters.spells(self, key: [u8]) -> Bool {
  key.size == @key_size() and every at in 0..key.size { @spells_byte(at, key[at]) }
}

internal spec fn Counters.spells_byte(self, at: Size, byte: u8) -> Bool {
  every bit in 0..8 {
    @total_where(at, bit, is_set(byte, bit)).abs()
      > @total_where(at, bit, not is_set(byte, bit)).abs()
  }
}

// Some bit is the clearest, so a figure goes as far as all of the key's own sides do, and no
// further than one of them does.
internal proof fn figure_is_an_own_side<B: Counters>(it: B, key: [u8], goal: Int) {
  require key.size == it.key_size(), key.size > 0
  claim if it.backs(key, goal) { it.figure_reaches(key, goal) }
  claim any at in 0..key.size {
    any bit in 0..8 {
      it.is_clearest(key, at, bit)
        and it.figure_reaches(key, goal) == it.side_reaches(at, bit, is_set(key[at], bit), goal)
    }
  }

  some_bit_is_clearest(it, key, 8 * key.size)
}

proof fn some_bit_is_clearest<B: Counters>(it: B, key: [u8], end: Int) {
  require key.size > 0, 0 <= end <= 8 * key.size
  claim any at in 0..key.size {
    any bit in 0..8 { it.is_clearest_before(key, at, bit, end) }
  }

  decreases end

  if end == 0 {
    prove it.is_clearest_before(key, 0, 0, end)
  } else {
    // Either the clearest bit so far still is, or the new one is.
    some_bit_is_clearest(it, key, end - 1)
  }
}

// If a bucket holds just a key's change and one neighbor's, the clearest bit parts the two.
internal proof fn one_neighbor_is_parted<B: Counters>(
  it: B,
  key: [u8],
  own: Int,
  neighbor: [u8],
  theirs: Int,
  goal: Int,
) {
  require key.size == it.key_size(), key.size > 0, neighbor.size == key.size
  require neighbor != key or theirs == 0
  require every part: Part {
    it.counter(part)
      == (if feeds(key, part) { own } else { 0 }) + if feeds(neighbor, part) { theirs } else { 0 }
  }

  claim it.figure_reaches(key, goal) == goes_as_far(own, goal * it.denominator())

  prove every at in 0..key.size {
    every bit in 0..8 {
      is_parted = is_set(key[at], bit) != is_set(neighbor[at], bit)
      it.other_side_moved(key, at, bit) == (if is_parted { theirs.abs() } else { 0 })
        and it.total_where(at, bit, is_set(key[at], bit))
          == own + if is_parted { 0 } else { theirs }
    }
  } by {
    // Both sides of a bit come from these two counters.
    prove it.counter(:total) == own + theirs
  }

  keys_part(key, neighbor)
  figure_is_an_own_side(it, key, goal)
}

// Two keys are on opposite sides of some bit.
pub proof fn keys_part(a: [u8], b: [u8]) {
  require a.size == b.size
  claim if a != b {
    any at in 0..a.size {
      any bit in 0..8 { is_set(a[at], bit) != is_set(b[at], bit) }
    }
  }
}

// A bucket holds nothing but its counters.
pub proof fn counters_decide(a: Bucket, b: Bucket) {
  require a.ones.size == b.ones.size, every part: Part { a.counter(part) == b.counter(part) }
  claim a == b

  prove a.counter(:total) == b.counter(:total)
  prove every at in 0..a.ones.size {
    every bit in 0..8 { a.ones[at][bit] == b.ones[at][bit] }
  } by {
    prove a.counter(:ones(at, bit)) == b.counter(:ones(at, bit))
  }
}
