// One bucket of a comparison, whose counters are exact fractions.

import ./bucket { Bit, Bucket, Count, Counters, Estimate, Part, max_count }
import ./growth { Growth, Term }

// A count times a term. The difference of any two fits in an i128.
type Numerator = i128 where -(1 << 124) < it < 1 << 124

// These are a Bucket's counters, each times the denominator.
pub type FractionBucket { denominator: Term, total: Numerator, ones: List<[Numerator; 8]> }
  claim is_in_range(@total, @denominator)
  claim every counters in @ones {
    every counter in counters { is_in_range(counter, @denominator) }
  }

// Subtracts the baseline's counters, times the growth, from the period's. Returns none on an
// overflow.
pub fn FractionBucket.between(period: Bucket, baseline: Bucket, growth: Growth) -> FractionBucket? {
  require baseline.ones.size == period.ones.size
  claim (result is not none) == can_compare(period, baseline, growth)
  claim if result is some(it) {
    it.key_size() == period.ones.size and it.denominator() == growth.denominator
  }

  claim if result is some(it) {
    every part: Part {
      it.counter(part) == change_numerator(period.counter(part), baseline.counter(part), growth)
    }
  }

  total = try change_of(period.total, baseline.total, growth)
  var ones = List.filled(period.ones.size, [Numerator(0); 8])
  for at in 0..ones.size {
    var counters = [Numerator(0); 8]
    for bit in 0..8 {
      counters[bit] = try change_of(period.ones[at][bit], baseline.ones[at][bit], growth)
    }

    ones[at] = counters
  }

  FractionBucket { denominator: growth.denominator, total, ones }
}

// Only the change has to be in range. The baseline times the growth may be far outside it.
fn change_of(count: Count, baseline: Count, growth: Growth) -> Numerator? {
  claim (result is not none) == change_fits(count, baseline, growth)
  claim if result is some(change) { change == change_numerator(count, baseline, growth) }

  change = i128(count) * growth.denominator - i128(baseline) * growth.numerator
  if change.abs() <= i128(max_count) * growth.denominator { Numerator(change) } else { none }
}

pub FractionBucket is Counters {
  fn key_size(self) -> Size { @ones.size }
  fn numerator_of(self, whole: Int) -> i128 { i128(whole) * @denominator }
  fn total_numerator(self) -> i128 { @total }

  fn side(self, at: Int, bit: Bit, value: Bool) -> i128 {
    if value { @ones[at][bit] } else { @total - @ones[at][bit] }
  }

  fn total_moved(self) -> i128 { @total.abs() }
  fn moved(self, at: Int, bit: Bit, value: Bool) -> i128 { @side(at, bit, value).abs() }

  fn rounded_side(self, at: Int, bit: Bit, value: Bool) -> Estimate {
    Estimate(@side(at, bit, value) / @denominator)
  }

  spec fn counter(self, part: Part) -> Int {
    match part {
      :total => @total
      :ones(at, bit) => if at < @ones.size { @ones[at][bit] } else { 0 }
    }
  }

  spec fn denominator(self) -> Int { @denominator }
}

// The claims are written in terms of these definitions.

// A count less the growth times its baseline, all times the growth's denominator.
pub spec fn change_numerator(count: Int, baseline: Int, growth: Growth) -> Int {
  count * growth.denominator - baseline * growth.numerator
}

// Whether a fraction is no further from zero than 2^62 - 1.
spec fn is_in_range(numerator: Int, denominator: Int) -> Bool {
  numerator.abs() <= ((1 << 62) - 1) * denominator
}

pub spec fn change_fits(count: Int, baseline: Int, growth: Growth) -> Bool {
  is_in_range(change_numerator(count, baseline, growth), growth.denominator)
}

pub spec fn can_compare(period: Bucket, baseline: Bucket, growth: Growth) -> Bool {
  baseline.ones.size == period.ones.size
    and change_fits(period.total, baseline.total, growth)
    and every at in 0..period.ones.size {
      every bit in 0..8 {
        change_fits(period.ones[at][bit], baseline.ones[at][bit], growth)
      }
    }
}
