// How much a period's volume grew since a baseline, as an exact fraction.

import ./bucket { Count, max_count }

// The top or the bottom of a growth. Its product with a count is under 2^124, so it fits an i128.
pub type Term = Int where 1 <= it <= max_count

// It's always in lowest terms, so equal fractions are equal values.
pub type Growth { pub readonly numerator: Term, pub readonly denominator: Term }

pub Growth is Equal

Growth is Shown {
  fn text(self) -> Text { "{@numerator}/{@denominator}" }
}

// A growth of 13/10 is a rise of 30%, and 1/7 makes an average day out of a week.
pub fn Growth.new(numerator: Term, denominator: Term) -> Growth {
  claim result.numerator * denominator == numerator * result.denominator
  claim every factor: Int {
    if factor > 1 {
      result.numerator % factor != 0 or result.denominator % factor != 0
    }
  }

  common = numerator.gcd(denominator)
  prove every factor: Int {
    if factor > 1 {
      numerator / common % factor != 0 or denominator / common % factor != 0
    }
  } by {
    no_factor_is_left(numerator, denominator, factor)
  }

  Growth { numerator: numerator / common, denominator: denominator / common }
}

// A bucket's total in the period, over its total in the baseline.
pub data Ratio { numerator: Count, denominator: Term }

// Returns the median, or the lower of the middle two, unless there's none or it isn't above zero.
pub fn median_growth(ratios: [Ratio]) -> Growth? {
  claim (result is not none) == is_mostly_positive(ratios)
  claim if result is some(growth) { is_median(ratios, growth.numerator, growth.denominator) }

  if ratios.is_empty() { return none }
  var sorted = copy ratios
  sorted.sort_with(is_less)
  middle = sorted[(sorted.size - 1) / 2]
  proof middle_is_median(sorted, ratios)
  proof median_has_the_sign_of_most(ratios, middle)
  growth = Growth.new(try Term.of(middle.numerator), middle.denominator)
  proof equal_fraction_is_median(ratios, middle, growth.numerator, growth.denominator)
  growth
}

fn is_less(a: Ratio, b: Ratio) -> Bool {
  i128(a.numerator) * b.denominator < i128(b.numerator) * a.denominator
}

// The claims are written in terms of these definitions.

// It's negative if the ratio is under the fraction, zero if they're equal, and otherwise positive.
pub spec fn Ratio.excess(self, numerator: Int, denominator: Int) -> Int {
  @numerator * denominator - numerator * @denominator
}

// Fewer than half of the ratios are under the fraction, and no more than half are over it.
pub spec fn is_median(ratios: [Ratio], numerator: Int, denominator: Int) -> Bool {
  2 * ratios.count(it => it.excess(numerator, denominator) < 0) < ratios.size
    and 2 * ratios.count(it => it.excess(numerator, denominator) > 0) <= ratios.size
}

// Whether there's a median, and it's above zero.
pub spec fn is_mostly_positive(ratios: [Ratio]) -> Bool {
  2 * ratios.count(it => it.numerator > 0) > ratios.size
}

// If a ratio is under one fraction, it's under any that's as large, and likewise if it's over.
proof fn order_carries(it: Ratio, top: Int, bottom: Int, other_top: Int, other_bottom: Int) {
  require bottom > 0, other_bottom > 0
  claim if top * other_bottom <= other_top * bottom and it.excess(top, bottom) < 0 {
    it.excess(other_top, other_bottom) < 0
  }

  claim if top * other_bottom >= other_top * bottom and it.excess(top, bottom) > 0 {
    it.excess(other_top, other_bottom) > 0
  }

  prove it.excess(other_top, other_bottom) * bottom
    == it.excess(top, bottom) * other_bottom
      + (top * other_bottom - other_top * bottom) * it.denominator
}

// The ratios that are under the middle one all come before it, and those over it come after.
proof fn middle_is_median(sorted: [Ratio], ratios: [Ratio]) {
  require sorted.size > 0, sorted.sorted(is_less), is_permutation(sorted, ratios)

  spec at = (sorted.size - 1) / 2
  spec top = sorted[at].numerator
  spec bottom = sorted[at].denominator
  claim is_median(ratios, top, bottom)

  prove every it in sorted[at..] { not (it.excess(top, bottom) < 0) }
  prove every it in sorted[..at + 1] { not (it.excess(top, bottom) > 0) }
  count_join(sorted[..at], sorted[at..], it => it.excess(top, bottom) < 0)
  count_join(sorted[..at + 1], sorted[at + 1..], it => it.excess(top, bottom) > 0)
  prove is_median(sorted, top, bottom)
}

proof fn median_has_the_sign_of_most(ratios: [Ratio], median: Ratio) {
  require is_median(ratios, median.numerator, median.denominator)
  claim (median.numerator > 0) == is_mostly_positive(ratios)

  (top, bottom) = (median.numerator, median.denominator)
  if top > 0 {
    prove ratios.count(it => it.numerator > 0) + ratios.count(it => it.excess(top, bottom) < 0)
      >= ratios.size
  }
}

proof fn equal_fraction_is_median(ratios: [Ratio], median: Ratio, top: Int, bottom: Int) {
  require is_median(ratios, median.numerator, median.denominator)
  require bottom > 0, median.excess(top, bottom) == 0
  claim is_median(ratios, top, bottom)

  prove every it in ratios {
    (it.excess(top, bottom) < 0) == (it.excess(median.numerator, median.denominator) < 0)
      and (it.excess(top, bottom) > 0) == (it.excess(median.numerator, median.denominator) > 0)
  } by {
    order_carries(it, top, bottom, median.numerator, median.denominator)
    order_carries(it, median.numerator, median.denominator, top, bottom)
  }
}

// If most of the ratios equal a positive fraction, nothing else is their median.
pub proof fn majority_is_median(ratios: [Ratio], top: Int, bottom: Int) {
  require top > 0, bottom > 0, 2 * ratios.count(it => it.excess(top, bottom) == 0) > ratios.size
  claim is_mostly_positive(ratios)

  claim every growth: Growth {
    if is_median(ratios, growth.numerator, growth.denominator) {
      growth.numerator * bottom == top * growth.denominator
    }
  } by {
    (n, d) = (growth.numerator, growth.denominator)
    prove every it in ratios {
      if it.excess(top, bottom) == 0 {
        (it.excess(n, d) < 0) == (top * d < n * bottom)
          and (it.excess(n, d) > 0) == (top * d > n * bottom)
      }
    } by {
      prove it.excess(n, d) * bottom == (top * d - n * bottom) * it.denominator
    }
  }
}

// A factor that was left would make a common divisor that's greater than the greatest.
proof fn no_factor_is_left(a: Term, b: Term, factor: Int) {
  require factor > 1

  spec common = a.gcd(b)
  claim a / common % factor != 0 or b / common % factor != 0

  if a / common % factor == 0 and b / common % factor == 0 {
    divisors_multiply(a, common, factor)  // Then `common * factor` would divide a.
    divisors_multiply(b, common, factor)  // It would divide b too.
  }
}

proof fn divisors_multiply(n: Int, first: Int, second: Int) {
  require n > 0, first > 0, second > 0, n % first == 0, n / first % second == 0
  claim n % (first * second) == 0 and first * second <= n
}
