// How much a period's volume grew since a baseline, as an exact fraction.

import ./bucket { max_count }

// The top or the bottom of a growth. Its product with a count is under 2^124, so it fits an i128.
pub type Term = Int where 1 <= it <= max_count

// It's always in lowest terms, so equal fractions are equal values.
pub type Growth { pub readonly numerator: Term, pub readonly denominator: Term }

pub Growth is Equal

Growth is Shown {
  fn text(self) -> Text { "{@numerator}/{@denominator}" }
}

// A growth of 13/10 is a rise of 30%, and 1/7 makes an average day out of a week.
pub fn Growth.new(numerator: Term, denominator: Term) -> Growth {
  claim result.numerator * denominator == numerator * result.denominator
  claim every factor: Int {
    if factor > 1 {
      result.numerator % factor != 0 or result.denominator % factor != 0
    }
  }

  common = numerator.gcd(denominator)
  prove every factor: Int {
    if factor > 1 {
      numerator / common % factor != 0 or denominator / common % factor != 0
    }
  } by {
    no_factor_is_left(numerator, denominator, factor)
  }

  Growth { numerator: numerator / common, denominator: denominator / common }
}

// A factor that was left would make a common divisor that's greater than the greatest.
proof fn no_factor_is_left(a: Term, b: Term, factor: Int) {
  require factor > 1

  spec common = a.gcd(b)
  claim a / common % factor != 0 or b / common % factor != 0

  if a / common % factor == 0 and b / common % factor == 0 {
    divisors_multiply(a, common, factor)
    divisors_multiply(b, common, factor)
    prove common % (common * factor) == 0
    prove common < common * factor
  }
}

proof fn divisors_multiply(n: Int, first: Int, second: Int) {
  require n > 0, first > 0, second > 0, n % first == 0, n / first % second == 0
  claim n % (first * second) == 0 and first * second <= n

  prove n == n / first / second * (first * second)
}
