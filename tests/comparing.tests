// Compares periods of different volume, as a caller would.
import bytes
import movers {
  Growth, Mismatch, Mover, NoMeasurableGrowth, Overflow, Report, Shape, Sketch, WrongKeySize,
}
import ./helpers { empty_report, key_of, mover, single_bucket, sketch_of, usual }

const a = 1
const b = 2
const c = 3
const d = 4
const e = 5

test "keys that all grew alike report nothing" {
  baseline = sketch_of([(a, 1_000_000), (b, 700), (c, 5000), (d, 200)])
  period = sketch_of([(a, 1_300_000), (b, 910), (c, 6500), (d, 260)])
  growth = period.measure_growth(baseline)
  expect (growth.numerator, growth.denominator) == (13, 10)
  comparison = period.compare(baseline, growth)
  expect comparison.report(1) == empty_report
  expect comparison.estimate(key_of(a)) == 0
}

test "a flood doesn't change the growth, and a key that stood still is a faller" {
  baseline = sketch_of([(a, 1_000_000), (b, 700), (c, 5000), (d, 200)])
  period = sketch_of([(a, 1_300_000), (b, 700), (c, 6500), (d, 260), (e, 50_000_000)])
  growth = period.measure_growth(baseline)
  expect growth == Growth.new(13, 10)
  expect period.compare(baseline, growth).report(100)
    == Report { ..empty_report, risers: [mover(e, 50_000_000)], fallers: [mover(b, -210)] }
}

test "the growth is the lower of the middle two" {
  baseline = sketch_of([(a, 100), (b, 100), (c, 100), (d, 100)])
  period = sketch_of([(a, 100), (b, 200), (c, 300), (d, 400)])
  growth = period.measure_growth(baseline)
  expect growth == Growth.new(2, 1)
  expect period.compare(baseline, growth).report(100)
    == Report { ..empty_report, risers: [mover(d, 200), mover(c, 100)], fallers: [mover(a, -100)] }
}

test "no growth can be measured without a bucket above zero, or a median above zero" {
  (now, then) = each((5, 0), (0, 5), (0, 0), (-5, 5), (-5, -5))
  expect sketch_of([(a, now)]).measure_growth(sketch_of([(a, then)])) fails NoMeasurableGrowth {}
}

expect "{NoMeasurableGrowth {}}" == "no growth can be measured"

test "buckets that fell to zero or below count toward the median" {
  baseline = sketch_of([(a, 100), (b, 100), (c, 100)])
  period = sketch_of([(a, each(0, -500)), (b, 200), (c, 300)])
  expect period.measure_growth(baseline) == Growth.new(2, 1)
  expect sketch_of([(c, 300)]).measure_growth(baseline) fails NoMeasurableGrowth {}
}

// README.md warns of this.
test "if most buckets hold real movers, they set the growth, and a steady key is blamed" {
  baseline = sketch_of([(a, 100), (b, 100), (c, 100)])
  period = sketch_of([(a, 100), (b, 500), (c, 500)])
  expect period.compare(baseline, period.measure_growth(baseline)).report(100)
    == Report { ..empty_report, fallers: [mover(a, -400)] }
}

// README.md warns of this. The small keys grew by 30% in all, but most of them stayed at 1.
test "tiny counts can hide the growth, and a key that followed it is blamed" {
  baseline = sketch_of(List.filled_by(100, n => (10 + n, 1)) + [(a, 10_000)])
  period = sketch_of(List.filled_by(100, n => (10 + n, if n < 30 { 2 } else { 1 })) + [(a, 13_000)])
  growth = period.measure_growth(baseline)
  expect growth == Growth.new(1, 1)
  expect period.compare(baseline, growth).report(100)
    == Report { ..empty_report, risers: [mover(a, 3000)] }
}

// README.md warns of this. Rounding the small keys' counts puts the growth just over 13/10.
test "a slight error in the measured growth blames a very large key" {
  set_time_limit(120s)
  var baseline = sketch_of([(0, 100_000_000)]), period = sketch_of([(0, 130_000_000)])
  for n in 1..=50_000 {
    count = 1000 + n % 1000
    baseline.add(key_of(n), count)
    period.add(key_of(n), (13 * count + 5) / 10)
  }

  growth = period.measure_growth(baseline)
  expect growth == Growth.new(47_225, 36_326)
  expect period.compare(baseline, growth).report(1000)
    == Report { ..empty_report, fallers: [mover(0, -3304)] }
  expect period.compare(baseline, Growth.new(13, 10)).report(1000) == empty_report
}

// Each of the first 3,500 keys has a burst on one day of the week. Every day has the same volume.
fn bursty_day(day: Int, shape: Shape) -> Sketch {
  counts = List.filled_by(10_000, i => {
    n = i + 1
    (n, if n <= 3500 and n % 7 == day { 5000 } else { 200 })
  })

  sketch_of([(0, 100_000)] + counts, shape)
}

fn bursty_week(shape: Shape) -> Sketch {
  var week = sketch_of([], shape)
  for day in 0..7 { week = week.plus(bursty_day(day, shape)) }
  week
}

// README.md warns of this. Most buckets hold a burst in the week, and none today.
test "bursts make a day look small against its week, unless the growth is given" {
  set_time_limit(120s)
  (today, week) = (bursty_day(0, usual), bursty_week(usual))
  growth = today.measure_growth(week)
  expect growth == Growth.new(1, 11)
  expect today.compare(week, growth).report(25_000)
    == Report { ..empty_report, risers: [mover(0, 36_072)] }
  expect today.compare(week, Growth.new(1, 7)).report(25_000) == empty_report
}

test "with more columns, bursts don't mislead the measured growth" {
  set_time_limit(120s)
  wide = Shape { ..usual, columns: 65_536 }
  expect bursty_day(0, wide).measure_growth(bursty_week(wide)) == Growth.new(1, 7)
}

// As floats, these three growths are all 1.
test "growths that are very close are told apart" {
  n = movers.max_count - 3
  (first, second, third) = each((1, 2, 3), (2, 3, 1), (3, 1, 2))
  period = sketch_of([(a, n + first), (b, n + second), (c, n + third)])
  expect period.measure_growth(sketch_of([(a, n), (b, n), (c, n)])) == Growth.new(n + 2, n)
}

test "30 new keys are found exactly among 100,000 that grew" {
  set_time_limit(120s)
  var baseline = sketch_of([]), period = sketch_of([])
  for n in 1..=100_000 {
    baseline.add(key_of(n), 10 * (200_000 / n))
    period.add(key_of(n), 13 * (200_000 / n))
  }

  arrivals = List.filled_by(30, i => mover(100_001 + i, 2100 + 100 * i))
  for it in arrivals { period.add(it.key, it.change) }
  growth = period.measure_growth(baseline)
  expect growth == Growth.new(13, 10)
  expect period.compare(baseline, growth).report(1000)
    == Report { risers: arrivals.reversed(), fallers: [], crowded_buckets: 3 }
}

// The changes are 99 1/3, 99 2/3 and -100 1/3.
test "today is compared with an average day, and the lists go by the rounded changes" {
  days = sketch_of([(a, 302), (b, 301), (c, 301)])
  comparison = sketch_of([(a, 200), (b, 200)]).compare(days, Growth.new(2, 6))
  fallers: List<Mover> = [mover(c, -100)]
  expect comparison.report(99)
    == Report { ..empty_report, risers: [mover(a, 99), mover(b, 99)], fallers }
  expect comparison.report(100) == Report { ..empty_report, fallers }
  expect comparison.estimate(key_of(b)) == 99
  expect comparison.report(101) == empty_report
}

test "only a change that's too large is an overflow, and not a large number along the way" {
  baseline = sketch_of([(a, 3_000_000_000_000_000_001)])
  period = sketch_of([(a, 4_000_000_000_000_000_000), (b, 7)])
  growth = Growth.new(4_000_000_000_000_000_000, 3_000_000_000_000_000_001)
  expect period.measure_growth(baseline) == growth
  expect period.compare(baseline, growth).report(7)
    == Report { ..empty_report, risers: [mover(b, 7)] }
  expect period.compare(baseline, Growth.new(2, 1)).report(7) == Report {
    ..empty_report,
    risers: [mover(b, 7)],
    fallers: [mover(a, -2_000_000_000_000_000_002)],
  }

  expect period.compare(baseline, Growth.new(3, 1)) fails Overflow {}
}

test "two halves that reach the threshold together crowd their bucket" {
  baseline = sketch_of([(a, 1), (b, 1)], single_bucket)
  comparison = sketch_of([], single_bucket).compare(baseline, Growth.new(1, 2))
  expect comparison.report(1) == Report { ..empty_report, crowded_buckets: 1 }
}

test "a period can be compared with an empty baseline" {
  comparison = sketch_of([(a, 5)]).compare(sketch_of([]), Growth.new(2, 1))
  expect comparison.report(1) == Report { ..empty_report, risers: [mover(a, 5)] }
}

test "a comparison doesn't follow later adds to its sketches" {
  var baseline = sketch_of([(a, 100)]), period = sketch_of([(a, 500)])
  comparison = period.compare(baseline, Growth.new(2, 1))
  period.add(key_of(a), 1000)
  baseline.add(key_of(b), 300)
  expect comparison.report(100) == Report { ..empty_report, risers: [mover(a, 300)] }
  expect period.compare(baseline, Growth.new(2, 1)).report(100)
    == Report { ..empty_report, risers: [mover(a, 1300)], fallers: [mover(b, -600)] }
}

test "a baseline of 64 rows can be saved, and then measured and compared against" {
  tall = Shape { ..usual, rows: 64 }
  saved = bytes.encode(sketch_of([(a, 100), (b, 200), (c, 300), (d, 400)], tall))
  baseline = bytes.try_decode<Sketch>(saved) else panic("it can't be read")
  period = sketch_of([(a, 200), (b, 400), (c, 600), (d, 50)], tall)
  growth = period.measure_growth(baseline)
  expect growth == Growth.new(2, 1)
  expect period.compare(baseline, growth).report(100)
    == Report { ..empty_report, fallers: [mover(d, -750)] }
}

test "a key of another size has no estimate" {
  comparison = sketch_of([]).compare(sketch_of([]), Growth.new(2, 1))
  expect comparison.estimate("abc") fails WrongKeySize { expected: 4, found: 3 }
}

// Comparing with this would overflow, and no growth could be measured from it.
fn hopeless_baseline(seed: u64, shape: Shape) -> Sketch {
  var baseline = Sketch.new(seed, shape)
  baseline.add(key_of(a), -movers.max_count)
  baseline
}

test "different seeds are refused before any other failure" {
  baseline =
    each(Sketch.new(2, usual), hopeless_baseline(2, usual), hopeless_baseline(2, single_bucket))

  expect sketch_of([(a, 5)]).compare(baseline, Growth.new(2, 1)) fails Mismatch.different_seeds
  expect sketch_of([(a, 5)]).measure_growth(baseline) fails Mismatch.different_seeds
}

test "different shapes are refused next" {
  baseline = hopeless_baseline(1, each(single_bucket, Shape { ..usual, rows: 4 }))
  expect sketch_of([(a, 5)]).compare(baseline, Growth.new(2, 1)) fails Mismatch.different_shapes
  expect sketch_of([(a, 5)]).measure_growth(baseline) fails Mismatch.different_shapes
}
