// Times each call, and shows how many planted changes are found as the sketch gets wider, in a
// period that grew, and just over the threshold.
import movers { Dimension, Report, Shape, Sketch }
import random

const keys = 1_000_000
const planted = 200
const threshold = 1000
const seeds = 20

// Every key's count wobbles by up to 10. The first few also rise or fall, by 1,500 or more.
fn planted_change(n: Int) -> Int {
  if n >= planted { 0 } else if n % 2 == 0 { 1500 + 50 * n } else { -1500 - 50 * n }
}

fn key_of(n: Size) -> [u8; 8] { (u64(n) *% 0x9e37_79b9_7f4a_7c15).be_bytes() }

fn measure(columns: Dimension) {
  var earlier = Sketch.new(1, Shape { key_size: 8, columns })
  var later = copy earlier, rng = random.new(1)
  start = Clock.monotonic()
  for n in 0..keys {
    earlier.add(key_of(n), 20_000)
    later.add(key_of(n), 20_000 + planted_change(n) + rng.between(-10, 10))
  }

  added = Clock.monotonic()
  changes = later.minus(earlier)
  subtracted = Clock.monotonic()
  report = changes.report(threshold)
  reported = Clock.monotonic()

  Console.print("{columns} columns")
  Console.print(
    "  add {(added - start).micros() * 1000 / (2 * keys)}ns, "
      + "minus {subtracted - added}, report {reported - subtracted}"
  )
  Console.print("  {score(report)}")
}

// The same changes, on top of a rise of 30% in every key.
fn measure_grown() {
  var earlier = Sketch.new(1, Shape { key_size: 8 })
  var later = copy earlier, rng = random.new(1)
  for n in 0..keys {
    earlier.add(key_of(n), 20_000)
    later.add(key_of(n), 26_000 + planted_change(n) + rng.between(-10, 10))
  }

  start = Clock.monotonic()
  growth = later.measure_growth(earlier)
  measured = Clock.monotonic()
  comparison = later.compare(earlier, growth)
  compared = Clock.monotonic()
  report = comparison.report(threshold)
  reported = Clock.monotonic()

  Console.print("{earlier.shape.columns} columns, after a rise of 30%")
  Console.print(
    "  measure_growth {measured - start}, compare {compared - measured}, "
      + "report {reported - compared}"
  )
  Console.print("  subtracted: {score(later.minus(earlier).report(threshold))}")
  Console.print("  compared at the measured {growth}: {score(report)}")
}

// Plants changes of one size. How many are listed varies with the seed, so one seed can't say.
fn measure_shares() {
  wobbles = List.filled_by(seeds, at => {
    var sketch = Sketch.new(u64(at + 1), Shape { key_size: 8 }), rng = random.new(1)
    for n in 0..keys { sketch.add(key_of(n), rng.between(-10, 10)) }
    sketch
  })

  Console.print("Changes of one size, with seeds 1 to {seeds}")
  for size in [1100, 1200, 1300, 1400, 1500, 2000] {
    found = wobbles.map(wobble => count_found(wobble, size))
    share = F64(100 * found.sum()) / F64(seeds * planted)
    Console.print("  {size}: found {share.to_fixed(1)}%, and of {planted} by seed {found}")
  }
}

fn count_found(take sketch: Sketch, size: Int) -> Int {
  for n in 0..planted { sketch.add(key_of(n), size * planted_change(n).sign()) }
  report = sketch.report(threshold)
  List
    .filled_by(planted, n => {
      listed = if planted_change(n) > 0 { report.risers } else { report.fallers }
      listed.any(mover => mover.key == key_of(n))
    })
    .count(is_listed => is_listed)
}

fn score(report: Report) -> Text {
  truth = Map.of_pairs(List.filled_by(planted, n => (copy key_of(n)[..], planted_change(n))))
  listed = report.risers + report.fallers
  errors = listed.filter_map(mover => ((try truth.get(mover.key)) - mover.change).abs())
  "found {errors.size} of {planted}, {listed.size - errors.size} false, "
    + "median error {errors.sorted().get(errors.size / 2) else 0}, {report.crowded_buckets} crowded"
}

fn main() {
  for columns in [64, 256, 1024, 4096] { measure(columns) }
  measure_grown()
  measure_shares()
}
