// Uses the package as a caller would, on thousands of keys. Consecutive keys share most of their
// bits, which is the hard case for telling them apart.
import movers { Mover, Shape, Sketch }
import random
import ./helpers { empty_report, key_of, usual }

const shape = Shape { ..usual, columns: 256 }

// Each of 5,000 keys wobbles by up to 10 around a steady count. Some change by much more.
fn changes_with(seed: u64, planted: Map<Int, Int>) -> Sketch {
  var earlier = Sketch.new(seed, shape), later = Sketch.new(seed, shape), rng = random.new(seed)
  for n in 0..5000 {
    steady = 10_000 + 1_000_000_000 / (n + 1)
    earlier.add(key_of(n), steady)
    later.add(key_of(n), steady + rng.between(-10, 10) + (planted.get(n) else 0))
  }

  later.minus(earlier)
}

test "rare keys that moved are found, and the common ones that held steady aren't" {
  planted = Map.of_pairs([(4000, 5000), (4001, 2000), (3333, 800), (4002, -4000), (2500, -900)])
  report = changes_with(u64(each(1..=3)), planted).report(500)
  expect report.risers.map(it => it.key.be32(0)) == [4000, 4001, 3333]
  expect report.fallers.map(it => it.key.be32(0)) == [4002, 2500]
  for mover in report.risers + report.fallers {
    change = planted.get(Int(mover.key.be32(0) else never)) else never
    expect (mover.change - change).abs() <= 100
  }
}

// The other keys' wobble holds some side of a bit under the threshold, so the rows don't support
// it.
test "a change just over the threshold doesn't look like a quiet period" {
  sign = each(1, -1)
  changes = changes_with(1, Map.of_pairs([(4000, sign * 520)]))
  expect sign * changes.estimate(key_of(4000)) >= 500
  report = changes.report(500)
  expect report.risers.is_empty() and report.fallers.is_empty()
  expect report.crowded_buckets > 0
}

// README.md warns of this. The riser outweighs its neighbors, but not by the threshold.
test "a small fall in every other key can hide a riser, with no crowded bucket" {
  set_time_limit(120s)
  var sketch = Sketch.new(1, usual)
  for n in 1..=100_000 {
    sketch.add(key_of(n), if n == 500 { 1200 } else { -7 })
  }

  expect sketch.report(1000) == empty_report
  expect sketch.estimate(key_of(500)) == 934
}

test "a sketch with far too many movers says that it's crowded" {
  planted = Map.of_pairs(List.filled_by(5000, n => (n, if n % 2 == 0 { 1000 } else { -1000 })))
  report = changes_with(1, planted).report(500)
  expect report.crowded_buckets == shape.rows * shape.columns
}

test "the IPv6 addresses of one network are told apart" {
  network: List<u8> = [0x20, 0x01, 0x0d, 0xb8, 0, 0, 0, 1]
  risers =
    List.filled_by(20, n => Mover { key: concat([network, u64(n).be_bytes()]), change: 900 - n })
  var sketch = Sketch.new(1, Shape { ..shape, key_size: 16 })
  for mover in risers { sketch.add(mover.key, mover.change) }
  expect sketch.report(500).risers == risers
}
