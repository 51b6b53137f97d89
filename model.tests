// Checks comparisons against a slow model, which works from the keys' counts and keeps no counters.
// It shares only the hash with the real code.
import random
import ./movers {
  Growth, GrowthTerm, Mover, NoMeasurableGrowth, Overflow, Report, Shape, Sketch, max_count,
}
import ./hashing { column_of, hash_key }

// The keys are the bytes from 0 to 7, and each list has a count for every one.
data World { seed: u64, shape: Shape, period: List<Int>, baseline: List<Int> }

fn World.sketch_of(self, counts: [Int]) -> Sketch {
  var sketch = Sketch.new(@seed, @shape)
  for key, count in counts { sketch.add([u8(key)], count) }
  sketch
}

fn World.column(self, key: Int, row: Size) -> Int {
  column_of(hash_key(@seed, [u8(key)]), row, @shape.columns)
}

fn World.keys_in(self, row: Size, column: Int) -> List<Int> {
  List.filled_by(8, key => Int(key)).filter(key => @column(key, row) == column)
}

fn World.buckets(self) -> List<List<Int>> {
  List
    .filled_by(@shape.rows, row => {
      List.filled_by(@shape.columns, column => @keys_in(row, column))
    })
    .flat_map(row => row)
}

fn World.neighbors(self, key: Int) -> List<List<Int>> {
  List.filled_by(@shape.rows, row => @keys_in(row, @column(key, row)))
}

// Returns the smallest ratio that at least half of the measured buckets don't exceed.
fn World.median_ratio(self) -> (Int, Int)? {
  ratios = @buckets()
    .map(keys => (keys.sum(key => @period[key]), keys.sum(key => @baseline[key])))
    .filter(ratio => ratio.1 > 0)
  upper = ratios.filter(ratio => 2 * ratios.count(other => is_at_most(other, ratio)) >= ratios.size)
  copy upper.first_where(ratio => upper.all(other => is_at_most(ratio, other)))
}

fn is_at_most(a: (Int, Int), b: (Int, Int)) -> Bool { i128(a.0) * b.1 <= i128(b.0) * a.1 }

// Each key's change, in units of 1 / `one`.
data Model { world: World, one: i128, changes: List<i128> }

fn model_of(world: World, top: GrowthTerm, bottom: GrowthTerm) -> Model {
  changes =
    List.filled_by(8, key => i128(world.period[key]) * bottom - i128(world.baseline[key]) * top)
  Model { world, one: bottom, changes }
}

fn Model.total(self, keys: [Int]) -> i128 { keys.sum(key => @changes[key]) }

fn Model.side(self, keys: [Int], bit: Int, value: Int) -> i128 {
  @total(keys.filter(key => ((key >> bit) & 1) == value))
}

const bits = [0, 1, 2, 3, 4, 5, 6, 7]

fn Model.overflows(self) -> Bool {
  @world.buckets().any(keys => {
    counters = bits.map(bit => @side(keys, bit, 1)) + [@total(keys)]
    counters.any(change => change.abs() > @one * max_count)
  })
}

fn Model.spells(self, keys: [Int], key: Int) -> Bool {
  bits.all(bit => {
    own = (key >> bit) & 1
    @side(keys, bit, own).abs() > @side(keys, bit, 1 - own).abs()
  })
}

fn Model.supports(self, keys: [Int], key: Int, sign: Int, threshold: Int) -> Bool {
  moves = bits.map(bit => @side(keys, bit, (key >> bit) & 1)) + [@total(keys)]
  moves.all(change => change * sign >= @one * threshold)
}

// For each bit, how many of its two sides moved by the threshold.
fn Model.loud_sides(self, keys: [Int], threshold: Int) -> List<Int> {
  bits.map(bit => [0, 1].count(value => @side(keys, bit, value).abs() >= @one * threshold))
}

fn Model.has_moved(self, keys: [Int], threshold: Int) -> Bool {
  @total(keys).abs() >= @one * threshold or @loud_sides(keys, threshold).any(sides => sides > 0)
}

fn Model.is_crowded(self, keys: [Int], threshold: Int) -> Bool {
  is_read = keys.any(key => {
    @spells(keys, key) and [1, -1].any(sign => @supports(keys, key, sign, threshold))
  })

  @has_moved(keys, threshold) and (not is_read or @loud_sides(keys, threshold).has(2))
}

// The key's own side of the lowest bit whose other side is furthest from zero.
fn Model.figure(self, keys: [Int], key: Int) -> i128 {
  others = bits.map(bit => @side(keys, bit, 1 - ((key >> bit) & 1)).abs())
  bit = others.find_where(other => others.all(it => it <= other)) else panic("one is the furthest")
  @side(keys, bit, (key >> bit) & 1)
}

fn Model.estimate(self, key: Int) -> Int {
  figures = @world.neighbors(key).map(keys => @figure(keys, key)).sorted()
  Int(i128(0).clamp(figures[(figures.size - 1) / 2], figures[figures.size / 2]) / @one)
}

fn Model.movers(self, sign: Int, threshold: Int) -> List<Mover> {
  var movers = List<Mover>()
  for key in 0..8 {
    rows = @world.neighbors(key)
    if rows.any(keys => @has_moved(keys, threshold) and @spells(keys, key))
        and 2 * rows.count(keys => @supports(keys, key, sign, threshold)) > rows.size {
      movers.push(Mover { key: [u8(key)], change: @estimate(key) })
    }
  }

  movers.sorted_by(mover => -mover.change.abs())
}

fn Model.report(self, threshold: Int) -> Report {
  Report {
    risers: @movers(1, threshold),
    fallers: @movers(-1, threshold),
    crowded_buckets: @world.buckets().count(keys => @is_crowded(keys, threshold)),
  }
}

// Small counts make ties and near misses common, and large ones make overflows common.
fn random_world(edit rng: random.Rng, limit: Int) -> World {
  shape = Shape { key_size: 1, rows: rng.between(1, 4), columns: rng.between(1, 6) }
  var counts = List<Int>()
  for _ in 0..16 {
    counts.push(if rng.below(3) == 0 { 0 } else { rng.between(-limit / 4, limit) })
  }

  World { seed: u64(rng.below(1000)), shape, period: counts[..8], baseline: counts[8..] }
}

test "a comparison agrees with the model" {
  (count_limit, term_limit) =
    each((5, 4), (1000, 30), (max_count / 8, 12), (max_count / 8, max_count))
  var rng = random.new(u64(each(0..100)))
  world = random_world(edit rng, count_limit)
  (top, bottom) = (rng.between(1, term_limit), rng.between(1, term_limit))
  model = model_of(world, top, bottom)
  (period, baseline) = (world.sketch_of(world.period), world.sketch_of(world.baseline))
  if model.overflows() {
    expect period.compare(baseline, Growth.new(top, bottom)) fails Overflow {}
    return
  }

  comparison = period.compare(baseline, Growth.new(top, bottom))
  for key in 0..8 { expect comparison.estimate([u8(key)]) == model.estimate(key) }

  // The last two are on either side of a key's change.
  near = max(model.estimate(rng.below(8)).abs(), 1)
  for threshold in [1, 2, Int.max_value(), near, near + 1] {
    expect comparison.report(threshold) == model.report(threshold)
  }
}

test "a comparison's estimate is off by no more than the neighbors moved, before it's rounded" {
  var rng = random.new(u64(each(0..200)))
  world = random_world(edit rng, each(5, 1000))
  (top, bottom) = (rng.between(1, 30), rng.between(1, 30))
  model = model_of(world, top, bottom)
  comparison =
    world.sketch_of(world.period).compare(world.sketch_of(world.baseline), Growth.new(top, bottom))
  for key, change in model.changes {
    noises =
      world.neighbors(key).map(keys => keys.sum(it => model.changes[it].abs()) - change.abs())
    noise = noises.sorted()[noises.size / 2]
    estimate = comparison.estimate([u8(key)])
    expect (change - noise) / bottom <= estimate <= (change + noise) / bottom
  }
}

test "a measured growth agrees with the model" {
  var rng = random.new(u64(each(0..200)))
  world = random_world(edit rng, each(5, max_count / 8))
  (period, baseline) = (world.sketch_of(world.period), world.sketch_of(world.baseline))
  if world.median_ratio() is some((now, then)) and now > 0 {
    expect period.measure_growth(baseline) == Growth.new(now, then)
  } else {
    expect period.measure_growth(baseline) fails NoMeasurableGrowth {}
  }
}

test "at a growth of 1, the answers are those of subtracting" {
  var rng = random.new(u64(each(0..100)))
  world = random_world(edit rng, each(5, max_count / 8))
  (period, baseline) = (world.sketch_of(world.period), world.sketch_of(world.baseline))
  (comparison, difference) = (period.compare(baseline, Growth.new(7, 7)), period.minus(baseline))
  for key in 0..8 {
    change = difference.estimate([u8(key)])
    expect comparison.estimate([u8(key)]) == change
    threshold = max(change.abs(), 1)
    expect comparison.report(threshold) == difference.report(threshold)
  }
}
