// Adds batches of counts, as a caller would.
import bytes
import random
import movers {
  Entry, Overflow, Refusal, RefusedEntry, Report, Shape, Sketch, WrongKeySize, max_count,
}
import ./helpers { key_of, mover, sketch_of, usual }

const a = 1
const b = 2
const c = 3

fn entry(n: Int, amount: Int) -> Entry { Entry { key: copy key_of(n)[..], amount } }

fn overflow_at(position: Size) -> RefusedEntry {
  RefusedEntry { position, reason: :overflow(Overflow {}) }
}

fn wrong_size_at(position: Size, found: Int) -> RefusedEntry {
  RefusedEntry { position, reason: :wrong_key_size(WrongKeySize { expected: 4, found }) }
}

// Checks the failure, and that the batch left no trace.
fn expect_refused(before: Sketch, batch: [Entry], expected: RefusedEntry) {
  var sketch = copy before
  expect sketch.add_batch(batch) fails expected
  expect sketch == before
}

test "periods that are counted in batches show their movers" {
  var yesterday = Sketch.new(1, usual), today = Sketch.new(1, usual)
  yesterday.add_batch([entry(a, 1_000_000), entry(b, 700)])
  today.add_batch([entry(a, 600_000), entry(c, 450), entry(a, 400_000)])
  expect today.minus(yesterday).report(100)
    == Report { risers: [mover(c, 450)], fallers: [mover(b, -700)], crowded_buckets: 0 }
}

test "an empty batch changes nothing" {
  var sketch = sketch_of([(b, 10)])
  saved = bytes.encode(sketch)
  sketch.add_batch([])
  expect bytes.encode(sketch) == saved
}

test "an amount may be negative or zero, and a key may come again" {
  var sketch = sketch_of([(b, 10)])
  sketch.add_batch([entry(a, 5), entry(b, -3), entry(a, -5), entry(c, 0)])
  expect [a, b, c].map(n => sketch.estimate(key_of(n))) == [0, 7, 0]
}

test "large amounts are accepted if each fits in its turn" {
  var sketch = Sketch.new(1, usual)
  sketch.add_batch([entry(a, max_count), entry(a, -max_count), entry(a, max_count)])
  expect sketch.estimate(key_of(a)) == max_count
}

test "the first key of another size is the one that's refused" {
  (short, long) = (Entry { key: [0, 0, 1], amount: 1 }, Entry { key: [0, 0, 0, 0, 1], amount: 1 })
  expect_refused(sketch_of([]), [entry(a, 0), entry(b, 0), short, long], wrong_size_at(2, 3))
}

test "a key's size is refused before its amount, and the mended batch can be sent again" {
  bad = Entry { key: [0, 0, 1], amount: 1 << 62 }
  var sketch = sketch_of([])
  expect sketch.add(bad.key, bad.amount) fails WrongKeySize { expected: 4, found: 3 }

  refusal = wrong_size_at(1, 3)
  expect sketch.add_batch([entry(a, 40), bad]) fails refusal
  sketch.add_batch([entry(a, 40), entry(b, 7)])
  expect [a, b].map(n => sketch.estimate(key_of(n))) == [40, 7]
}

test "an overflow is refused even if a later entry would cancel it" {
  expect_refused(sketch_of([(a, max_count)]), [entry(a, 1), entry(a, -1)], overflow_at(0))
}

test "an overflow is refused before a later key of another size" {
  batch = [entry(a, max_count), entry(a, 1), Entry { key: [], amount: 1 }]
  expect_refused(sketch_of([]), batch, overflow_at(1))
}

test "an amount that no counter could hold is refused" {
  amount = each(max_count + 1, -max_count - 1, Int.max_value(), Int.min_value())
  expect_refused(sketch_of([]), [entry(a, -amount.sign()), entry(a, amount)], overflow_at(1))
}

test "a refused batch leaves none of its earlier entries in the sketch" {
  batch = [entry(a, 5), entry(b, -3), entry(a, 2), Entry { key: [1], amount: 0 }, entry(c, 9)]
  expect_refused(sketch_of([(b, 10)]), batch, wrong_size_at(3, 1))
}

// Taking these back in the order that they came would overflow.
test "a batch that swung between the limits is taken back" {
  batch = [max_count, -max_count, -max_count, -1].map(amount => entry(a, amount))
  expect_refused(sketch_of([]), batch, overflow_at(3))
}

test "the message has the position and the reason" {
  expect "{wrong_size_at(2, 3)}"
    == "the batch was refused at position 2: the key has 3 bytes, but this sketch's keys have 4"
  expect "{overflow_at(99_999)}"
    == "the batch was refused at position 99999: "
      + "a count would be further from zero than 4611686018427387903"
}

test "one batch, batches of three and single adds save to the same bytes" {
  counts = List.filled_by(100_000, n => (n + 1, n + 1))
  entries = counts.map(((n, count)) => entry(n, count))
  var whole = Sketch.new(1, usual), in_threes = Sketch.new(1, usual)
  whole.add_batch(entries)
  for batch in entries.chunks(3) { in_threes.add_batch(batch) }

  saved = bytes.encode(sketch_of(counts))
  expect bytes.encode(whole) == saved
  expect bytes.encode(in_threes) == saved
}

// The slow model makes single adds to a copy, which a refusal throws away.
fn after_single_adds(before: Sketch, batch: [Entry]) -> Sketch fails RefusedEntry {
  var sketch = copy before
  for position, it in batch {
    sketch.add(it.key, it.amount) catch failure {
      fail match failure {
        WrongKeySize(size) => wrong_size_at(position, size.found)
        Overflow(_) => overflow_at(position)
      }
    }
  }

  sketch
}

// With few keys and large amounts, a bit's counter often overflows where the total wouldn't.
fn random_entry(edit rng: random.Rng) -> Entry {
  amounts = [0, 1, max_count / 3, max_count / 2, max_count]
  amount = amounts[rng.below(amounts.size)] * (2 * rng.below(2) - 1)
  if rng.below(20) == 0 { return Entry { key: rng.bytes(rng.below(6)), amount } }
  entry(rng.below(6), amount)
}

test "a run of batches agrees with single adds" {
  var rng = random.new(u64(each(0..50))), refusals = 0
  var sketch = Sketch.new(1, Shape { ..usual, rows: each(1, 3), columns: each(1, 4) })
  for _ in 0..40 {
    var batch = List<Entry>()
    for _ in 0..rng.below(7) { batch.push(random_entry(edit rng)) }
    expected = after_single_adds(sketch, batch) catch refused {
      refusals += 1
      expect_refused(sketch, batch, refused)
      continue
    }

    sketch.add_batch(batch)
    expect sketch == expected
  }

  expect 0 < refusals < 40
}
