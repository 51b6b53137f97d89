# movers
Finds the keys whose counts changed most between two periods, in fixed memory and without keeping a
list of keys. The biggest movers are often absent from a list of the most common items. Count each
period in a sketch, subtract one from the other to cancel the steady traffic, and read the keys back
out of what's left.

Add it with `stet add PATH/TO/THIS/FOLDER local/movers`.

```stet
import local/movers { Shape, Sketch }

fn main() {
  shape = Shape { key_size: 4 }
  seed = Random.bytes(8).le64(0) else never  // Both periods need the same seed.
  var yesterday = Sketch.new(seed, shape), today = Sketch.new(seed, shape)

  yesterday.add([10, 0, 0, 1], 1_000_000)
  yesterday.add([10, 0, 0, 2], 700)
  today.add([10, 0, 0, 1], 1_000_000)
  today.add([10, 0, 0, 3], 450)

  report = today.minus(yesterday).report(100)
  for mover in report.risers + report.fallers {
    Console.print("{mover.key.map(byte => Int(byte))} {mover.change}")
  }

  Console.print("{report.crowded_buckets} buckets were too crowded to read")
}
```
```text
[10, 0, 0, 3] 450
[10, 0, 0, 2] -700
0 buckets were too crowded to read
```
demo/main.stet does the same with 50,000 clients of a web site.

| Call | What it does |
|-|-|
| `Sketch.new(seed, shape)` | Makes an empty sketch. A `Shape` has a `key_size` in bytes, `rows` (5, and at most 64) and `columns` (1,024). |
| `add(key, amount = 1)` | Adds to a key's count, or takes from it. For a number as a key, pass `u64(id).be_bytes()`, which is 8 bytes. |
| `add_batch(entries)` | Adds a list of `Entry { key, amount }` in order: all of them, or none. |
| `minus(earlier)` | Returns the sketch of the net changes. |
| `plus(other)` | Returns the sketch of two streams together. |
| `a == b` | Whether two sketches have the same seed, shape and counters. Different seeds or shapes make them unequal, and aren't a failure. |
| `report(threshold)` | Returns `risers` and `fallers`, each with its largest change first, and `crowded_buckets`. |
| `estimate(key)` | Estimates the change of any key. |
| `Growth.new(numerator, denominator)` | Makes an exact fraction from two numbers from 1 to 2^62 − 1. Its `numerator` and `denominator` are in lowest terms. |
| `measure_growth(baseline)` | Returns the `Growth` since a baseline. |
| `compare(baseline, growth)` | Returns a `Comparison`, which has `report` and `estimate` too. |
| `bytes.encode(sketch)`, `bytes.try_decode<Sketch>(data)` | Saves a sketch, including its seed, and reads it back. These are in std's `bytes`. |

A call fails with `WrongKeySize`, with `Mismatch` if two seeds or shapes differ, or with `Overflow`
if an amount or a counter would pass ±(2^62 − 1). Measuring can fail with `NoMeasurableGrowth`,
and a batch with `RefusedEntry`.

## Batches
```stet
import local/movers { Entry, Shape, Sketch }

fn main() {
  seed = Random.bytes(8).le64(0) else never
  var sketch = Sketch.new(seed, Shape { key_size: 4 })
  client: List<u8> = [10, 0, 0, 1]
  sketch.add_batch([Entry { key: client, amount: 700 }, Entry { key: client, amount: -200 }])

  batch = [Entry { key: client, amount: 40 }, Entry { key: [10, 0, 2], amount: 1 }]
  sketch.add_batch(batch) catch refused {
    Console.print("Line {refused.position + 1} of the log is bad")
    Console.print("{refused}")
  }

  Console.print("{sketch.estimate(client)}")
}
```
```text
Line 2 of the log is bad
the batch was refused at position 1: the key has 3 bytes, but this sketch's keys have 4
500
```
The entries count in order, by the rules of `add`, so one that overflows is refused even if a later
one would cancel it. A `RefusedEntry` has the `position` of the first entry that `add` would
refuse, counting from 0, and a `reason`. That's `:wrong_key_size(failure)` or `:overflow(failure)`,
and holds what `add` would fail with. **A refused batch adds nothing,** not even the entries before
that one, so you can mend it and send the whole batch again.

A batch takes about as long as single adds, however long it is and however wide the sketch is. One
that's refused can take twice as long, since its earlier entries are taken back.

## Periods of different volume
If all the traffic grew, subtracting shows that growth in every bucket. A comparison finds the keys
that moved against the trend. A key's change is then its count in the period, less the growth times
its count in the baseline.

```stet
import local/movers { Growth, Report, Shape, Sketch }

fn main() {
  shape = Shape { key_size: 4 }
  seed = Random.bytes(8).le64(0) else never
  var last_week = Sketch.new(seed, shape), today = Sketch.new(seed, shape)

  for _ in 0..7 {
    var day = Sketch.new(seed, shape)
    for client in 1..=4 { day.add([10, 0, 0, u8(client)], 1000) }
    last_week = last_week.plus(day)
  }

  // Three clients grew by 30% today, and one didn't.
  for client in 1..=3 { today.add([10, 0, 0, u8(client)], 1300) }
  today.add([10, 0, 0, 4], 1000)

  Console.print("Against an average day")
  show(today.compare(last_week, Growth.new(1, 7)).report(100))

  growth = today.measure_growth(last_week)
  Console.print("Against the trend, which is {growth} of last week")
  show(today.compare(last_week, growth).report(100))
}

fn show(report: Report) {
  for mover in report.risers + report.fallers {
    Console.print("  {mover.key.map(byte => Int(byte))} {mover.change}")
  }
}
```
```text
Against an average day
  [10, 0, 0, 1] 300
  [10, 0, 0, 2] 300
  [10, 0, 0, 3] 300
Against the trend, which is 13/70 of last week
  [10, 0, 0, 4] -300
```
**Bursty traffic misleads a growth that's measured between a day and a week,** as this one is, and
the report gives no sign of it. If most buckets hold a burst somewhere in the week and none today,
today looks smaller than it was, and steady keys seem to rise. Among 10,000 keys, with 500 different
ones bursting each day, a day measured 1/11 of a week of equal days, and a key that had 100,000 on
every day was listed as a riser at 36,072. **Give the growth yourself,** as `Growth.new(1, 7)` does
above, **or use more columns,** so that most buckets hold no burst. With 65,536, it measured 1/7.

The changes are exact fractions, and the threshold is a whole number in the period's units. Only the
number that you're shown is rounded, toward zero, and the lists are ordered by that number. It's an
`Overflow` only if the change in a counter passes ±(2^62 − 1), however large the numbers on the way.
A comparison can't be saved, combined or tested for equality.

`measure_growth` takes every bucket whose total in the baseline is above zero, and divides its total
in the period by that. The growth is the median of those fractions, or the lower of the middle two,
so one flooding key can't drag it along. It fails if there's no such bucket, or the median isn't
above zero. **A measured growth also misleads in these cases,** so give your own if you can:
- **Most buckets hold real movers.** The movers then set the growth, and steady keys seem to move
  the other way. If there are many more steady keys than movers, more columns help.
- **Most buckets hold only tiny counts.** A count of 1 can't grow by 30%, so the median lands on a
  fraction such as 1/1, or on zero. Large keys that followed the real trend are then listed. Longer
  periods or fewer columns help.
- **One key dwarfs the threshold.** Any error in the growth is multiplied by a key's count in the
  baseline. If 1.3 is measured as 1.30003, a key of 100 million that followed the trend seems to
  fall by 3,000. A higher threshold helps.

## How it works
Each row hashes a key to one bucket, which keeps a total and a counter for each bit of the key. So
every bit splits the total into two sides, and the side that moved further gives that bit of the
key. The key is reported if it hashes back to that bucket, and more than half of the rows support
it: their total, and the key's side of every bit, moved by the threshold or more in the same
direction.

A bucket is *crowded* if its total or a side of a bit moved by the threshold, and no one key
accounts for that: a bit is tied, both sides of a bit reached the threshold, or the key that it
spells doesn't hash back or isn't supported there.

Estimates and listed changes follow one rule, in sketches and in comparisons:
1. In a key's bucket, each bit has the key's own side and the other side. Take the bit whose other
   side is furthest from zero. In a tie, take the earliest byte, and then its lowest bit.
2. That row's *figure* is the key's own side of that bit.
3. The estimate is the median of the rows' figures. With an even number of rows, it's the number
   nearest to zero between the middle two. A comparison works in exact fractions, and then rounds
   toward zero.

So an estimate is exact if, in most rows, at most one other key in its bucket changed, however far
that one moved. **Two or more moving neighbors can still blur a key.** In one column, if key 1 rises
by a million and key 2 falls by 150, then key 3, which never occurred, is estimated at −150.

A side is a total less a counter, so an estimate can reach twice 2^62 − 1, either way, and is shown
in full. A mover's `change` is an `Estimate`, which may not fit in a `Count`.

## Choosing the numbers
- **The results are candidates.** With too few columns, a sketch can give a wrong estimate or a key
  that never occurred, even if no bucket is counted as crowded.
- **Set the threshold well under the smallest change that you need listed.** Support takes every one
  of a key's counters, so noise nearly always works against it. Among the benchmark's million keys,
  at a threshold of 1,000 and over 20 seeds, the default shape lists 1% of changes of 1,100, 29% at
  1,200 and 98% at 1,400. The last table below has more.
- **A mover can be missed even if no bucket is crowded.** Two or more neighbors can together hold
  every counter of its bucket under the threshold, and four keys can cancel there exactly. A key is
  sure to be found if, in most rows, its change beats all its neighbors' together by the threshold.
- **Use about five columns or more for each mover that you expect.** A few crowded buckets are
  normal, since other rows can still read their keys. If a large share of the `rows × columns`
  buckets are crowded, raise the threshold or use more columns.
- **Only subtract periods of about the same volume.** Growth in all the keys is noise in every
  bucket, so use `compare` for the rest.
- **If outsiders choose the keys, keep the seed random and private,** or they can pick keys that
  hide each other.
- **Allow `(rows + 1) × columns × (100 × key_size + 64)` bytes for each sketch,** and a few MB for
  the program. That covers the spare row that `new` makes, and memory being handed out in rounded
  sizes. It's 5.3 MB for 8-byte keys in the default shape. With 65,536 columns it's 182 MB for
  4-byte keys and 694 MB for 17-byte keys, where a whole program peaked at 116 and 559. Allow twice
  as much for a comparison. The results of `minus` and `plus` are sketches too, and saved bytes are
  extra.
- **A sketch has 1 to 64 rows.** `report` checks each key that it reads against every row, so its
  time can grow with the square of their number.

bench/main.stet plants 200 changes of 1,500 to 11,450 among a million 8-byte keys that each wobble
by up to 10, and reports with a threshold of 1,000. The first two tables are for seed 1. The times
are from a shared server, and vary.

| Columns | Found | False | Median error | Crowded | `add` | `minus` and `report` |
|-:|-:|-:|-:|-:|-:|-:|
| 64 | 41 | 0 | 672 | 306 of 320 | 0.1 µs | under 1 ms |
| 256 | 181 | 0 | 252 | 242 of 1,280 | 0.1 µs | under 1 ms |
| 1,024 | 200 | 0 | 126 | 81 of 5,120 | 0.2 µs | 2 ms |
| 4,096 | 200 | 0 | 51 | 20 of 20,480 | 0.5 µs | 8 ms |

It then plants the same changes in a period where every key also grew by 30%, with 1,024 columns.
Measuring takes under 1 ms, and gives 1.2999995.

| Calls | Found | False | Median error | Crowded | Time |
|-|-:|-:|-:|-:|-:|
| `minus` and `report` | 0 | 3 | | 5,120 of 5,120 | |
| `compare` and `report` | 200 | 0 | 125 | 81 of 5,120 | 3 ms |

Last, it plants 200 changes of one size, with 1,024 columns and each seed from 1 to 20. Even large
ones can be missed, when they share their buckets with each other.

| Size of the changes | 1,100 | 1,200 | 1,300 | 1,400 | 1,500 | 2,000 |
|-|-:|-:|-:|-:|-:|-:|
| Share listed, over all the seeds | 1% | 29% | 84% | 98% | 99% | 99% |
| Listed of 200, with the worst seed | 1 | 49 | 154 | 192 | 195 | 195 |
| With the best seed | 6 | 71 | 177 | 200 | 200 | 200 |

## Saved sketches
Reading checks that the bytes are well formed, that there are at most 64 rows, that the numbers of
rows, buckets and counters match the shape, and that each counter is within ±(2^62 − 1). **The check
stops there.** There's no checksum, and the counters aren't compared with each other or with the
seed. So a flipped bit in a counter or in the seed usually gives a sketch that's accepted, and whose
reports may be wrong. If the bytes could be damaged or forged, keep a checksum or a signature with
them. The shape comes from the bytes too, so compare `sketch.shape` with the one that you expect.

**Saved bytes with more than 64 rows are refused, even if an earlier version wrote them.** All its
other sketches still open. If your own saved types hold a `Sketch`, `stet check` points out the
limit when you upgrade. Run the `stet accept` command that it prints with `Sketch:same`.

## What's proved
Of every sketch:
- It has 1 to 64 rows, whether it was made, combined or read from bytes.
- A key is listed exactly when a bucket that moved by the threshold spells it, it hashes back to
  that bucket, and most rows support it. The number of crowded buckets is exact.
- No key is listed twice, or as both a riser and a faller. Each list begins with its largest change,
  and equal changes are in the order of their keys' bytes.
- An estimate is the median of the rows' figures, by the rule under "How it works", ties included. A
  mover's `change` is that estimate, and reaches the threshold in its list's direction.
- Sketches with different seeds or shapes are never combined. If both differ, the failure names the
  seeds.
- No counter wraps around. `add`, `minus`, `plus` and `estimate` fail only for a key of the wrong
  size, different seeds or shapes, or an overflow. An `add` that fails changes nothing.
- Accepted batches give exactly the sketch that single adds of their entries would, however the
  entries are split.
- A batch is accepted exactly when single adds would accept all its entries, in order. Otherwise the
  failure has the position of the first that they'd refuse, and the same reason and sizes, and the
  sketch is as it was before the batch.
- A key's buckets come from SipHash-2-4 of the whole key under the seed, by a fixed formula.
- Two sketches are equal exactly when their seeds, shapes and counters all are.
- A saved sketch reads back the same, if its bytes haven't changed.

Of every comparison and growth:
- `Growth.new` returns the fraction that it was given, in lowest terms.
- Each of a comparison's counters is exactly the period's, less the growth times the baseline's.
- A sketch's rules for listing keys and counting crowded buckets hold of those exact fractions, so
  rounding decides neither. An estimate is the median of the exact figures, rounded toward zero, and
  sets the lists' order.
- If in most rows a key shares its bucket with at most one other key that changed, its estimate and
  any change that's listed for it are its true change, rounded toward zero.
- `compare` fails with `Overflow` exactly when the change in some counter passes ±(2^62 − 1), and
  no number wraps around on the way.
- A measured growth is the median growth of the buckets whose baseline total is above zero, or the
  lower of the middle two. `NoMeasurableGrowth` comes exactly when there's no such median above
  zero. If more than half of those buckets grew by the same positive fraction, that's the growth.
- Comparing and measuring refuse different seeds, and then different shapes, before anything else.
- If every key's count is its baseline count times the growth, nothing is listed and no bucket is
  crowded, at any threshold.

Of whole periods that are subtracted, where a key's *noise* in a row is the sum of the other keys'
changes in its bucket, ignoring their signs:
- Subtracting two periods gives exactly the sketch of their net changes.
- Two periods in which every key has the same count report no movers and no crowded buckets.
- A key is listed, on the right side, if in most rows its change beats its noise by the threshold or
  more.
- If in most rows its change beats its noise by any amount, and its bucket's total or a side of a
  bit moved by the threshold, then it's listed on the right side or `crowded_buckets` isn't 0.
- If two keys share a bucket, and each one's change beats the noise from the remaining keys by the
  threshold or more, then `crowded_buckets` isn't 0.
- If in most rows a key shares its bucket with at most one other key that changed, its estimate and
  any change that's listed for it are its true change.
- If in most rows a key's noise is at most N, its estimate is off by at most N. It's listed only if
  its true change, give or take N, reaches the threshold in its list's direction. So a steady key
  isn't listed if N is under the threshold.
- Counting two periods and subtracting them is never refused if the keys have the right size, and
  all the amounts together, ignoring their signs, come to no more than 2^62 − 1.

Where the proofs stop:
- They're about calls that return. They assume that memory and time don't run out, and that the
  claims of Stet's standard library hold, including those on sorting, SipHash and bytes.
- They don't say how often keys share a bucket, that a listed key really occurred, or that a
  measured growth is the real trend.
- The rules about noise are only proved for subtracting, and not for comparisons.
- Those about keys' true counts and changes don't cover a sketch that was read from damaged bytes.

## What's only tested
- That the hash spreads keys evenly, and so how often movers are found in realistic traffic.
- That the hash's numbers match a separate implementation, and that a sketch which an earlier
  version saved still means the same. The formula's proof takes std's `splitmix.mix` as it finds it.
- That bytes which are cut short, or have the wrong sizes, too many rows or a counter out of range,
  are refused.
- That a single neighbor can't hide a change that reaches the threshold without crowding its bucket.
- That a measured growth is in lowest terms.
- That a comparison at a growth of 1 gives the answers of subtracting.
- That a comparison's lists, estimates and crowds match a slow model that works from the keys' own
  counts, in model.tests, and that its estimates are within the noise before they're rounded.
- That a batch is about as fast as single adds. test/batch_speed.stet prints the times, for batches
  of 2, 3 and 100,000 and up to 65,536 columns, and fails only if a batch is several times slower.
- That another program can add the package and compare its sketches, in test/importer.sh.
- The figure for memory, which was only measured by hand: as the peak of a native Linux program,
  with 1, 5 and 64 rows, and 77 sizes of key from 1 to 1,025 bytes.
- The failures' messages, and the sizes that `WrongKeySize` gives for an estimate.

## What's checked at run time
A threshold or a dimension under 1 is a mistake in the caller, and panics. So is asking `Sketch.new`
for more than 64 rows, and either number of a growth, if it isn't from 1 to 2^62 − 1. For a number
from outside, use `Threshold.of(n)`, `RowCount.of(n)` for the rows, `Dimension.of(n)` for the
columns and the key's size, or `GrowthTerm.of(n)`. Give a `Dimension` an upper limit of your own as
well, since a shape that doesn't fit in memory ends the program. Saved bytes are checked on every
read, as far as "Saved sketches" says.
