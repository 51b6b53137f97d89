# movers
This package finds the keys whose counts changed most between two periods, such as the clients whose
traffic rose or fell most since yesterday. Those *movers* are often absent from a list of the most
common items. You count each period in a *sketch*, which is a summary that has a fixed size and
keeps no list of keys. Subtracting one sketch from the other cancels the steady traffic, and the
package reads the movers back out of what's left.

## Finding the movers
Make a program, and add the package to it.

```sh
stet new traffic tool empty
cd traffic
stet add PATH/TO/THIS/FOLDER local/movers
```
Put this in src/main.stet, and run it with `stet run`. Its keys are IP addresses of 4 bytes, and it
asks for those that changed by a *threshold* of 100 or more.

```stet
import local/movers { Shape, Sketch }

fn main() {
  shape = Shape { key_size: 4 }
  seed = Random.bytes(8).le64(0) else never  // Both periods need the same seed.
  var yesterday = Sketch.new(seed, shape), today = Sketch.new(seed, shape)

  yesterday.add([10, 0, 0, 1], 1_000_000)
  yesterday.add([10, 0, 0, 2], 700)
  today.add([10, 0, 0, 1], 1_000_000)
  today.add([10, 0, 0, 3], 450)

  report = today.minus(yesterday).report(100)
  for mover in report.risers + report.fallers {
    Console.print("{mover.key.map(byte => Int(byte))} {mover.change}")
  }

  Console.print("{report.crowded_buckets} buckets were too crowded to read")
}
```
```text
[10, 0, 0, 3] 450
[10, 0, 0, 2] -700
0 buckets were too crowded to read
```
The busiest client held steady, so it isn't listed. The last line is about *buckets*, which are the
groups that a sketch counts its keys in. A bucket that holds several large changes can be too
crowded to read, and may hide a mover. demo/main.stet does the same job for 50,000 clients of a web
site.

## What you can rely on
These promises are proved. [What's proved](#whats-proved) has the rest, and says where the proofs
stop.
- **Subtracting is exact.** It gives the sketch of the two periods' net changes, so periods in which
  every key has the same count report no movers and no crowded buckets.
- **A clear change is found.** Each key is counted in several buckets. If in most of them its change
  beats all the other keys' changes together by the threshold, ignoring their signs, it's listed
  once, and on the right side.
- **An estimate is close.** If in most of a key's buckets the other keys' changes come to at most N,
  ignoring their signs, the estimate that you get by subtracting is off by at most N.
- **Sketches with different seeds or shapes are never combined or compared.**
- **No count wraps around,** and an add or a batch that's refused changes nothing.

The keys in a report are still only candidates, and a mover can be missed. Read the
[warnings](#warnings) before you act on one.

## How it works
A sketch is a table of buckets. Its *shape* gives the number of *rows* and *columns*, and the size
of every key in bytes. In each row, a hash of the key and the *seed* picks the one bucket that
counts that key. The other keys in that bucket are its *neighbors*, and its *noise* in that row is
the sum of their changes, ignoring their signs.

A bucket's *counters* are a total, and one count for each bit of the key. So every bit splits the
total into two *sides*: the keys that have that bit set, and those that don't. After subtracting,
the side that moved further gives that bit of a key, and in this way the bucket *spells* a whole
key.

A row *supports* a key if the total of the key's bucket, and the key's own side of every bit, moved
by the threshold or more in the same direction. A key is listed if it hashes back to a bucket that
spelled it, and more than half of the rows support it.

A bucket is *crowded* if its total or a side of a bit moved by the threshold, and no one key
accounts for that. That means that a bit is tied, that both sides of a bit reached the threshold, or
that the key which it spells doesn't hash back or isn't supported there.

Every estimate, including the change that's listed for a mover, follows one rule:
1. In a key's bucket, each bit has the key's own side and the other side. Take the bit whose other
   side is furthest from zero. In a tie, take the earliest byte, and then its lowest bit.
2. That row's *figure* is the key's own side of that bit.
3. The estimate is the median of the rows' figures. With an even number of rows, it's the number
   nearest to zero between the middle two.

So an estimate is exact if, in most rows, at most one neighbor changed, however far that one moved.

## Choosing the threshold and the shape
- **Set the threshold well under the smallest change that you need listed.** Support takes every one
  of a key's counters, so noise nearly always works against it. Among the [benchmark](#benchmark)'s
  million keys, at a threshold of 1,000 and over 20 seeds, the default shape lists 1% of changes of
  1,100, 29% at 1,200 and 98% at 1,400.
- **Use about five columns or more for each mover that you expect.** The default is 1,024. A few
  crowded buckets are normal, since other rows can still read their keys. If a large share of the
  `rows × columns` buckets are crowded, raise the threshold or use more columns.
- **A sketch has 1 to 64 rows,** and 5 by default. `report` checks each key that it reads against
  every row, so its time can grow with the square of their number.
- **Allow `(rows + 1) × columns × (100 × key_size + 64)` bytes for each sketch,** and a few MB for
  the program. That covers the spare row that `new` makes, and memory being handed out in rounded
  sizes. It's 5.3 MB for 8-byte keys in the default shape. With 65,536 columns it's 182 MB for
  4-byte keys and 694 MB for 17-byte keys, where a whole program peaked at 116 and 559. Allow twice
  as much for the result of `compare`. The results of `minus` and `plus` are sketches too, and saved
  bytes are extra.

## Periods of different volume
If all the traffic grew, subtracting shows that growth in every bucket. A *comparison* finds the
keys that moved against the trend. It takes a period, a *baseline* to hold it against, and a
*growth*, which is a fraction such as 13/10. A key's change is then its count in the period, less
the growth times its count in the baseline.

Give the growth yourself if you can. A measured one [can mislead](#when-a-measured-growth-misleads),
**and bursty traffic misleads one between a day and a week,** such as the one in this example.

```stet
import local/movers { Growth, Report, Shape, Sketch }

fn main() {
  shape = Shape { key_size: 4 }
  seed = Random.bytes(8).le64(0) else never
  var last_week = Sketch.new(seed, shape), today = Sketch.new(seed, shape)

  for _ in 0..7 {
    var day = Sketch.new(seed, shape)
    for client in 1..=4 { day.add([10, 0, 0, u8(client)], 1000) }
    last_week = last_week.plus(day)
  }

  // Three clients grew by 30% today, and one didn't.
  for client in 1..=3 { today.add([10, 0, 0, u8(client)], 1300) }
  today.add([10, 0, 0, 4], 1000)

  Console.print("Against an average day")
  show(today.compare(last_week, Growth.new(1, 7)).report(100))

  growth = today.measure_growth(last_week)
  Console.print("Against the trend, which is {growth} of last week")
  show(today.compare(last_week, growth).report(100))
}

fn show(report: Report) {
  for mover in report.risers + report.fallers {
    Console.print("  {mover.key.map(byte => Int(byte))} {mover.change}")
  }
}
```
```text
Against an average day
  [10, 0, 0, 1] 300
  [10, 0, 0, 2] 300
  [10, 0, 0, 3] 300
Against the trend, which is 13/70 of last week
  [10, 0, 0, 4] -300
```
The changes and the rows' figures are exact fractions, and the threshold is a whole number in the
period's units. Only the number that you're shown is rounded, toward zero, and the lists are ordered
by that number. At a growth of 1, a comparison gives the answers of subtracting.

`measure_growth` takes every bucket, in all the rows, whose total in the baseline is above zero, and
divides its total in the period by that. The growth is the median of those fractions, or the lower
of the middle two, so one flooding key can't drag it along. It fails if there's no such bucket, or
the median isn't above zero.

## Batches
`add_batch` adds a whole list of entries, or none of them.

```stet
import local/movers { Entry, Shape, Sketch }

fn main() {
  seed = Random.bytes(8).le64(0) else never
  var sketch = Sketch.new(seed, Shape { key_size: 4 })
  client: List<u8> = [10, 0, 0, 1]
  sketch.add_batch([Entry { key: client, amount: 700 }, Entry { key: client, amount: -200 }])

  batch = [Entry { key: client, amount: 40 }, Entry { key: [10, 0, 2], amount: 1 }]
  sketch.add_batch(batch) catch refused {
    Console.print("Line {refused.position + 1} of the log is bad")
    Console.print("{refused}")
  }

  Console.print("{sketch.estimate(client)}")
}
```
```text
Line 2 of the log is bad
the batch was refused at position 1: the key has 3 bytes, but this sketch's keys have 4
500
```
The entries count in order, by the rules of `add`, so one that overflows is refused even if a later
one would cancel it. A `RefusedEntry` has the `position` of the first entry that `add` would
refuse, counting from 0, and a `reason`. That's `:wrong_key_size(failure)` or `:overflow(failure)`,
and holds what `add` would fail with. **A refused batch adds nothing,** not even the entries before
that one, so you can mend it and send the whole batch again.

A batch takes about as long as single adds, however long it is and however wide the sketch is. One
that's refused can take twice as long, since its earlier entries are taken back.

## Saving a sketch
With std's `bytes`, `bytes.encode(sketch)` saves a sketch, including its seed, and
`bytes.try_decode<Sketch>(data)` reads it back. Reading checks that the bytes are well formed, that
there are at most 64 rows, that the numbers of rows, buckets and counters match the shape, and that
each counter is within ±(2^62 − 1). [The check stops there](#when-input-comes-from-outside).

## The calls
| Call | What it does |
|-|-|
| `Sketch.new(seed, shape)` | Makes an empty sketch. A `Shape` has a `key_size` in bytes, `rows` (5, and at most 64) and `columns` (1,024). |
| `add(key, amount = 1)` | Adds to a key's count, or takes from it. For a number as a key, pass `u64(id).be_bytes()`, which is 8 bytes. |
| `add_batch(entries)` | Adds a list of `Entry { key, amount }` in order: all of them, or none. |
| `minus(earlier)` | Returns the sketch of the net changes. |
| `plus(other)` | Returns the sketch of two streams together. |
| `a == b` | Whether two sketches have the same seed, shape and counters. Different seeds or shapes make them unequal, and aren't a failure. |
| `report(threshold)` | Returns `risers` and `fallers`, each with its largest change first, and `crowded_buckets`. |
| `estimate(key)` | Estimates the change of any key. |
| `Growth.new(numerator, denominator)` | Makes an exact fraction from two numbers from 1 to 2^62 − 1. Its `numerator` and `denominator` are in lowest terms. |
| `measure_growth(baseline)` | Returns the `Growth` since a baseline. |
| `compare(baseline, growth)` | Returns a `Comparison`, which has `report` and `estimate` too. |
| `bytes.encode(sketch)`, `bytes.try_decode<Sketch>(data)` | Saves a sketch, including its seed, and reads it back. These are in std's `bytes`. |

A call fails with `WrongKeySize` if a key's size isn't the shape's, with `Mismatch` if two seeds or
shapes differ, or with `Overflow` if an amount or a counter would pass ±(2^62 − 1). In `compare`,
it's an `Overflow` only if the change in a counter passes that limit, however large the numbers on
the way. Measuring can fail with `NoMeasurableGrowth`, and a batch with `RefusedEntry`.

A comparison can't be saved, combined or tested for equality.

A side is a total less a counter, so an estimate can reach twice 2^62 − 1, either way, and is shown
in full. A mover's `change` is an `Estimate`, which may not fit in a `Count`.

## Warnings
### When a report misleads
- **The results are candidates.** With too few columns, a sketch can give a wrong estimate or a key
  that never occurred, even if no bucket is counted as crowded.
- **A mover can be missed even if no bucket is crowded.** Two or more neighbors can together hold
  every counter of its bucket under the threshold, and four keys can cancel there exactly. A key is
  sure to be found if, in most rows, its change beats its noise by the threshold.
- **Two or more moving neighbors can blur an estimate.** In one column, if key 1 rises by a million
  and key 2 falls by 150, then key 3, which never occurred, is estimated at −150.
- **Only subtract periods of about the same volume.** Growth in all the keys is noise in every
  bucket, so use `compare` for the rest.

### When a measured growth misleads
In each of these cases, give the growth yourself if you can.
- **The traffic is bursty, and you measure a day against a week.** If most buckets hold a burst
  somewhere in the week and none today, today looks smaller than it was, and steady keys seem to
  rise. The report gives no sign of it. Among 10,000 keys, with 500 different ones bursting each
  day, a day measured 1/11 of a week of equal days, and a key that had 100,000 on every day was
  listed as a riser at 36,072. Pass `Growth.new(1, 7)`, or use more columns, so that most buckets
  hold no burst. With 65,536, it measured 1/7.
- **Most buckets hold real movers.** The movers then set the growth, and steady keys seem to move
  the other way. If there are many more steady keys than movers, more columns help.
- **Most buckets hold only tiny counts.** A count of 1 can't grow by 30%, so the median lands on a
  fraction such as 1/1, or on zero. Large keys that followed the real trend are then listed. Longer
  periods or fewer columns help.
- **One key dwarfs the threshold.** Any error in the growth is multiplied by a key's count in the
  baseline. If 1.3 is measured as 1.30003, a key of 100 million that followed the trend seems to
  fall by 3,000. A higher threshold helps.

### When input comes from outside
- **If outsiders choose the keys, keep the seed random and private,** or they can pick keys that
  hide each other. Saved bytes include the seed.
- **A number that's out of range panics,** since it's a mistake in the caller. That's checked at run
  time, for a threshold or a dimension under 1, more than 64 rows in `Sketch.new`, and either number
  of a growth if it isn't from 1 to 2^62 − 1. For a number from outside, use `Threshold.of(n)`,
  `RowCount.of(n)` for the rows, `Dimension.of(n)` for the columns and the key's size, or
  `GrowthTerm.of(n)`.
- **A shape that doesn't fit in memory ends the program,** so give a `Dimension` an upper limit of
  your own as well.
- **Saved bytes have no checksum,** and their counters aren't compared with each other or with the
  seed. So a flipped bit in a counter or in the seed usually gives a sketch that's accepted, and
  whose reports may be wrong. If the bytes could be damaged or forged, keep a checksum or a
  signature with them. The shape comes from the bytes too, so compare `sketch.shape` with the one
  that you expect.
- **Saved bytes with more than 64 rows are refused, even if an earlier version wrote them.** All its
  other sketches still open. If your own saved types hold a `Sketch`, and you upgrade from a version
  that had no such limit, `stet check` points it out. Run the `stet accept` command that it prints
  with `Sketch:same`.

## What's proved
Besides the promises under [What you can rely on](#what-you-can-rely-on), the proofs answer these
questions. The first two answers are only about periods that are subtracted.

**Will I hear of a mover that isn't clear of its noise?** Suppose that in most rows a key's change
beats its noise by any amount, and its bucket's total or a side of a bit moved by the threshold.
Then it's listed on the right side, or `crowded_buckets` isn't 0. Nor is `crowded_buckets` 0 if two
keys share a bucket, and each one's change beats the noise from the remaining keys by the threshold
or more.

**Can a steady key be blamed?** If in most rows a key's noise is at most N, it's listed only if its
true change, give or take N, reaches the threshold in its list's direction. So a steady key isn't
listed if N is under the threshold.

**When is an estimate exact?** If in most rows at most one of a key's neighbors changed, its
estimate and any change that's listed for it are its true change. In a comparison, that's rounded
toward zero. Every estimate follows the rule under [How it works](#how-it-works), ties included.

**What does a report hold?** A key is listed exactly when a bucket that moved by the threshold
spells it, it hashes back to that bucket, and most rows support it. No key is listed twice, or as
both a riser and a faller. A mover's `change` is its estimate, and reaches the threshold in its
list's direction. Each list begins with its largest change, and equal changes are in the order of
their keys' bytes. The number of crowded buckets is exact.

**Is a comparison exact too?** Each of its counters is exactly the period's, less the growth times
the baseline's. The rules for a report hold of those exact fractions, so rounding decides neither
which keys are listed nor which buckets are crowded. An estimate is the median of the exact figures,
rounded toward zero, and sets the lists' order. If every key's count is its baseline count times the
growth, nothing is listed and no bucket is crowded, at any threshold.

**Which growth do I get?** `Growth.new` returns the fraction that it was given, in lowest terms. A
measured growth is the median growth of the buckets whose baseline total is above zero, or the lower
of the middle two. If more than half of those buckets grew by the same positive fraction, that's the
growth.

**Is a batch the same as single adds?** It's accepted exactly when single adds would accept all its
entries, in order. It then gives exactly the sketch that they would, however the entries are split
into batches. Otherwise the failure has the position of the first entry that they'd refuse, and the
same reason and sizes.

**When is a call refused?** `add`, `minus`, `plus` and `estimate` fail only for a key of the wrong
size, different seeds or shapes, or an overflow. Counting two periods and subtracting them is never
refused if the keys have the right size, and all the amounts together, ignoring their signs, come to
no more than 2^62 − 1. Combining, comparing and measuring refuse different seeds, and then different
shapes, before anything else. After that, `compare` fails exactly when the change in some counter
passes ±(2^62 − 1), and no number wraps around on the way. `measure_growth` fails exactly when
there's no median above zero.

**Does a sketch keep its meaning?** A saved sketch reads back the same, if its bytes haven't
changed. Two sketches are equal exactly when their seeds, shapes and counters all are. A key's
buckets come from SipHash-2-4 of the whole key under the seed, by a fixed formula. Every sketch has
1 to 64 rows, whether it was made, combined or read from bytes.

### Where the proofs stop
- They're about calls that return. They assume that memory and time don't run out, and that the
  claims of Stet's standard library hold, including those on sorting, SipHash and bytes.
- They don't say how often keys share a bucket, that a listed key really occurred, or that a
  measured growth is the real trend.
- The rules about noise are only proved for subtracting, and not for comparisons.
- Those about keys' true counts and changes don't cover a sketch that was read from damaged bytes.

## What's only tested
- The hash spreads keys evenly, and so movers are found in realistic traffic.
- A single neighbor can't hide a change that reaches the threshold without crowding its bucket.
- A comparison's lists, estimates and crowds match a slow model that works from the keys' own
  counts, in model.tests. Its estimates are within the noise before they're rounded, and at a growth
  of 1 it gives the answers of subtracting.
- A measured growth is in lowest terms.
- A sketch that an earlier version saved still means the same, and the hash's numbers match a
  separate implementation. The formula's proof takes std's `splitmix.mix` as it finds it.
- Saved bytes are refused if they're cut short, or have the wrong sizes, too many rows or a counter
  out of range.
- A batch is about as fast as single adds. test/batch_speed.stet prints the times, for batches of 2,
  3 and 100,000 and up to 65,536 columns, and fails only if a batch is several times slower.
- Another program can add the package and compare its sketches, as test/importer.sh does.
- The failures have the right messages, and `WrongKeySize` gives the right sizes for an estimate.

The formula for memory was only measured by hand, as the peak of a native Linux program, with 1, 5
and 64 rows, and 77 sizes of key from 1 to 1,025 bytes.

## Benchmark
bench/main.stet plants 200 changes of 1,500 to 11,450 among a million 8-byte keys that each wobble
by up to 10, and reports with a threshold of 1,000. The first two tables are for seed 1. The times
are from a shared server, and vary.

| Columns | Found | False | Median error | Crowded | `add` | `minus` and `report` |
|-:|-:|-:|-:|-:|-:|-:|
| 64 | 41 | 0 | 672 | 306 of 320 | 0.1 µs | under 1 ms |
| 256 | 181 | 0 | 252 | 242 of 1,280 | 0.1 µs | under 1 ms |
| 1,024 | 200 | 0 | 126 | 81 of 5,120 | 0.2 µs | 2 ms |
| 4,096 | 200 | 0 | 51 | 20 of 20,480 | 0.5 µs | 8 ms |

It then plants the same changes in a period where every key also grew by 30%, with 1,024 columns.
Measuring takes under 1 ms, and gives 1.2999995.

| Calls | Found | False | Median error | Crowded | Time |
|-|-:|-:|-:|-:|-:|
| `minus` and `report` | 0 | 3 | | 5,120 of 5,120 | |
| `compare` and `report` | 200 | 0 | 125 | 81 of 5,120 | 3 ms |

Last, it plants 200 changes of one size, with 1,024 columns and each seed from 1 to 20. Even large
ones can be missed, when they share their buckets with each other.

| Size of the changes | 1,100 | 1,200 | 1,300 | 1,400 | 1,500 | 2,000 |
|-|-:|-:|-:|-:|-:|-:|
| Share listed, over all the seeds | 1% | 29% | 84% | 98% | 99% | 99% |
| Listed of 200, with the worst seed | 1 | 49 | 154 | 192 | 195 | 195 |
| With the best seed | 6 | 71 | 177 | 200 | 200 | 200 |

## Working on the package
NOTES.md has the rules that a change must keep. Check a change with `stet prove --thorough`, and
then `stet test --thorough --scripts`.

| Where | What's there |
|-|-|
| movers.stet | The public types and calls, with their claims |
| movers/ | Each subject's private code, the definitions that its claims use, and its lemmas |
| bucket.stet, fraction_bucket.stet | One bucket of a sketch or of a comparison, and how it's read |
| growth.stet, hashing.stet, median.stet | Growths, the choice of a key's buckets, and the median of its figures |
| proved.stet | The laws about whole periods, each beside its definitions |
| proved/, list_lemmas.stet | The lemmas behind those laws, and lemmas about plain lists |
| tests/ | Tests of the public calls, with a file for each subject. They share helpers.tests and drawn_traffic.tests |
| The .tests file beside a module | Tests that need that module's private names |
| model.tests | The slow model of comparisons |
| test/ | Scripts that time batches, and add the package to another program |

A spec function or a slow model may look like a copy of the code that it checks. Keep the two
separate, or one slip would change both.
