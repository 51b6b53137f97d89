# movers
Finds the keys whose counts changed most between two periods, in fixed memory and without keeping a
list of keys. The biggest movers are often absent from a list of the most common items. Count each
period in a sketch, subtract one from the other to cancel the steady traffic, and read the keys back
out of what's left.

Add it with `stet add PATH/TO/THIS/FOLDER local/movers`.

```stet
import local/movers { Shape, Sketch }

fn main() {
  shape = Shape { key_size: 4 }
  seed = Random.bytes(8).le64(0) else never  // Both periods need the same seed.
  var yesterday = Sketch.new(seed, shape), today = Sketch.new(seed, shape)

  yesterday.add([10, 0, 0, 1], 1_000_000)
  yesterday.add([10, 0, 0, 2], 700)
  today.add([10, 0, 0, 1], 1_000_000)
  today.add([10, 0, 0, 3], 450)

  report = today.minus(yesterday).report(100)
  for mover in report.risers + report.fallers {
    Console.print("{mover.key.map(byte => Int(byte))} {mover.change}")
  }

  Console.print("{report.crowded_buckets} buckets were too crowded to read")
}
```
```text
[10, 0, 0, 3] 450
[10, 0, 0, 2] -700
0 buckets were too crowded to read
```
demo/main.stet does the same with 50,000 clients of a web site.

| Call | What it does |
|-|-|
| `Sketch.new(seed, shape)` | Makes an empty sketch. A `Shape` has a `key_size` in bytes, `rows` (5) and `columns` (1,024). |
| `add(key, amount = 1)` | Adds to a key's count, or takes from it. For a number as a key, pass `id.be_bytes()`. |
| `minus(earlier)` | Returns the sketch of the net changes. |
| `plus(other)` | Returns the sketch of two streams together. |
| `report(threshold)` | Returns `risers` and `fallers`, each with its largest change first, and `crowded_buckets`. |
| `estimate(key)` | Estimates the change of any key. |
| `bytes.encode(sketch)`, `bytes.try_decode<Sketch>(data)` | Saves a sketch, including its seed, and reads it back. These are in std's `bytes`. |

A call fails with `WrongKeySize`, with `Mismatch` if two seeds or shapes differ, or with `Overflow`
if an amount or a counter would pass ±(2^62 − 1).

## How it works
Each row hashes a key to one bucket, which keeps a total and a counter for each bit of the key. So
every bit splits the total into two sides, and the side that moved further gives that bit of the
key. The key is reported if it hashes back to that bucket, and more than half of the rows support
it: their total, and the key's side of every bit, moved by the threshold or more in the same
direction. Its estimate is the median of its buckets' totals.

A bucket is *crowded* if something in it moved by the threshold and no one key accounts for that: a
bit is tied, both sides of a bit reached the threshold, or the key doesn't hash back.

## Choosing the numbers
- **The results are candidates.** A change near the threshold may fall on either side of it, and a
  badly crowded sketch can give a wrong estimate or a key that never occurred.
- **Use about five columns or more for each mover that you expect.** A few crowded buckets are
  normal, since other rows can still read their keys. If a large share of the `rows × columns`
  buckets are crowded, raise the threshold or use more columns.
- **Compare periods of about the same volume.** Growth in all the keys is noise in every bucket.
- **If outsiders choose the keys, keep the seed random and private,** or they can pick keys that
  hide each other.
- **A sketch takes about `rows × columns × (64 × key_size + 32)` bytes,** which is 2.8 MB for 8-byte
  keys in the default shape.

bench/main.stet plants 200 changes of 1,500 to 11,450 among a million 8-byte keys that each wobble
by up to 10, and reports with a threshold of 1,000. The times are from a shared server, and vary.

| Columns | Found | False | Median error | Crowded | `add` | `minus` and `report` |
|-:|-:|-:|-:|-:|-:|-:|
| 64 | 41 | 0 | 3,123 | 306 of 320 | 0.2 µs | under 1 ms |
| 256 | 181 | 0 | 302 | 241 of 1,280 | 0.2 µs | 1 ms |
| 1,024 | 200 | 0 | 73 | 81 of 5,120 | 0.2 to 0.4 µs | 3 to 5 ms |
| 4,096 | 200 | 0 | 37 | 20 of 20,480 | 0.5 to 1.4 µs | 12 to 25 ms |

## What's proved
- Subtracting two periods gives exactly the sketch of their net changes.
- Two periods in which every key has the same count report no movers and no crowded buckets.
- A key is listed exactly when a bucket that moved by the threshold spells it, it hashes back to
  that bucket, and most rows support it. The number of crowded buckets is exact.
- A change is listed, on the right side, if in most rows it's larger than the other changes in its
  bucket put together, by at least the threshold.
- Sketches with different seeds or shapes are never combined.
- No counter wraps around. `add`, `minus` and `plus` fail only for the reasons above, and an `add`
  that fails changes nothing.

The laws about whole periods are in proved.stet.

## What's only tested
- The estimates, which are off by no more than the median, over the rows, of the other changes in
  the key's bucket.
- The order of the lists, and that no key is listed twice.
- That the hash spreads keys evenly, and so how often movers are found in realistic traffic.
- That a saved sketch reads back the same. Its sizes and counters are checked as it's read.

A threshold or a dimension under 1 is a mistake in the caller, and panics. For a number from
outside, use `Threshold.of(n)` or `Dimension.of(n)`.
