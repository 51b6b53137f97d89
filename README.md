# movers
Finds the keys whose counts changed most between two periods, in fixed memory and without keeping a
list of keys. The biggest movers are often absent from a list of the most common items. Count each
period in a sketch, subtract one from the other to cancel the steady traffic, and read the keys back
out of what's left.

Add it with `stet add PATH/TO/THIS/FOLDER local/movers`.

```stet
import local/movers { Shape, Sketch }

fn main() {
  shape = Shape { key_size: 4 }
  seed = Random.bytes(8).le64(0) else never  // Both periods need the same seed.
  var yesterday = Sketch.new(seed, shape), today = Sketch.new(seed, shape)

  yesterday.add([10, 0, 0, 1], 1_000_000)
  yesterday.add([10, 0, 0, 2], 700)
  today.add([10, 0, 0, 1], 1_000_000)
  today.add([10, 0, 0, 3], 450)

  report = today.minus(yesterday).report(100)
  for mover in report.risers + report.fallers {
    Console.print("{mover.key.map(byte => Int(byte))} {mover.change}")
  }

  Console.print("{report.crowded_buckets} buckets were too crowded to read")
}
```
```text
[10, 0, 0, 3] 450
[10, 0, 0, 2] -700
0 buckets were too crowded to read
```
demo/main.stet does the same with 50,000 clients of a web site.

| Call | What it does |
|-|-|
| `Sketch.new(seed, shape)` | Makes an empty sketch. A `Shape` has a `key_size` in bytes, `rows` (5) and `columns` (1,024). |
| `add(key, amount = 1)` | Adds to a key's count, or takes from it. For a number as a key, pass `u64(id).be_bytes()`, which is 8 bytes. |
| `minus(earlier)` | Returns the sketch of the net changes. |
| `plus(other)` | Returns the sketch of two streams together. |
| `report(threshold)` | Returns `risers` and `fallers`, each with its largest change first, and `crowded_buckets`. |
| `estimate(key)` | Estimates the change of any key. |
| `bytes.encode(sketch)`, `bytes.try_decode<Sketch>(data)` | Saves a sketch, including its seed, and reads it back. These are in std's `bytes`. |

A call fails with `WrongKeySize`, with `Mismatch` if two seeds or shapes differ, or with `Overflow`
if an amount or a counter would pass ±(2^62 − 1).

## How it works
Each row hashes a key to one bucket, which keeps a total and a counter for each bit of the key. So
every bit splits the total into two sides, and the side that moved further gives that bit of the
key. The key is reported if it hashes back to that bucket, and more than half of the rows support
it: their total, and the key's side of every bit, moved by the threshold or more in the same
direction. Its estimate is the median of its buckets' totals.

A bucket is *crowded* if its total or a side of a bit moved by the threshold, and no one key
accounts for that: a bit is tied, both sides of a bit reached the threshold, or the key that it
spells doesn't hash back or isn't supported there.

## Choosing the numbers
- **The results are candidates.** With too few columns, a sketch can give a wrong estimate or a key
  that never occurred, even if no bucket is counted as crowded.
- **Set the threshold well under the smallest change that you need listed.** Support takes every one
  of a key's counters, so noise nearly always works against it. Among the benchmark's million keys,
  at a threshold of 1,000, the default shape lists 2% of changes of 1,100, 36% at 1,200 and all of
  them at 1,400. The rest only show as crowded buckets.
- **A mover can be missed even if no bucket is crowded.** Two or more neighbors can together hold
  every counter of its bucket under the threshold, and four keys can cancel there exactly. A key is
  still found if it stands out in most of its rows.
- **Use about five columns or more for each mover that you expect.** A few crowded buckets are
  normal, since other rows can still read their keys. If a large share of the `rows × columns`
  buckets are crowded, raise the threshold or use more columns.
- **Compare periods of about the same volume.** Growth in all the keys is noise in every bucket.
- **If outsiders choose the keys, keep the seed random and private,** or they can pick keys that
  hide each other.
- **A sketch takes about `rows × columns × (64 × key_size + 32)` bytes,** which is 2.8 MB for 8-byte
  keys in the default shape.
- **Keep the rows few.** `report` checks each key that it reads against every row, so its time can
  grow with the square of their number.

bench/main.stet plants 200 changes of 1,500 to 11,450 among a million 8-byte keys that each wobble
by up to 10, and reports with a threshold of 1,000. The times are from a shared server, and vary.

| Columns | Found | False | Median error | Crowded | `add` | `minus` and `report` |
|-:|-:|-:|-:|-:|-:|-:|
| 64 | 41 | 0 | 3,123 | 306 of 320 | 0.2 µs | under 1 ms |
| 256 | 181 | 0 | 302 | 242 of 1,280 | 0.2 µs | 1 ms |
| 1,024 | 200 | 0 | 73 | 81 of 5,120 | 0.2 to 0.4 µs | 3 to 5 ms |
| 4,096 | 200 | 0 | 37 | 20 of 20,480 | 0.5 to 1.4 µs | 12 to 25 ms |

## Saved sketches
Reading checks that the bytes are well formed, that the numbers of rows, buckets and counters match
the shape, and that each counter is within ±(2^62 − 1). **The check stops there.** There's no
checksum, and the counters aren't compared with each other or with the seed. So a flipped bit in a
counter or in the seed usually gives a sketch that's accepted, and whose reports may be wrong. If
the bytes could be damaged or forged, keep a checksum or a signature with them.

The shape comes from the bytes too, so compare `sketch.shape` with the one that you expect before
you call `report`. A forged 1.4 MB sketch with 40,000 rows keeps it busy for about 40 seconds.

## What's proved
Of every sketch:
- A key is listed exactly when a bucket that moved by the threshold spells it, it hashes back to
  that bucket, and most rows support it. The number of crowded buckets is exact.
- No key is listed twice, or as both a riser and a faller. Each list begins with its largest change,
  and equal changes are in the order of their keys' bytes.
- An estimate is the median of the key's bucket totals. With an even number of rows, it's the number
  nearest to zero between the middle two. A mover's `change` is that estimate, and reaches the
  threshold in its list's direction.
- Sketches with different seeds or shapes are never combined. If both differ, the failure names the
  seeds.
- No counter wraps around. `add`, `minus`, `plus` and `estimate` fail only for the reasons above,
  and an `add` that fails changes nothing.
- A key's buckets come from SipHash-2-4 of the whole key under the seed, by a fixed formula.
- A saved sketch reads back the same, if its bytes haven't changed.

Of whole periods, in proved.stet:
- Subtracting two periods gives exactly the sketch of their net changes.
- Two periods in which every key has the same count report no movers and no crowded buckets.
- A change is listed, on the right side, if in most rows it's larger than the other changes in its
  bucket put together, ignoring their signs, by at least the threshold.
- If in most rows a change is larger than those others by any amount, and its bucket's total or a
  side of a bit moved by the threshold, then it's listed on the right side or some bucket is counted
  as crowded.
- If two keys share a bucket, and each change is larger than the rest of that bucket's put together,
  ignoring their signs, by at least the threshold, then `crowded_buckets` isn't 0.
- If in most rows the other changes in a key's bucket come to no more than some amount, ignoring
  their signs, then the key's estimate is off by no more than that.
- Such a key is listed only if its true change, give or take that amount, reaches the threshold in
  its list's direction. So a steady key isn't listed if that amount is under the threshold.
- Counting two periods and subtracting them is never refused if the keys have the right size, and
  all the amounts together, ignoring their signs, come to no more than 2^62 − 1.

Where the proofs stop:
- They're about calls that return. They assume that memory and time don't run out, and that the
  claims of Stet's standard library hold, including those on sorting, SipHash and bytes.
- They don't say how often keys share a bucket, or that a listed key really occurred.
- Those about whole periods don't cover a sketch that was read from damaged bytes.

## What's only tested
- That the hash spreads keys evenly, and so how often movers are found in realistic traffic.
- That the hash's numbers match a separate implementation, and that a sketch which an earlier
  version saved still means the same. The formula's proof takes std's `splitmix.mix` as it finds it.
- That bytes which are cut short, or have the wrong sizes or a counter out of range, are refused.
- That a single neighbor can't hide a change that reaches the threshold without crowding its bucket.
- The failures' messages, and the sizes that `WrongKeySize` gives.

## What's checked at run time
A threshold or a dimension under 1 is a mistake in the caller, and panics. For a number from
outside, use `Threshold.of(n)` or `Dimension.of(n)`. Give a dimension an upper limit of your own as
well, since a shape that doesn't fit in memory ends the program. Saved bytes are checked on every
read, as far as "Saved sketches" says.
