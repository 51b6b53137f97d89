# Reviews

## 2027-01-07, at 9f683f3
**No bug was found in the code.** README.md promised too much in two places, which are the first two
points for the owner.

### What I tried
Apart from the benchmark and the demo, these ran in separate programs that added the package as a
user would.
- 172,000 random calls against a model in Python, with its own hash and exact fractions. They mixed
  adds, batches (12,000 of them refused), sums, differences, saving, growths and comparisons. They
  had ties, 1 to 6 rows, keys of 1 to 17 bytes, wrong sizes, mismatched sketches, and amounts,
  thresholds and growths at their limits. Every answer and message agreed.
- 100,000 entries in batches of 2, 3 and 100,000, with up to 65,536 columns, 31 rows or 1,000-byte
  keys, and with one key repeated. Batches took as long as single adds. One that was refused at its
  end took twice as long, and left the same bytes. Those sketches also saved and read back.
- README.md's three examples and the benchmark's counts, which match, and the demo.
- A threshold, a dimension and a growth of 0, which panic as README.md says.

### For the owner to decide
Each follows NOTES.md, but could hurt a user. They use seed 1, 4-byte keys that are numbers with the
high byte first, and the default shape unless another is given.

1. **A measured growth can blame a very large key that followed the trend exactly.** For n from 1 to
   50,000, key n goes from 1,000 + n % 1,000 to 1.3 times that, with halves rounded up. Key 0 goes
   from 100,000,000 to 130,000,000. The growth measures 47225/36326, or 1.300033, and at a threshold
   of 1,000 key 0 is a faller at −3,302, with no crowded bucket. Seeds 2 and 3 are alike. At 13/10,
   nothing is listed. README.md said that a measured growth misleads in two cases, and this is a
   third. Is a warning enough?
2. **A mover can be missed with no crowded bucket.** Keys 1 to 100,000 each fall by 7, except that
   key 500 rises by 1,200. At a threshold of 1,000 nothing is listed or crowded, and its estimate is
   507. README.md warned of misses, but said that a key which "stands out" in most rows is found.
   This one outweighs its neighbors together, though not by the threshold. Should a report warn when
   all the buckets drift one way?
3. **Keys that hardly moved, or never occurred, can be listed.** If keys 1 to 50,000 each rise by
   100, a threshold of 1,000 lists 13 keys, led by key 3,753 at 5,500. Every bucket is crowded
   there. But with one column, keys 3, 5 and 6 at 60 each and a threshold of 100 list key 7 at 180,
   and none is crowded.
4. **The two known cases of a misleading growth give no sign of it,** at a threshold of 100. If
   three keys go from 100 each to 100, 500 and 500, the steady one is a faller at −400. If 30 of 100
   keys go from 1 to 2, and another from 10,000 to 13,000, the growth is 1/1 and that key is a riser
   at 3,000.
5. **Damage to a saved sketch is usually accepted.** With 8 columns and key 1 at 500, 10,860 of the
   12,992 single flipped bits were accepted. At a threshold of 100, 1,645 changed the report, and 5
   lost the riser. Should the format have a checksum?
6. **A sketch with very many rows stalls `report`, and saved bytes choose their own shape.** With 2
   columns and 200 random keys, it took 3 seconds at 10,000 rows, and 114 at 40,000, which saves to
   12 MB. Should rows have a limit?
7. **Another package can't compare two sketches with `==`,** though this one's tests do. It doesn't
   compile, so a user has to compare their saved bytes. Nothing promises it, and `Growth` allows it.

## 2027-01-07, at 19af193
**No bug was found.** This second review looked where the first didn't.

### What I tried
These ran in separate programs that added the package as a user would.
- 5,000 random pairs of sketches, with keys of up to 40 bytes and numbers near 2^53 and 2^62, in
  native, development, JavaScript and Wasm builds. Their answers, failures and saved bytes agreed.
- 285 forged sketches, with a counter out of range, ragged lists, false dimensions, huge lengths or
  deep nesting. All were refused, in 0.2 seconds together. 24 with counters at their limits were
  accepted, and using them caused no panic.
- Saving a 4.5 GB sketch, sketches inside a caller's record, several in one stream, and a rolling
  week that was saved and read back on each of 400 days. Nothing was lost.
- 16 tasks that sent good and refused batches to one sketch, counting and reporting on several
  cores, combining a sketch with itself, and editing one after copying or comparing it. Batches of 2
  stay as fast as single adds when a wide sketch is in a Map, a List, a Frozen or a shared port.
- Upgrading a caller from b9e28f0, which had no comparisons or batches. Its saved sketch opened, its
  calls took about as long, and its release passed.
- Many ties. Measuring 327,680 buckets took under 20 ms, and reporting 200,000 equal movers took
  about a second. Keys with one bit set, one bit clear or a shared prefix were found as often as
  random ones, over 100 seeds.

### For the owner to decide
These are numbered on from the first review's, and use the same seed, keys and shape.

8. **Bursty traffic skews the growth that's measured between a day and a week,** which is the use
   that README.md shows. On day d, from 0 to 6, key n from 1 to 10,000 has 5,000 if n ≤ 3,500 and
   n % 7 = d, and otherwise 200. Key 0 has 100,000 every day. Today repeats day 0, so all the days
   have the same volume, yet the growth measures 1/11 and not 1/7. At a threshold of 25,000, key 0
   is a riser at 36,363. If it falls to 60,000 today, nothing is listed. No bucket is crowded either
   time, and seeds 2 and 3 are alike. Both lists are right at 1/7, or with 65,536 columns. This
   follows NOTES.md, but a user is unlikely to recognize it in README.md's three warnings: no count
   is tiny, no burst nears the threshold, and key 0's day is only four times the threshold. Should
   README.md warn of it?
9. **A small riser can be ranked among the largest, at the advised five columns for each mover.**
   Keys 1 to 100 rise by 1,000,000, and keys 101 to 200 by 150. With seed 2 and a threshold of 100,
   key 159 is listed sixth, at 1,000,150, ahead of 95 real floods. Only 95 of the 5,120 buckets are
   crowded, about as many as in the benchmark's good result. Some small riser is shown at a million
   or more for 46 of the seeds from 1 to 100. That follows the rule for medians. Should the advice
   ask for more columns where the sizes and the order matter?
10. **Two of README.md's figures are hopeful.** With 65,536 columns, a program that held one sketch
    took 1.2 to 1.3 times the memory that the formula gives, and 1.5 times with 17-byte keys. And
    "all of them at 1,400" held only for seed 1. Seeds 2 to 10 listed 193 to 199 of the 200.
