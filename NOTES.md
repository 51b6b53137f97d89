# Notes

## Open questions about the spec
- **Is a bucket "too crowded" if it spells a key, and the neighbors take away that key's support?**
  Here it is, so that a change which goes unlisted doesn't look like a quiet period (rule 4). The
  cost is that a change somewhat under the threshold can also be counted, when noise lifts one of
  its counters. The alternative is to call such a bucket read, and say nothing of it.
- **Which gives way when rules 4 and 7 disagree?** Here rule 7 wins, so "clearly outweighs" means by
  the whole threshold. At a threshold of 1,000, a rise of 1,000 beside a fall of 1 gets no support,
  and is only counted as a crowd. The alternative is to ask less of a key's sides, such as half the
  threshold, which would list more true movers and more false ones.
- **May rule 8 say "if both beat the rest of the bucket by the threshold"?** That much is what's
  built. As it's written, it asks more than the counters can tell: at a threshold of 200, changes of
  5,000, 200 and −1 can give the same bucket as 5,001, 199 and −1, and it isn't counted as crowded.
  The alternative is to count every bucket that shows a second key, which is nearly all of those
  that hold a mover in real traffic.
- **Should saved sketches be protected from damage and forgery?** The spec doesn't mention saving,
  and here that's left to the caller. A flipped bit is usually accepted, and a forged shape can make
  `report` very slow. The alternative is a checksum, which needs a new version of the format, and a
  limit on the rows.

## Rules that must always hold
1. Subtracting one period from another gives exactly the sketch of the net changes.
2. Two periods with the same counts report nothing, whatever order their traffic came in.
3. I'm only told about a key if it was read from a bucket that it hashes to, and most rows support
   its change.
4. A change that reaches my threshold and clearly outweighs its neighbors is reported, once, and on
   the right side. A bucket that's too crowded to read is counted, and not passed over as quiet.
5. Sketches with different seeds or shapes are never combined.
6. No count silently overflows, and a call that's refused changes nothing.
7. A row *supports* a key if the total of the key's bucket, and the key's own side of every bit
   there, all moved by the threshold or more, in the reported direction. The total alone would let
   any key borrow the support of a large neighbor.
8. A bucket can be read and still be *too crowded*. If one change dominates a bucket and hides a
   second that reaches the threshold, the first is read, and the bucket counts as crowded.

## Other rules
- Movers with equal changes are listed in the order of their keys' bytes.
- With an even number of rows, exactly half isn't a majority, and an estimate is the number nearest
  to zero between the middle two totals.
- If both the seeds and the shapes differ, the failure names the seeds. It never prints them.
- A key's buckets depend only on the seed and the shape, on every machine. Saved sketches rely on
  that, so the hash can't change.
