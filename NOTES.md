# Notes

## Open questions about the spec
None.

## Rules that must always hold
1. Subtracting one period from another gives exactly the sketch of the net changes.
2. Subtracting two periods with the same counts reports nothing, whatever order their traffic came
   in.
3. I'm only told about a key if it was read from a bucket that it hashes to, and most rows support
   its change.
4. A change that reaches my threshold and clearly outweighs its neighbors is reported, once, and on
   the right side. "Clearly" means by the whole threshold, since rule 7 wins over this one. A bucket
   that's too crowded to read is counted, and not passed over as quiet. That includes one that
   spells a key whose support its neighbors take away.
5. Sketches with different seeds or shapes are never combined, compared or measured against each
   other. That's refused before any other failure.
6. No count silently overflows, and a call that's refused changes nothing. A refused batch leaves
   none of its entries in the sketch, not even those before the one at fault.
7. A row *supports* a key if the total of the key's bucket, and the key's own side of every bit
   there, all moved by the threshold or more, in the reported direction. The total alone would let
   any key borrow the support of a large neighbor.
8. A bucket can be read and still be *too crowded*. If one change dominates a bucket and hides a
   second, and both beat the rest of the bucket by the threshold, the first is read, and the bucket
   counts as crowded.
9. In a comparison, a key's change is its count in the period, less the growth times its count in
   the baseline. If that's zero for every key, nothing is listed and no bucket is crowded, at any
   threshold.
10. Rounding never decides which keys are listed or which buckets are crowded, and no number wraps
    around. Every rule for reading keys, support, crowding and medians applies to a comparison's
    changes as exact fractions.
11. If more than half of the buckets that are measured grew by the same positive fraction, that's
    the growth measured, however far the others moved.
12. Batches that are accepted give exactly the sketch that single adds of their entries would,
    however I split the entries into batches.
13. A batch is accepted exactly when its entries would all be accepted one at a time, in order. If
    they wouldn't, the failure is about the first one that wouldn't be.
14. If in most rows a key shares its bucket with at most one other key that changed, its estimate is
    its true change, rounded toward zero in a comparison.
15. A listed change reaches the threshold in its list's direction, and an estimate is off by no more
    than its neighbors moved in most rows. A comparison's rounding comes on top of that.
16. No sketch has more than 64 rows, however I came by it.

## Other rules
- Movers with equal changes are listed in the order of their keys' bytes.
- With an even number of rows, exactly half isn't a majority, and an estimate is the number nearest
  to zero between the middle two figures.
- If both the seeds and the shapes differ, the failure names the seeds. It never prints them.
- A key's buckets depend only on the seed and the shape, on every machine. Saved sketches rely on
  that, so the hash can't change.
- Guarding saved sketches against damage and forgery is the caller's job.
- A growth is given as two whole numbers, each from 1 to 2^62 − 1, and reads back in lowest terms. A
  number out of that range is a caller's mistake.
- A comparison's threshold is a whole number in the period's units. Only the change that's shown is
  rounded, toward zero, and the lists are ordered by that number.
- At a growth of 1, a comparison gives the answers of subtracting.
- A comparison is refused as an overflow exactly when the exact change in some counter is further
  from zero than 2^62 − 1. As in subtracting, the counters are each bucket's total and its counter
  for each bit.
- The buckets that are measured are those, in all rows, whose total in the baseline is above zero.
  The growth is the median of their totals in the period over their totals in the baseline, or the
  lower of the middle two. With no such bucket, or a median that isn't above zero, no growth can be
  measured.
- A refused batch's failure holds the entry's position, counting from 0, and the failure that a
  single add would give. Its message has both.
- A batch takes about as long as single adds of its entries, however long it is and however wide the
  sketch is. One that's refused can take twice as long, since its earlier entries are taken back.
