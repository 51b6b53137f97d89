# Notes

## Open questions about the spec
None.

## Rules that must always hold
1. **Subtracting.** Subtracting one period from another gives exactly the sketch of the net changes.
   So two periods with the same counts report nothing, whatever order their traffic came in.
2. **Support.** I'm only told about a key if it was read from a bucket that it hashes to, and most
   rows support its change. A row *supports* a key if the total of the key's bucket, and the key's
   own side of every bit there, all moved by the threshold or more, in the reported direction. The
   total alone would let any key borrow the support of a large neighbor.
3. **Clear changes.** A change that reaches my threshold and clearly outweighs its neighbors is
   reported, once, and on the right side. "Clearly" means by the whole threshold, since the rule on
   support wins over this one.
4. **Crowding.** A bucket that's too crowded to read is counted, and not passed over as quiet. That
   includes one that spells a key whose support its neighbors take away. It also includes one where
   a change dominates and hides a second, if both beat the rest of the bucket by the threshold. The
   first is still read.
5. **Estimates.** An estimate is off by no more than the key's neighbors moved in most rows. If in
   most rows the key shares its bucket with at most one other key that changed, it's the true
   change. A comparison's rounding toward zero comes on top of both. A listed change reaches the
   threshold in its list's direction.
6. **Mismatches.** Sketches with different seeds or shapes are never combined, compared or measured
   against each other. That's refused before any other failure.
7. **Refusals.** No number silently overflows or wraps around, and a call that's refused changes
   nothing.
8. **Batches.** A batch is accepted exactly when its entries would all be accepted one at a time, in
   order. It then gives exactly the sketch that those single adds would, however I split the entries
   into batches. Otherwise the failure is about the first entry that wouldn't be accepted, and none
   of the batch is left in the sketch, not even the entries before that one.
9. **Comparisons.** In a comparison, a key's change is its count in the period, less the growth
   times its count in the baseline. If that's zero for every key, nothing is listed and no bucket is
   crowded, at any threshold. Every rule for reading keys, support, crowding and medians applies to
   those changes as exact fractions, so rounding never decides which keys are listed or which
   buckets are crowded.
10. **Measured growth.** If more than half of the buckets that are measured grew by the same
    positive fraction, that's the growth measured, however far the others moved.
11. **Rows.** No sketch has more than 64 rows, however I came by it.

## Other rules
- A failure never prints a seed.
- A key's buckets depend only on the seed and the shape, on every machine. Saved sketches rely on
  that, so the hash can't change.
