// When a batch is accepted, and how one that's refused is taken back.

part of movers

// Undoes the entries that were just added. Going backward, each counter only returns to values that
// it held before, so none can overflow.
fn Sketch.take_back(edit self, added: [Entry], start: ProofOnly<Sketch>) {
  proved require @is_after(start, added), start.admits_first(added, added.size)
  claim self == start

  for at, entry in reverse added {
    invariant @is_after(start, added[..at])

    prove start.admits(added, at) and (at == 0 or start.admits(added, at - 1))
    prove @can_hold(entry.key, -entry.amount) by {
      room_is_in_counters(self, entry.key, -entry.amount)
    }

    @add(entry.key, -entry.amount) catch _ { never }
  }

  proof counters_decide(self, start)
}

// The claims are written in terms of these definitions.

// Whether this is an earlier sketch with these entries added, and nothing else.
internal spec fn Sketch.is_after(self, start: Sketch, entries: [Entry]) -> Bool {
  @seed == start.seed and @shape == start.shape and every cell: Cell {
    @counter(cell) == start.counter(cell) + total_in(start.seed, start.shape, cell, entries)
  }
}

// Whether the entry at a position would be accepted, once those before it had been added.
internal spec fn Sketch.admits(self, entries: [Entry], at: Int) -> Bool {
  0 <= at < entries.size
    and entries[at].key.size == @shape.key_size
    and fits(entries[at].amount)
    and every cell: Cell {
      fits(@counter(cell) + total_in(@seed, @shape, cell, entries[..at + 1]))
    }
}

internal spec fn Sketch.admits_first(self, entries: [Entry], count: Int) -> Bool {
  every at in 0..count { @admits(entries, at) }
}

// Whether a failure names the first entry that wouldn't be accepted, and says why. A key of the
// wrong size is refused for that, whatever its amount.
internal spec fn Sketch.is_first_refusal(self, entries: [Entry], refused: RefusedEntry) -> Bool {
  at = refused.position
  if at >= entries.size { return false }
  size = entries[at].key.size
  @admits_first(entries, at) and not @admits(entries, at) and match refused.reason {
    :wrong_key_size(it) =>
      size != @shape.key_size and it.expected == @shape.key_size and it.found == size
    :overflow(_) => size == @shape.key_size
  }
}
