// Laws about whole periods. This file is only here for its proofs, and users can't import it.
import ./movers { Cell, Shape, Sketch, is_counted_in }

pub data Event { key: List<u8>, amount: Int }

// Adds up the amounts of one key.
spec fn count_of(key: [u8], events: [Event]) -> Int {
  events.sum(event => if event.key == key { event.amount } else { 0 })
}

// Adds up the amounts of all the keys that a counter includes.
spec fn total_in(seed: u64, shape: Shape, cell: Cell, events: [Event]) -> Int {
  events.sum(event => if is_counted_in(seed, shape, event.key, cell) { event.amount } else { 0 })
}

fn sketch_of(seed: u64, shape: Shape, events: [Event]) -> Sketch {
  claim if succeeds { result.seed == seed and result.shape == shape }
  claim if succeeds {
    every cell: Cell { result.counter(cell) == total_in(seed, shape, cell, events) }
  }

  var sketch = Sketch.new(seed, shape)
  for at, event in events {
    invariant sketch.seed == seed and sketch.shape == shape
    invariant every cell: Cell {
      sketch.counter(cell) == total_in(seed, shape, cell, events[..at])
    }

    sketch.add(event.key, event.amount)
  }

  sketch
}

// Subtracting two periods gives the sketch of any list of their net changes.
pub fn difference_is_net(
  seed: u64,
  shape: Shape,
  later: [Event],
  earlier: [Event],
  net: [Event],
) -> Bool {
  proved require every key: List<u8> {
    count_of(key, net) == count_of(key, later) - count_of(key, earlier)
  }

  claim if succeeds { result }

  difference = sketch_of(seed, shape, later).minus(sketch_of(seed, shape, earlier))
  expected = sketch_of(seed, shape, net)
  prove every cell: Cell { difference.counter(cell) == expected.counter(cell) } by {
    totals_follow_counts(seed, shape, cell, later, earlier, net)
  }

  proof movers.counters_decide(difference, expected)
  difference == expected
}

// A counter depends on each key's count, and not on how that was split up or ordered. The induction
// removes one key at a time from all three lists.
proof fn totals_follow_counts(
  seed: u64,
  shape: Shape,
  cell: Cell,
  later: [Event],
  earlier: [Event],
  net: [Event],
) {
  require every key: List<u8> {
    count_of(key, net) == count_of(key, later) - count_of(key, earlier)
  }

  claim total_in(seed, shape, cell, net)
    == total_in(seed, shape, cell, later) - total_in(seed, shape, cell, earlier)
  decreases later.size + earlier.size + net.size

  if later.size + earlier.size + net.size > 0 {
    key = if later.size > 0 {
      later[0].key
    } else if earlier.size > 0 {
      earlier[0].key
    } else {
      net[0].key
    }

    removing_a_key(seed, shape, cell, key, later)
    removing_a_key(seed, shape, cell, key, earlier)
    removing_a_key(seed, shape, cell, key, net)
    totals_follow_counts(
      seed,
      shape,
      cell,
      without(key, later),
      without(key, earlier),
      without(key, net),
    )
  }
}

spec fn without(key: [u8], events: [Event]) -> [Event] { events.filter(event => event.key != key) }

proof fn removing_a_key(seed: u64, shape: Shape, cell: Cell, key: [u8], events: [Event]) {
  claim without(key, events).size <= events.size
  claim if events.size > 0 and events[0].key == key { without(key, events).size < events.size }
  claim every other: List<u8> {
    count_of(other, without(key, events)) == if other == key { 0 } else { count_of(other, events) }
  }

  claim total_in(seed, shape, cell, events)
    == total_in(seed, shape, cell, without(key, events))
      + if is_counted_in(seed, shape, key, cell) { count_of(key, events) } else { 0 }
}
