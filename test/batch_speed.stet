// Times batches against single adds, at the largest sizes that users have. A batch that copied or
// scanned the sketch would be thousands of times slower, so the limit leaves room for a busy
// machine.
import movers { Dimension, Entry, Shape, Sketch }

const entry_count = 100_000
const rounds = 3
const max_slowdown = 5

fn timed(work: fn()) -> Duration {
  start = Clock.monotonic()
  work()
  Clock.monotonic() - start
}

fn add_singly(edit sketch: Sketch, entries: [Entry]) {
  for entry in entries {
    sketch.add(entry.key, entry.amount) catch e { panic("{e}") }
  }
}

fn add_in_batches(edit sketch: Sketch, entries: [Entry], size: Dimension) {
  for batch in entries.chunks(size) {
    sketch.add_batch(batch) catch e { panic("{e}") }
  }
}

// Each batch is refused at its last entry, so all the others have to be taken back.
fn refuse_batches(edit sketch: Sketch, batches: [List<Entry>]) {
  for batch in batches {
    sketch.add_batch(batch) catch refused {
      if refused.position == batch.size - 1 { continue }
    }

    panic("a batch wasn't refused at its last entry")
  }
}

fn check_speed(columns: Dimension, size: Dimension) {
  entries = List.filled_by(entry_count, n => Entry { key: copy u32(n).be_bytes()[..], amount: n })
  spoiled = entries.chunks(size).map(batch => batch + [Entry { key: [], amount: 1 }])
  var single = Sketch.new(1, Shape { key_size: 4, columns })
  var batched = copy single
  var singly = 1h, accepted = 1h, refused = 1h
  for _ in 0..rounds {
    singly = min(singly, timed(() => add_singly(edit single, entries)))
    accepted = min(accepted, timed(() => add_in_batches(edit batched, entries, size)))
    refused = min(refused, timed(() => refuse_batches(edit batched, spoiled)))
  }

  Console.print(
    "{columns} columns, batches of {size}: singly {singly}, accepted {accepted}, refused {refused}"
  )
  if batched != single { panic("batches gave another sketch than single adds") }
  if accepted > singly * max_slowdown { panic("accepted batches are too slow") }

  // Taking an entry back costs as much as adding it did.
  if refused > singly * 2 * max_slowdown { panic("refused batches are too slow") }
}

fn main() {
  for columns in [1024, 65_536] {
    for size in [2, 3, entry_count] { check_speed(columns, size) }
  }
}
