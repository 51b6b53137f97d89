// Only the tests that reach into a sketch's private rows are here. One that makes just the public
// calls goes in tests/, in the file for its subject.
import sim
import tasks
import ./tests/drawn_traffic { small }
import ./tests/helpers { empty_report }

test "a key is counted in one bucket of each row" {
  var sketch = Sketch.new(1, small)
  sketch.add("ab", 6)
  sketch.add("ab")
  expect sketch.rows.size == 3
  for buckets in sketch.rows { expect buckets.map(it => it.total).sorted() == [0, 0, 0, 7] }
}

fn can_make_rows(rows: Int) -> Bool {
  tasks.isolated(() => Sketch.new(1, Shape { ..small, rows }).rows.size == rows) catch _ { false }
}

test "asking for 65 rows is a caller's mistake, like asking for none" {
  sim.allow_panics(2)
  expect can_make_rows(1) and can_make_rows(64)
  expect not can_make_rows(0)
  expect not can_make_rows(65)
}

test "a key that doesn't hash back isn't reported, even if its own bucket supports it" {
  var sketch = Sketch.new(1, Shape { key_size: 2, rows: 1, columns: 2 })
  home = column_of(hash_key(1, "up"), 0, 2)
  sketch.rows[0][home].add("up", 500)
  sketch.rows[0][home].add("me", 500)
  sketch.rows[0][1 - home].add("up", 500)
  expect sketch.grid().is_supported("up", 500)
  expect sketch.report(100) == Report { ..empty_report, crowded_buckets: 2 }
}

test "a key is reported only if more than half of the rows support it" {
  rows = each(1..=6)
  supporters = each(0..=rows)
  change = each(500, -500)
  var sketch = Sketch.new(1, Shape { ..small, rows })
  for row in 0..supporters {
    sketch.rows[row][column_of(hash_key(1, "up"), row, small.columns)].add("up", change)
  }

  report = sketch.report(100)
  expect report.risers + report.fallers
    == if 2 * supporters > rows { [Mover { key: copy "up".bytes, change }] } else { [] }
}
