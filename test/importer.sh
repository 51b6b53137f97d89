#!/bin/sh
# Adds the package to a separate program, as a user would. Stet checks a dependency in other ways
# than it does a project, so the package's own tests and proofs can't stand in for this.
set -eu
package=$PWD
app=$(mktemp -d)
trap 'rm -rf "$app"' EXIT
cd "$app"
stet new . tool empty
stet add "$package" local/movers

cat > src/main.tests <<'END'
import local/movers { Shape, Sketch }

const usual = Shape { key_size: 4 }

fn sketch_of(counts: [(u32, Int)], seed: u64 = 1, shape: Shape = usual) -> Sketch {
  var sketch = Sketch.new(seed, shape)
  for (key, count) in counts { sketch.add(key.be_bytes(), count) }
  sketch
}

test "a difference equals the sketch of its net changes, and no other" {
  difference = sketch_of([(1, 700), (2, 5)]).minus(sketch_of([(1, 200), (2, 5)]))
  expect difference == sketch_of([(1, 500)])
  expect difference != sketch_of([(1, 501)])
}

test "different seeds or shapes make empty sketches unequal" {
  expect sketch_of([]) == sketch_of([])
  expect sketch_of([]) != sketch_of([], 2)
  expect sketch_of([]) != sketch_of([], 1, Shape { ..usual, rows: 4 })
}
END
stet test
