#!/bin/sh
# Adds the package to a separate program, as a user would. Stet checks a dependency in other ways
# than it does a project, so the package's own tests and proofs can't stand in for this.
set -eu
package=$PWD
app=$(mktemp -d)
trap 'rm -rf "$app"' EXIT
cd "$app"
stet new . tool empty
stet add "$package" local/movers

cat > src/main.tests <<'END'
import bytes
import local/movers { Growth, Shape, Sketch }

const usual = Shape { key_size: 4 }

fn sketch_of(counts: [(u32, Int)], seed: u64 = 1, shape: Shape = usual) -> Sketch {
  var sketch = Sketch.new(seed, shape)
  for (key, count) in counts { sketch.add(key.be_bytes(), count) }
  sketch
}

test "a difference equals the sketch of its net changes, and no other" {
  difference = sketch_of([(1, 700), (2, 5)]).minus(sketch_of([(1, 200), (2, 5)]))
  expect difference == sketch_of([(1, 500)])
  expect difference != sketch_of([(1, 501)])
}

test "different seeds or shapes make empty sketches unequal" {
  expect sketch_of([]) == sketch_of([])
  expect sketch_of([]) != sketch_of([], 2)
  expect sketch_of([]) != sketch_of([], 1, Shape { ..usual, rows: 4 })
}

type Bit = Int where 0 <= it <= 1
type Amount = Int where -2 <= it <= 2
data Recipe { seed: Bit, key_size: Bit, rows: Bit, columns: Bit, counts: List<(Bit, Amount)> }

fn Recipe.sketch(self) -> Sketch {
  shape = Shape { key_size: @key_size + 1, rows: @rows + 1, columns: @columns + 1 }
  var sketch = Sketch.new(u64(@seed), shape)
  for (byte, amount) in @counts { sketch.add(List.filled(shape.key_size, u8(byte)), amount) }
  sketch
}

// The saved bytes hold the seed, the shape and the counters, and nothing else.
test "sketches are equal exactly when all that they hold is" (a: Recipe, other: Recipe) {
  b = each(
    other,
    Recipe { ..a, counts: a.counts.reversed() },
    Recipe { ..a, counts: other.counts },
    Recipe { ..a, counts: a.counts + [(0, 1), (1, -1)] },
    Recipe { ..other, counts: a.counts },
  )

  expect (a.sketch() == b.sketch()) == (bytes.encode(a.sketch()) == bytes.encode(b.sketch()))
}

test "growths and reports can be compared too" {
  expect Growth.new(2, 14) == Growth.new(1, 7)
  expect sketch_of([(1, 500)]).report(100) != sketch_of([(1, 501)]).report(100)
}
END
stet test
