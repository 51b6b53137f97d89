// Makes one estimate out of the rows' figures.

import ./bucket { Estimate, goes_as_far }

// With an even number of figures, this is the number nearest to zero between the middle two.
internal fn median(figures: [Estimate]) -> Estimate {
  require figures.size > 0
  claim every change: Int {
    if change != 0 {
      goes_as_far(result, change)
        == (2 * figures.count(figure => goes_as_far(figure, change)) > figures.size)
    }
  }

  sorted = figures.sorted()
  (low, high) = (sorted[(figures.size - 1) / 2], sorted[figures.size / 2])
  prove every change: Int {
    if change != 0 {
      goes_as_far(if change > 0 { low } else { high }, change)
        == (2 * figures.count(figure => goes_as_far(figure, change)) > figures.size)
    }
  } by {
    // Sorting doesn't change how many figures reach the change, and the middle two then decide it.
    prove figures.count(figure => goes_as_far(figure, change))
      == sorted.count(figure => goes_as_far(figure, change))
    rank_bounds_count(sorted, (figures.size - 1) / 2, change)
    rank_bounds_count(sorted, figures.size / 2, change)
  }

  if low > 0 { low } else if high < 0 { high } else { 0 }
}

// In a sorted list, the figures that reach a change are all at one end.
proof fn rank_bounds_count(sorted: [Estimate], rank: Int, change: Int) {
  require 0 <= rank < sorted.size, sorted.sorted((a, b) => a < b)

  spec reached = sorted.count(figure => goes_as_far(figure, change))
  claim if change > 0 { (sorted[rank] >= change) == (reached >= sorted.size - rank) }
  claim if change < 0 { (sorted[rank] <= change) == (reached > rank) }

  count_join(sorted[..rank], sorted[rank..], figure => goes_as_far(figure, change))
  count_join(sorted[..rank + 1], sorted[rank + 1..], figure => goes_as_far(figure, change))
}
