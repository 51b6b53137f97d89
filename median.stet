// Makes one estimate out of the rows' figures.

import ./bucket { Estimate, goes_as_far }

// With an even number of figures, this is the number nearest to zero between the middle two.
internal fn median(figures: [Estimate]) -> Estimate {
  require figures.size > 0
  claim every goal: Int {
    if goal != 0 {
      goes_as_far(result, goal)
        == (2 * figures.count(figure => goes_as_far(figure, goal)) > figures.size)
    }
  }

  sorted = figures.sorted()
  (low, high) = (sorted[(figures.size - 1) / 2], sorted[figures.size / 2])
  prove every goal: Int {
    if goal != 0 {
      goes_as_far(if goal > 0 { low } else { high }, goal)
        == (2 * figures.count(figure => goes_as_far(figure, goal)) > figures.size)
    }
  } by {
    // Sorting doesn't change how many figures reach the goal, and the middle two then decide it.
    prove figures.count(figure => goes_as_far(figure, goal))
      == sorted.count(figure => goes_as_far(figure, goal))
    rank_bounds_count(sorted, (figures.size - 1) / 2, goal)
    rank_bounds_count(sorted, figures.size / 2, goal)
  }

  if low > 0 { low } else if high < 0 { high } else { 0 }
}

// In a sorted list, the figures that reach a goal are all at one end.
proof fn rank_bounds_count(sorted: [Estimate], rank: Int, goal: Int) {
  require 0 <= rank < sorted.size, sorted.sorted((a, b) => a < b)

  spec reached = sorted.count(figure => goes_as_far(figure, goal))
  claim if goal > 0 { (sorted[rank] >= goal) == (reached >= sorted.size - rank) }
  claim if goal < 0 { (sorted[rank] <= goal) == (reached > rank) }

  count_join(sorted[..rank], sorted[rank..], figure => goes_as_far(figure, goal))
  count_join(sorted[..rank + 1], sorted[rank + 1..], figure => goes_as_far(figure, goal))
}
