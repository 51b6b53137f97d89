// Estimates a key's change from a grid. Each row gives a figure, and the estimate is their median.

part of movers

fn Grid.median_figure(self, key: [u8]) -> Estimate {
  require key.size == @shape.key_size
  claim @is_estimate(key, result)

  hash = hash_key(@seed, key)
  figures =
    List.filled_by(@shape.rows, row => @rows[row][column_of(hash, row, @shape.columns)].figure(key))
  prove every goal: Int {
    if goal != 0 {
      figures.count(figure => goes_as_far(figure, goal))
        == range_list(0, @shape.rows).count(row => @figure_reaches(row, key, goal))
    }
  } by {
    prove every row in 0..@shape.rows {
      goes_as_far(figures[row], goal) == @figure_reaches(row, key, goal)
    }

    counts_agree(
      figures,
      figure => goes_as_far(figure, goal),
      row => @figure_reaches(row, key, goal),
    )
  }

  median(figures)
}

// The claims are written in terms of these definitions.

// An estimate goes exactly as far from zero as more than half of the key's figures do. That's their
// median, or for an even number of rows, the number nearest to zero between the middle two.
internal spec fn Grid.is_estimate(self, key: [u8], estimate: Int) -> Bool {
  every goal: Int {
    if goal != 0 {
      goes_as_far(estimate, goal) == @most_figures_reach(key, goal)
    }
  }
}

// Whether a key's exact figure in one row goes as far as a goal.
internal spec fn Grid.figure_reaches(self, row: Int, key: [u8], goal: Int) -> Bool {
  0 <= row < @rows.size and @rows[row][home(@seed, @shape, key, row)].figure_reaches(key, goal)
}

internal spec fn Grid.most_figures_reach(self, key: [u8], goal: Int) -> Bool {
  2 * range_list(0, @shape.rows).count(row => @figure_reaches(row, key, goal)) > @shape.rows
}

// Whether a key's figure in one row, rounded toward zero, is the change.
internal spec fn Grid.figure_rounds_to(self, row: Int, key: [u8], change: Int) -> Bool {
  every goal: Int {
    if goal != 0 { @figure_reaches(row, key, goal) == goes_as_far(change, goal) }
  }
}

internal spec fn Grid.most_figures_round_to(self, key: [u8], change: Int) -> Bool {
  2 * range_list(0, @shape.rows).count(row => @figure_rounds_to(row, key, change)) > @shape.rows
}

// These lemmas are steps in the proofs.

// If most rows' figures round to the same change, that's the estimate.
internal proof fn majority_decides<B: Counters>(grid: Grid<B>, key: [u8], change: Int) {
  require grid.most_figures_round_to(key, change)
  claim every estimate: Estimate {
    if grid.is_estimate(key, estimate) { estimate == change }
  } by {
    rows = range_list(0, grid.shape.rows)
    if change != 0 {
      // No estimate reaches the ends of an Int, so that rules out a change beyond them too.
      goal = max(Int.min_value(), min(change, Int.max_value()))
      count_grows(
        rows,
        row => grid.figure_rounds_to(row, key, change),
        row => grid.figure_reaches(row, key, goal),
      )
      prove grid.most_figures_reach(key, goal)
    }

    if estimate != 0 {
      prove grid.most_figures_reach(key, estimate)
      counts_overlap(
        rows,
        row => grid.figure_rounds_to(row, key, change),
        row => grid.figure_reaches(row, key, estimate),
      )
    }
  }
}
