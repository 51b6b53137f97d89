// Lemmas about counting and adding up the items of plain lists.

internal proof fn one_is_counted(size: Int, at: Int, is_counted: fn(Int) -> Bool) {
  require 0 <= at < size, is_counted(at)
  claim range_list(0, size).count(is_counted) > 0

  prove range_list(0, size)[at] == at
}

internal proof fn count_grows(items: [Int], narrow: fn(Int) -> Bool, wide: fn(Int) -> Bool) {
  require every item in items {
    if narrow(item) { wide(item) }
  }

  claim items.count(narrow) <= items.count(wide)

  if items.size > 0 { count_grows(items[..items.size - 1], narrow, wide) }
}

// Items can be counted by their values or by their positions.
internal proof fn counts_agree<T: Exact>(
  items: [T],
  by_value: fn(T) -> Bool,
  by_position: fn(Int) -> Bool,
) {
  require every at in 0..items.size { by_value(items[at]) == by_position(at) }
  claim items.count(by_value) == range_list(0, items.size).count(by_position)
}

// A sum of weighted differences is the weighted difference of the sums.
internal proof fn sum_distributes<T: Exact>(
  items: [T],
  difference: fn(T) -> Int,
  first: fn(T) -> Int,
  first_weight: Int,
  second: fn(T) -> Int,
  second_weight: Int,
) {
  require every item in items {
    difference(item) == first(item) * first_weight - second(item) * second_weight
  }

  claim items.sum(difference) == items.sum(first) * first_weight - items.sum(second) * second_weight

  if items.size > 0 {
    sum_distributes(items[..items.size - 1], difference, first, first_weight, second, second_weight)
  }
}
