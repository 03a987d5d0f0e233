// Lemmas about how many cuts come after a column.
part of layout

proof fn counts_match(cuts: [Int], column: Int, crossings: [Int], x: Int) {
  require cuts.size == crossings.size, every i, cut in cuts { (cut > column) == (crossings[i] > x) }
  claim count_above(cuts, column) == count_above(crossings, x)

  if cuts.size > 0 {
    counts_match(cuts[..cuts.size - 1], column, crossings[..cuts.size - 1], x)
  }
}

proof fn count_splits(cuts: [Int], passed: Int, column: Int) {
  require 0 <= passed <= cuts.size, every i, cut in cuts { (cut > column) == (i >= passed) }
  claim count_above(cuts, column) == cuts.size - passed

  if cuts.size > 0 {
    count_splits(cuts[..cuts.size - 1], min(passed, cuts.size - 1), column)
  }
}

proof fn order_is_ignored(a: [Int], b: [Int], column: Int) {
  require is_permutation(a, b)
  claim count_above(a, column) == count_above(b, column)
}
