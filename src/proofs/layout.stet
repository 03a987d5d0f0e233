// A lemma about how many cuts come after a column.
part of layout

proof fn count_splits(cuts: [Int], passed: Int, column: Int) {
  require 0 <= passed <= cuts.size, every i, cut in cuts { (cut > column) == (i >= passed) }
  claim count_above(cuts, column) == cuts.size - passed

  if cuts.size > 0 {
    count_splits(cuts[..cuts.size - 1], min(passed, cuts.size - 1), column)
  }
}
