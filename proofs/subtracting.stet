// Why taking out leaves a scorecard that adds up, and is never refused for cases that are there.
part of scorecard

proof fn floats_are_close(edge: Probability) {
  require edge > 0.0
  claim ticks(edge) - edge_margin <= ticks(highest_below(edge))

  gap = F64.epsilon()
  if edge >= gap {
    lower = edge - gap
    prove 0.0 <= lower < edge
    ticks_keep_order(lower, highest_below(edge))
    prove edge * ticks_in_one - lower * ticks_in_one <= 3500.0
    truncating_keeps_close(lower * ticks_in_one, edge * ticks_in_one)
  } else {
    ticks_keep_order(edge, gap)
  }
}

proof fn differences_fit(both: Scorecard, taken: Scorecard, left: [Bin]) {
  require both.is_plausible_without(taken), left.size == both.bins.size
  require every i, bin in both.bins { bin.is_sum_of(left[i], taken.bins[i]) }
  claim every i, bin in left { bin.fits_between(both.edges.at(i), both.edges.at(i + 1)) }
  claim left.sum(bin => bin.positives) == both.positives - taken.positives
  claim left.sum(bin => bin.negatives) == both.negatives - taken.negatives
}

proof fn truncating_keeps_close(a: F64, b: F64) {
  require 0.0 <= a <= b <= F64(ticks_in_one), b - a <= 3500.0
  claim a.to_int(0, ticks_in_one) is some(lower)
    and b.to_int(0, ticks_in_one) is some(higher)
    and higher - edge_margin <= lower
}
