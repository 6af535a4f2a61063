// Why adding and merging keep each bin's predictions between its edges, so that reading JSON can
// insist on it without refusing a scorecard that was really counted.
part of scorecard

proof fn ticks_keep_order(a: Probability, b: Probability) {
  require a <= b
  claim ticks(a) <= ticks(b)

  truncating_keeps_order(a * ticks_in_one, b * ticks_in_one)
}

proof fn truncating_keeps_order(a: F64, b: F64) {
  require 0.0 <= a <= b <= F64(ticks_in_one)
  claim a.to_int(0, ticks_in_one) is some(lower)
    and b.to_int(0, ticks_in_one) is some(higher)
    and lower <= higher
}

proof fn one_more_fits(before: Bin, after: Bin, probability: Probability, low: F64, high: F64) {
  require before.fits_between(low, high), low <= probability < high
  require after.positives + after.negatives == before.positives + before.negatives + 1
  require after.predicted_ticks == before.predicted_ticks + ticks(probability)
  claim after.fits_between(low, high)

  ticks_keep_order(low, probability)
  ticks_keep_order(probability, highest_below(high))  // The same goes for the top of the bin.
}

proof fn sums_fit(a: Scorecard, b: Scorecard, bins: [Bin]) {
  require a.edges == b.edges, bins.size == a.bins.size
  require every i, bin in bins { bin.is_sum_of(a.bins[i], b.bins[i]) }
  claim every i, bin in bins { bin.fits_between(a.edges.at(i), a.edges.at(i + 1)) }

  equal_edges_fit(b, a.edges)
}
