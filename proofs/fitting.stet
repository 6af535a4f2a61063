// Why adding a case keeps its bin's predictions between its edges, so that reading JSON can insist
// on it without refusing a scorecard that was really counted.
part of scorecard

proof fn ticks_keep_order(a: Probability, b: Probability) {
  require a <= b
  claim ticks(a) <= ticks(b)

  truncating_keeps_order(a * ticks_in_one, b * ticks_in_one)
}

proof fn truncating_keeps_order(a: F64, b: F64) {
  require 0.0 <= a <= b <= F64(ticks_in_one)
  claim a.to_int(0, ticks_in_one) is some(lower)
    and b.to_int(0, ticks_in_one) is some(higher)
    and lower <= higher
}

proof fn one_prediction_fits(probability: Probability, low: F64, high: F64) {
  require 0.0 <= low <= probability < high
  claim ticks(low) <= ticks(probability) <= ticks(highest_below(high))

  ticks_keep_order(low, probability)

  // It's below `high`, so it's at most the last float there.
  ticks_keep_order(probability, highest_below(high))
}

proof fn one_more_fits(before: Bin, after: Bin, probability: Probability, low: F64, high: F64) {
  require before.fits_between(low, high), low <= probability < high
  require after.positives + after.negatives == before.positives + before.negatives + 1
  require after.predicted_ticks == before.predicted_ticks + ticks(probability)
  claim after.fits_between(low, high)

  one_prediction_fits(probability, low, high)
}
