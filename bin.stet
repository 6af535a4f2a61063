// A bin counts the cases between two edges, and adds up their predictions. It doesn't know its own
// edges, so each function that needs them takes the `low` one, which is in the bin, and the `high`
// one, which isn't.
part of scorecard

pub type Count = Int where it >= 0

type Bin { positives: Count, negatives: Count, predicted_ticks: i128 }
  claim 0 <= @predicted_ticks <= (@positives + @negatives) * ticks_in_one,
    "the predictions must average between 0 and 1"

Bin is Equal

// Its field names are part of a scorecard's saved format.
pub Bin is Json

// Predictions are added up as whole numbers of ticks. A sum of floats would drift over a long
// stream, and would depend on the order in which scorecards were merged.
const ticks_in_one = 1 << 62

fn ticks(probability: Probability) -> Int {
  claim 0 <= result <= ticks_in_one
  claim (F64(result) / ticks_in_one - probability).abs() <= 5e-16 * probability + 3e-19

  (probability * ticks_in_one).to_int(0, ticks_in_one) else never
}

// Whether a bin has just what these cases would put in it.
spec fn Bin.holds(self, cases: [Case], low: F64, high: F64) -> Bool {
  @positives == count_between(cases, true, low, high)
    and @negatives == count_between(cases, false, low, high)
    and @predicted_ticks == ticks_between(cases, low, high)
}

spec fn count_between(cases: [Case], is_positive: Bool, low: F64, high: F64) -> Int {
  cases.count(case => case.is_positive == is_positive and low <= case.probability < high)
}

spec fn ticks_between(cases: [Case], low: F64, high: F64) -> Int {
  cases.sum(case => if low <= case.probability < high { ticks(case.probability) } else { 0 })
}

// Predictions *fit* if they could all be between the edges. That is, their sum is from what it
// would be if they were all as low as the bin allows, to what it would be if they were all as high.
spec fn predictions_fit(count: Int, sum: Int, low: F64, high: F64) -> Bool {
  opaque  // Otherwise the proof of `reads_back` gets lost in this arithmetic.

  0.0 <= low <= 1.0
    and low < high
    and count * ticks(low) <= sum <= count * ticks(highest_below(high))
}

// Every bin of a scorecard fits. Reading JSON runs this, to refuse one that doesn't.
spec fn Bin.fits_between(self, low: F64, high: F64) -> Bool {
  opaque

  predictions_fit(@positives + @negatives, @predicted_ticks, low, high)
}

// Whether it would still fit if another bin's cases were taken out.
spec fn Bin.fits_without(self, other: Bin, low: F64, high: F64) -> Bool {
  count = @positives + @negatives - other.positives - other.negatives
  predictions_fit(count, @predicted_ticks - other.predicted_ticks, low, high)
}

// The test that `take_out` runs. It's written apart from `fits_without`, which checks it.
fn Bin.fast_fits_without(self, other: Bin, low: Probability, high: Probability) -> Bool {
  proved require @positives + @negatives <= Int.max_value()
  proved require @has_as_many_as(other), low < high
  claim result == @fits_without(other, low, high)

  proof floats_are_close(high)
  count = i128(@positives - other.positives + (@negatives - other.negatives))
  left = @predicted_ticks - other.predicted_ticks
  if left < count * ticks(low) { return false }

  // Finding the last float below `high` is slow, and only matters if the mean is near that edge.
  left <= count * (ticks(high) - edge_margin) or left <= count * ticks(highest_below(high))
}

// A bin's highest probability is within this many ticks of its upper edge. It's really within 512,
// but the proof needs room for rounding.
const edge_margin = 4096

fn Bin.plus(self, other: Bin) -> Bin {
  require @positives + @negatives + other.positives + other.negatives <= Int.max_value()

  Bin {
    positives: @positives + other.positives,
    negatives: @negatives + other.negatives,
    predicted_ticks: @predicted_ticks + other.predicted_ticks,
  }
}

fn Bin.minus(self, other: Bin) -> Bin {
  proved require @has_as_many_as(other)
  proved require 0
    <= @predicted_ticks - other.predicted_ticks
    <= (@positives - other.positives + @negatives - other.negatives) * ticks_in_one

  Bin {
    positives: @positives - other.positives,
    negatives: @negatives - other.negatives,
    predicted_ticks: @predicted_ticks - other.predicted_ticks,
  }
}

fn Bin.has_as_many_as(self, other: Bin) -> Bool {
  @positives >= other.positives and @negatives >= other.negatives
}

spec fn Bin.is_sum_of(self, a: Bin, b: Bin) -> Bool {
  @positives == a.positives + b.positives
    and @negatives == a.negatives + b.negatives
    and @predicted_ticks == a.predicted_ticks + b.predicted_ticks
}
