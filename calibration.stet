// How the predictions in each bin compare with what happened.
part of scorecard

// The cases with `low <= probability < high`. Both rates are none if there aren't any.
pub data Calibration {
  low: F64,
  high: F64,
  count: Count,
  // The mean of their predictions, which is also from `low` up to, but not including, `high`.
  predicted: F64?,
  // The share of them that were positive.
  observed: F64?,
}

// Returns a row for each bin, from the lowest up. The last has the predictions of exactly 1.
pub fn Scorecard.calibration(self) -> List<Calibration> {
  claim result.size == @edges.bin_count()
  claim every i, row in result { row.low == @edges.at(i) and row.high == @edges.at(i + 1) }

  // No row shows a rate that its own cases couldn't have, even if the scorecard was read in.
  claim every row in result {
    if row.predicted is some(mean) { row.low <= mean < row.high and mean <= 1.0 }
  }

  claim every cases: List<Case> {
    if @summarizes(cases) {
      every row in result { row.describes(cases) }
    }
  }

  List.filled_by(@bins.size, i => @bins[i].calibration(@edges.at(i), @edges.at(i + 1)))
}

fn Bin.calibration(self, low: F64, high: F64) -> Calibration {
  require @positives + @negatives <= Int.max_value(), 0.0 <= low <= 1.0, low < high
  claim identical(result.low, low) and identical(result.high, high)
  claim if result.predicted is some(mean) { low <= mean < high and mean <= 1.0 }
  claim every cases: List<Case> {
    if @holds(cases, low, high) { result.describes(cases) }
  }

  count = @positives + @negatives
  Calibration {
    low,
    high,
    count,
    predicted: if count == 0 {
      none
    } else {
      rate_in_bin(Int(@predicted_ticks / count), low, high)
    },
    observed: share(@positives, @negatives),
  }
}

// Ticks are rounded down, so those of a small prediction at an edge can be just below that edge.
// The true mean is in the bin, so moving the rate there only brings it closer.
fn rate_in_bin(mean_ticks: Int, low: F64, high: F64) -> F64 {
  require 0 <= mean_ticks <= ticks_in_one, 0.0 <= low <= 1.0, low < high
  claim low <= result < high and result <= 1.0
  claim is_nearest_in_bin(result, F64(mean_ticks) / ticks_in_one, low, high)

  (F64(mean_ticks) / ticks_in_one).clamp(low, highest_below(high))
}

// Whether this row is about just the cases between its edges.
pub spec fn Calibration.describes(self, cases: [Case]) -> Bool {
  positives = count_between(cases, true, @low, @high)
  negatives = count_between(cases, false, @low, @high)
  @count == positives + negatives
    and is_share(@observed, positives, negatives)
    and if @predicted is some(mean) {
      @count > 0
        and is_nearest_in_bin(
          mean,
          F64(ticks_between(cases, @low, @high) / @count) / ticks_in_one,
          @low,
          @high,
        )
    } else {
      @count == 0
    }
}

spec fn is_nearest_in_bin(rate: F64, target: F64, low: F64, high: F64) -> Bool {
  if target < low {
    rate == low
  } else if target < high {
    rate == target
  } else {
    rate == high.nextafter(0.0)
  }
}
