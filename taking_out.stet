// The reverse of merging. Counts and predictions are both whole numbers, so nothing is left behind.
part of scorecard

pub type TakeOutError = different_edges | too_few_cases | different_predictions

pub TakeOutError is Shown {
  fn text(self) -> Text {
    match self {
      :different_edges => "a scorecard can only be taken out of one that has the same edges"
      :too_few_cases => "a bin has fewer positives or negatives than would be taken out of it"
      :different_predictions => "a bin doesn't hold the predictions that would be taken out of it"
    }
  }
}

// Removes all of another scorecard's cases from this one. A call that fails changes nothing.
pub fn Scorecard.take_out(edit self, other: Scorecard) fails TakeOutError {
  if @edges != other.edges { fail :different_edges }

  // There may be enough cases, but not these ones. What's left has to be a scorecard that some
  // cases could have given, or it wouldn't read back once it was saved.
  var all_fit = true
  for i, bin in @bins {
    if not bin.has_as_many_as(other.bins[i]) { fail :too_few_cases }

    // The last bin holds only 1, so any of its cases is as good as another.
    high = @edges.starts.get(i + 1) else continue
    if not bin.fits_without(other.bins[i], @edges.starts[i], high) { all_fit = false }
  }

  if not all_fit { fail :different_predictions }

  for i, edit bin in @bins { bin = bin.minus(other.bins[i]) }
  @positives -= other.positives
  @negatives -= other.negatives
}

fn Bin.has_as_many_as(self, other: Bin) -> Bool {
  @positives >= other.positives and @negatives >= other.negatives
}

// Neighboring probabilities are never more than this many ticks apart.
const widest_gap = 512

// Whether the predictions that would be left could all be from `low` up to `high`.
fn Bin.fits_without(self, other: Bin, low: Probability, high: Probability) -> Bool {
  proved require @positives + @negatives <= Int.max_value()
  proved require @has_as_many_as(other), low < high

  count = i128(@positives - other.positives + (@negatives - other.negatives))
  left = @predicted_ticks - other.predicted_ticks
  if left < count * ticks(low) { return false }

  // Finding a bin's highest probability is slow, and only matters if the mean is about as high.
  left <= count * (ticks(high) - widest_gap) or left <= count * ticks(highest_below(high))
}

fn Bin.minus(self, other: Bin) -> Bin {
  require @has_as_many_as(other)

  Bin {
    positives: @positives - other.positives,
    negatives: @negatives - other.negatives,
    predicted_ticks: @predicted_ticks - other.predicted_ticks,
  }
}
