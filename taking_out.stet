// The reverse of merging. Counts and predictions are both whole numbers, so nothing is left behind.
part of scorecard

pub type TakeOutError = different_edges | too_few_cases | different_predictions

pub TakeOutError is Shown {
  fn text(self) -> Text {
    match self {
      :different_edges => "a scorecard can only be taken out of one that has the same edges"
      :too_few_cases => "a bin has fewer positives or negatives than would be taken out of it"
      :different_predictions => "a bin doesn't hold the predictions that would be taken out of it"
    }
  }
}

// Removes all of another scorecard's cases from this one. A call that fails changes nothing.
pub fn Scorecard.take_out(edit self, other: Scorecard) fails TakeOutError {
  claim succeeds
    == (old @edges == other.edges
      and (old self).has_enough_for(other)
      and (old self).fits_without(other))
  claim if fails {
    if old @edges != other.edges {
      fails :different_edges
    } else if not (old self).has_enough_for(other) {
      fails :too_few_cases
    } else {
      fails :different_predictions
    }
  }

  claim if fails { identical(self, old self) }
  claim identical(@edges, old @edges)
  claim if succeeds { (old self).is_sum_of(self, other) }

  // Cases that are really there are never refused, and the others are just what's left.
  claim every before: List<Case>, theirs: List<Case>, after: List<Case> {
    if old @edges == other.edges
        and (old self).summarizes(before + theirs + after)
        and other.summarizes(theirs) {
      succeeds and @summarizes(before + after)
    }
  } by {
    if old @edges == other.edges
        and (old self).summarizes(before + theirs + after)
        and other.summarizes(theirs) {
      summaries_subtract(old self, other, self, before, theirs, after)
    }
  }

  if @edges != other.edges { fail :different_edges }

  // There may be enough cases, but not these ones. What's left has to be a scorecard that some
  // cases could have given, or it wouldn't read back once it was saved.
  var all_fit = true
  for i, bin in @bins {
    invariant every j in 0..i { @bins[j].has_as_many_as(other.bins[j]) }
    invariant all_fit == every j in 0..i { @bin_fits_without(j, other.bins[j]) }

    if not bin.has_as_many_as(other.bins[i]) { fail :too_few_cases }

    // The last bin holds only 1, so any of its cases is as good as another.
    proof if i == @bins.size - 1 { last_bin_always_fits(self, other) }
    high = @edges.starts.get(i + 1) else continue
    if not bin.fast_fits_without(other.bins[i], @edges.starts[i], high) { all_fit = false }
  }

  if not all_fit { fail :different_predictions }

  for i, edit bin in @bins {
    // The bins so far have lost just the other's cases, and the rest are as they were.
    invariant @bins.size == other.bins.size
      and every j in 0..i { (old @bins)[j].is_sum_of(@bins[j], other.bins[j]) }
    invariant every j in i..@bins.size { @bins[j] == (old @bins)[j] }

    bin = bin.minus(other.bins[i])
  }

  proof differences_fit(old self, other, @bins)
  @positives -= other.positives
  @negatives -= other.negatives
}

// Whether each bin has at least the other's positives, and at least its negatives.
pub spec fn Scorecard.has_enough_for(self, other: Scorecard) -> Bool {
  @bins.size == other.bins.size and every i, bin in @bins {
    bin.positives >= other.bins[i].positives and bin.negatives >= other.bins[i].negatives
  }
}

// Whether each bin would still fit between its edges, once the other's cases were taken out.
pub spec fn Scorecard.fits_without(self, other: Scorecard) -> Bool {
  @bins.size == other.bins.size and every i in 0..@bins.size { @bin_fits_without(i, other.bins[i]) }
}

spec fn Scorecard.bin_fits_without(self, index: Int, taken: Bin) -> Bool {
  require 0 <= index < @bins.size

  @bins[index].fits_without(taken, @edges.at(index), @edges.at(index + 1))
}
