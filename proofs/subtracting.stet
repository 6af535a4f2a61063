// Why taking out leaves a scorecard that adds up, and is never refused for cases that are there.
part of scorecard

// `edge_margin` for ticks that are still floats. It leaves room for the rounding of their
// difference, which is less than one tick, and for truncating them.
const float_margin = F64(edge_margin - 2)

proof fn floats_are_close(edge: Probability) {
  require edge > 0.0
  claim ticks(edge) - edge_margin <= ticks(highest_below(edge))

  // The number that's this far under the edge is no higher than the last float below it.
  gap = F64.epsilon()
  if edge >= gap {
    lower = edge - gap
    prove 0.0 <= lower < edge
    ticks_keep_order(lower, highest_below(edge))
    prove edge * ticks_in_one - lower * ticks_in_one <= float_margin
    truncating_keeps_close(lower * ticks_in_one, edge * ticks_in_one)
  } else {
    ticks_keep_order(edge, gap)
  }
}

proof fn truncating_keeps_close(a: F64, b: F64) {
  require 0.0 <= a <= b <= F64(ticks_in_one), b - a <= float_margin
  claim a.to_int(0, ticks_in_one) is some(lower)
    and b.to_int(0, ticks_in_one) is some(higher)
    and higher - edge_margin <= lower
}

proof fn last_bin_always_fits(card: Scorecard, taken: Scorecard) {
  require card.edges == taken.edges
  claim card.bin_fits_without(card.bins.size - 1, taken.bins[card.bins.size - 1])
}

proof fn differences_fit(both: Scorecard, taken: Scorecard, left: [Bin]) {
  require both.fits_without(taken), left.size == both.bins.size
  require every i, bin in both.bins { bin.is_sum_of(left[i], taken.bins[i]) }
  claim every i, bin in left { bin.fits_between(both.edges.at(i), both.edges.at(i + 1)) }
  claim left.sum(bin => bin.positives) == both.positives - taken.positives
  claim left.sum(bin => bin.negatives) == both.negatives - taken.negatives
}

proof fn real_cases_fit(cases: [Case], low: F64, high: F64) {
  require 0.0 <= low <= 1.0, low < high
  decreases cases.size

  spec count = count_between(cases, true, low, high) + count_between(cases, false, low, high)

  claim count * ticks(low) <= ticks_between(cases, low, high) <= count * ticks(highest_below(high))

  if cases.last() is some(case) {
    real_cases_fit(cases[..cases.size - 1], low, high)
    if low <= case.probability < high { one_prediction_fits(case.probability, low, high) }
  }
}

// Whether a bin holds just what another does, and what these cases would put in it.
spec fn Bin.holds_besides(self, taken: Bin, rest: [Case], low: F64, high: F64) -> Bool {
  @positives - taken.positives == count_between(rest, true, low, high)
    and @negatives - taken.negatives == count_between(rest, false, low, high)
    and @predicted_ticks - taken.predicted_ticks == ticks_between(rest, low, high)
}

proof fn the_rest_is_held(
  both: Bin,
  taken: Bin,
  before: [Case],
  theirs: [Case],
  after: [Case],
  low: F64,
  high: F64,
) {
  require both.holds(before + theirs + after, low, high), taken.holds(theirs, low, high)
  claim both.holds_besides(taken, before + after, low, high)
}

proof fn real_rest_fits(both: Bin, taken: Bin, rest: [Case], low: F64, high: F64) {
  require both.holds_besides(taken, rest, low, high), 0.0 <= low <= 1.0, low < high
  claim both.fits_without(taken, low, high)

  real_cases_fit(rest, low, high)
}

proof fn summaries_subtract(
  both: Scorecard,
  taken: Scorecard,
  left: Scorecard,
  before: [Case],
  theirs: [Case],
  after: [Case],
) {
  require both.summarizes(before + theirs + after), taken.summarizes(theirs)
  require both.edges == taken.edges, identical(left.edges, both.edges)
  claim both.has_enough_for(taken) and both.fits_without(taken)
  claim if both.is_sum_of(left, taken) { left.summarizes(before + after) }

  equal_edges_hold(taken, both.edges, theirs)

  prove every i, bin in both.bins {
    bin.holds_besides(taken.bins[i], before + after, both.edges.at(i), both.edges.at(i + 1))
  } by {
    the_rest_is_held(
      bin,
      taken.bins[i],
      before,
      theirs,
      after,
      both.edges.at(i),
      both.edges.at(i + 1),
    )
  }

  prove every i, bin in taken.bins { both.bin_fits_without(i, bin) } by {
    real_rest_fits(both.bins[i], bin, before + after, both.edges.at(i), both.edges.at(i + 1))
  }
}

pub proof fn a_part_can_be_taken_out(both: Scorecard, rest: Scorecard, taken: Scorecard) {
  require both.is_sum_of(rest, taken)
  claim both.has_enough_for(taken) and both.fits_without(taken)

  equal_edges_fit(rest, both.edges)
}
