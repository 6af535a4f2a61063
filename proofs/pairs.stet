// Why the pairs that are counted from the bins bound those that the cases would give. It goes up
// the bins one at a time, taking in the positive cases of each.
part of scorecard

spec fn won_among(bins: [Bin]) -> Int {
  top = bins.last() else return 0
  lower = bins[..bins.size - 1]
  won_among(lower) + top.positives * lower.sum(bin => bin.negatives)
}

spec fn undecided_among(bins: [Bin]) -> Int { bins.sum(bin => bin.positives * bin.negatives) }

proof fn pairs_are_not_overcounted(bins: [Bin]) {
  decreases bins.size
  claim won_among(bins) >= 0 and undecided_among(bins) >= 0
  claim won_among(bins) + undecided_among(bins)
    <= bins.sum(bin => bin.positives) * bins.sum(bin => bin.negatives)

  if bins.size > 0 { pairs_are_not_overcounted(bins[..bins.size - 1]) }
}

proof fn next_pairs_fit(bins: [Bin], index: Int) {
  require 0 <= index < bins.size
  require bins.sum(bin => bin.positives) <= Int.max_value(),
    bins.sum(bin => bin.negatives) <= Int.max_value()
  claim 0 <= won_among(bins[..index + 1]) <= 1 << 126
  claim 0
    <= undecided_among(bins[..index]) + bins[index].positives * bins[index].negatives
    <= 1 << 126

  pairs_are_not_overcounted(bins[..index + 1])

  // The pairs are at most the product of these two, which each fit in an Int.
  prove bins[..index + 1].sum(bin => bin.positives) <= Int.max_value()
    and bins[..index + 1].sum(bin => bin.negatives) <= Int.max_value()
}

// The wins of just the positive cases that are below an edge, against all of `others`.
spec fn wins_below(cases: [Case], others: [Case], edge: F64) -> Int {
  cases.sum(case => if case.is_positive and case.probability < edge {
    count_below(others, false, case.probability)
  } else {
    0
  })
}

spec fn wins_and_ties_below(cases: [Case], others: [Case], edge: F64) -> Int {
  cases.sum(case => if case.is_positive and case.probability < edge {
    negatives_up_to(others, case.probability)
  } else {
    0
  })
}

proof fn one_case_is_bounded(others: [Case], low: F64, probability: F64, high: F64) {
  require low <= probability < high
  claim count_below(others, false, low) <= count_below(others, false, probability)
  claim negatives_up_to(others, probability) <= count_below(others, false, high)
}

// A bin's positive cases outscore every negative one below it, and reach none above it.
proof fn one_bin_is_bounded(cases: [Case], others: [Case], low: F64, high: F64) {
  require low < high
  decreases cases.size
  claim wins_below(cases, others, high)
    >= wins_below(cases, others, low)
      + count_between(cases, true, low, high) * count_below(others, false, low)
  claim wins_and_ties_below(cases, others, high)
    <= wins_and_ties_below(cases, others, low)
      + count_between(cases, true, low, high) * count_below(others, false, high)

  if cases.last() is some(last) {
    one_bin_is_bounded(cases[..cases.size - 1], others, low, high)
    if low <= last.probability < high { one_case_is_bounded(others, low, last.probability, high) }
  }
}

proof fn lower_bins_are_bounded(card: Scorecard, cases: [Case], index: Int) {
  require card.summarizes(cases), 0 <= index <= card.bins.size
  decreases index
  claim won_among(card.bins[..index]) <= wins_below(cases, cases, card.edges.at(index))
  claim wins_and_ties_below(cases, cases, card.edges.at(index))
    <= won_among(card.bins[..index]) + undecided_among(card.bins[..index])

  if index > 0 {
    lower_bins_are_bounded(card, cases, index - 1)
    one_bin_is_bounded(cases, cases, card.edges.at(index - 1), card.edges.at(index))
    bins_add_up(card, cases, index - 1)
    bins_add_up(card, cases, index)
  }
}

proof fn all_wins_are_below_infinity(cases: [Case]) {
  claim wins_below(cases, cases, F64.infinity()) == true_wins(cases)
  claim wins_and_ties_below(cases, cases, F64.infinity()) == true_wins_and_ties(cases)
}

proof fn bins_bound_the_wins(card: Scorecard, cases: [Case]) {
  require card.summarizes(cases)
  claim won_among(card.bins) <= true_wins(cases)
  claim true_wins_and_ties(cases) <= won_among(card.bins) + undecided_among(card.bins)

  lower_bins_are_bounded(card, cases, card.bins.size)
  all_wins_are_below_infinity(cases)
}
