// Why adding up the bins below an edge gives the number of cases below it.
part of scorecard

// Whether a table is what the bins on each side of an edge add up to.
spec fn Scorecard.is_table_at(self, index: Int, row: Confusion) -> Bool {
  0 <= index <= @bins.size
    and row.threshold == @edges.at(index)
    and row.false_negatives == @bins[..index].sum(bin => bin.positives)
    and row.true_negatives == @bins[..index].sum(bin => bin.negatives)
    and row.true_positives == @positives - row.false_negatives
    and row.false_positives == @negatives - row.true_negatives
}

proof fn counts_split(cases: [Case], is_positive: Bool, low: F64, high: F64) {
  require low < high
  claim count_below(cases, is_positive, high)
    == count_below(cases, is_positive, low) + count_between(cases, is_positive, low, high)
}

proof fn below_or_from(cases: [Case], is_positive: Bool, threshold: F64) {
  require not threshold.is_nan()
  claim count_all(cases, is_positive)
    == count_below(cases, is_positive, threshold) + count_from(cases, is_positive, threshold)
}

proof fn all_are_below_infinity(cases: [Case]) {
  claim count_below(cases, true, F64.infinity()) == count_all(cases, true)
  claim count_below(cases, false, F64.infinity()) == count_all(cases, false)
}

proof fn bins_add_up(card: Scorecard, cases: [Case], index: Int) {
  require card.summarizes(cases), 0 <= index <= card.bins.size
  decreases index
  claim card.bins[..index].sum(bin => bin.positives)
    == count_below(cases, true, card.edges.at(index))
  claim card.bins[..index].sum(bin => bin.negatives)
    == count_below(cases, false, card.edges.at(index))

  if index > 0 {
    bins_add_up(card, cases, index - 1)
    counts_split(cases, true, card.edges.at(index - 1), card.edges.at(index))
    counts_split(cases, false, card.edges.at(index - 1), card.edges.at(index))
  }
}

pub proof fn totals_are_exact(card: Scorecard, cases: [Case]) {
  require card.summarizes(cases)
  claim card.positives == count_all(cases, true) and card.negatives == count_all(cases, false)

  bins_add_up(card, cases, card.bins.size)
  all_are_below_infinity(cases)
}

proof fn table_is_exact(card: Scorecard, cases: [Case], index: Int, row: Confusion) {
  require card.summarizes(cases), card.is_table_at(index, row)
  claim row.is_exact_for(cases)

  bins_add_up(card, cases, index)
  totals_are_exact(card, cases)
  below_or_from(cases, true, row.threshold)
  below_or_from(cases, false, row.threshold)
}

proof fn every_table_is_exact(card: Scorecard, cases: [Case], rows: [Confusion]) {
  require card.summarizes(cases), every i, row in rows { card.is_table_at(i, row) }
  claim every i, row in rows { row.is_exact_for(cases) } by { table_is_exact(card, cases, i, row) }
}
