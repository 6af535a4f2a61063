// Why the sum of neighboring bins is the bin that one scorecard would have had in their place.
part of scorecard

// Whether a bin could stand for all of this scorecard's cases from `low` up to `high`.
spec fn Scorecard.spans(self, bin: Bin, low: F64, high: F64) -> Bool {
  bin.fits_between(low, high) and every cases: List<Case> {
    if @summarizes(cases) { bin.holds(cases, low, high) }
  }
}

proof fn neighbors_fit(lower: Bin, upper: Bin, both: Bin, low: F64, middle: F64, high: F64) {
  require lower.fits_between(low, middle),
    upper.fits_between(middle, high),
    both.is_sum_of(lower, upper)
  claim both.fits_between(low, high) and low < middle < high

  prove 0.0 <= low < middle <= 1.0 and middle < high

  ticks_keep_order(low, middle)
  ticks_keep_order(highest_below(middle), highest_below(high))
}

proof fn neighbors_hold(
  cases: [Case],
  lower: Bin,
  upper: Bin,
  both: Bin,
  low: F64,
  middle: F64,
  high: F64,
) {
  require low < middle < high, both.is_sum_of(lower, upper)
  require lower.holds(cases, low, middle), upper.holds(cases, middle, high)
  claim both.holds(cases, low, high)
}

proof fn spans_one_more(card: Scorecard, before: Bin, after: Bin, low: F64, index: Int) {
  require 0 <= index < card.bins.size, after.is_sum_of(before, card.bins[index])
  require card.spans(before, low, card.edges.at(index))
  claim card.spans(after, low, card.edges.at(index + 1))

  middle = card.edges.at(index)
  high = card.edges.at(index + 1)
  neighbors_fit(before, card.bins[index], after, low, middle, high)
  prove every cases: List<Case> {
    if card.summarizes(cases) { after.holds(cases, low, high) }
  } by {
    if card.summarizes(cases) {
      neighbors_hold(cases, before, card.bins[index], after, low, middle, high)
    }
  }
}

// A scorecard is settled by its edges and its cases, however it came by them.
pub proof fn alike_cards_are_equal(a: Scorecard, b: Scorecard, cases: [Case]) {
  require a.summarizes(cases), b.summarizes(cases)
  require every threshold: F64 {
    a.thresholds().has(threshold) == b.thresholds().has(threshold)
  }

  claim a == b

  prove a.edges.is_part_of(b.edges) and b.edges.is_part_of(a.edges)

  edges.same_edges_are_equal(a.edges, b.edges)
  equal_edges_hold(b, a.edges, cases)
  prove every i, bin in b.bins { bin == a.bins[i] }

  totals_are_exact(a, cases)
  totals_are_exact(b, cases)
}
