// Why adding two scorecards bin by bin gives one that holds the cases of both, and still fits.
part of scorecard

proof fn summaries_add(a: Scorecard, b: Scorecard, both: Scorecard, ours: [Case], theirs: [Case]) {
  require a.summarizes(ours), b.summarizes(theirs)
  require a.edges == b.edges, identical(both.edges, a.edges)
  require every i, bin in both.bins { bin.is_sum_of(a.bins[i], b.bins[i]) }
  claim both.summarizes(ours + theirs)

  equal_edges_hold(b, a.edges, theirs)
  prove every i, bin in both.bins { bin.holds(ours + theirs, a.edges.at(i), a.edges.at(i + 1)) }
}

proof fn sums_fit(a: Scorecard, b: Scorecard, bins: [Bin]) {
  require a.edges == b.edges, bins.size == a.bins.size
  require every i, bin in bins { bin.is_sum_of(a.bins[i], b.bins[i]) }
  claim every i, bin in bins { bin.fits_between(a.edges.at(i), a.edges.at(i + 1)) }

  equal_edges_fit(b, a.edges)
}
