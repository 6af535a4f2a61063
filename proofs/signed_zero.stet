// Equal floats needn't be identical, since 0.0 == -0.0, and a saved scorecard can have either as
// its first edge. So the prover won't swap an edge for an equal one by itself. These lemmas let it.
part of scorecard

// A scorecard's bins hold its cases, and fit, between any edges that equal its own.
proof fn equal_edges_hold(card: Scorecard, other: Edges, cases: [Case]) {
  require card.edges == other, card.summarizes(cases)
  claim every i, bin in card.bins { bin.holds(cases, other.at(i), other.at(i + 1)) }
}

proof fn equal_edges_fit(card: Scorecard, other: Edges) {
  require card.edges == other
  claim every i, bin in card.bins { bin.fits_between(other.at(i), other.at(i + 1)) } by {
    equal_ends_span(card, bin, card.bin_edges(i), ends(other, i, i + 1))
  }
}

// The stretch from one edge up to a later one.
spec fn ends(edges: Edges, first: Int, last: Int) -> BinEdges {
  require 0 <= first < last <= edges.bin_count()

  BinEdges { low: edges.at(first), high: edges.at(last) }
}

proof fn equal_ends_span(card: Scorecard, bin: Bin, a: BinEdges, b: BinEdges) {
  require card.spans(bin, a.low, a.high), a == b
  claim card.spans(bin, b.low, b.high)

  ticks_keep_order(b.low, a.low)
}

proof fn equal_bins_are_alike(cases: [Case], prices: Prices, a: BinEdges, b: BinEdges) {
  require a == b
  claim a.can_be_split() == b.can_be_split()
  claim a.luckiest_cost(cases, prices) == b.luckiest_cost(cases, prices)
}
