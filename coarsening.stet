// New scorecards with fewer edges. Whole bins are joined, so no count is ever split or estimated.
part of scorecard

// Returns a scorecard with the same cases and just these edges, along with 0, 1 and infinity. They
// follow the rules of `with_edges`, and each must be an edge of this scorecard.
pub fn Scorecard.coarsened_to(self, chosen: [F64]) -> Scorecard fails EdgeError | NotAnEdge {
  @joined(@edges.only(chosen))
}

// Joins the bins that lie between each two of these edges, which are some of this scorecard's.
fn Scorecard.joined(self, take kept: Edges) -> Scorecard {
  var bins = List<Bin>(), start = 0
  for i in 1..kept.bin_count() + 1 {
    end = if i < kept.bin_count() { @edges.bin_of(kept.starts[i]) } else { @bins.size }
    bins.push(@sum_of_bins(start, end))
    start = end
  }

  Scorecard { edges: kept, bins, positives: @positives, negatives: @negatives }
}

fn Scorecard.sum_of_bins(self, start: Int, end: Int) -> Bin {
  var sum = empty_bin
  for i in start..end { sum = sum.plus(@bins[i]) }
  sum
}
