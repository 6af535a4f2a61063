// New scorecards with fewer edges. Whole bins are joined, so no count is ever split or estimated.
part of scorecard

// Returns a scorecard with the same cases and just these edges, along with 0, 1 and infinity. They
// follow the rules of `with_edges`, and each must be an edge of this scorecard.
pub fn Scorecard.coarsened_to(self, chosen: [F64]) -> Scorecard fails EdgeError | NotAnEdge {
  claim succeeds == @edges.can_keep(chosen)
  claim if fails EdgeError(error) {
    error.is_first_fault_in(chosen) and @edges.includes_all(chosen[..error.index()])
  }

  claim if fails NotAnEdge(error) { error.is_first_fault_in(chosen, @edges) }
  claim if succeeds { are_chosen_edges(result.thresholds(), chosen) }
  claim if succeeds { result.has_the_cases_of(self) }

  @joined(@edges.only(chosen))
}

pub data TooFewGroups {}

pub TooFewGroups is Shown {
  fn text(self) -> Text { "there must be at least 1 group" }
}

// Returns a scorecard with the same cases in about equal groups. For each k from 1 to `groups - 1`,
// it keeps the lowest edge that has at least k / groups of the cases below it. Several may be the
// same edge, which leaves fewer groups. 0, 1 and infinity are always kept.
pub fn Scorecard.in_groups(self, groups: Int) -> Scorecard fails TooFewGroups {
  if groups < 1 { fail TooFewGroups {} }

  // This goes through the edges and not the groups, of which there may be far more.
  var ends_a_group: List<Bool> = [false], below = 0
  for bin in @bins[..@bins.size - 1] {
    before = below
    below += bin.positives + bin.negatives
    ends_a_group.push(completes_a_group(before, below, @total(), groups))
  }

  @joined(@edges.keeping(ends_a_group))
}

// Whether a count that rises from `before` to `after` reaches k / groups of the total on the way,
// for some k from 1 to `groups - 1`.
fn completes_a_group(before: Count, after: Count, total: Count, groups: Int) -> Bool {
  require before <= after <= total, groups >= 1

  if before == after { return false }
  next = i128(before) * groups / total + 1
  next < groups and next * total <= i128(after) * groups
}

// Returns a scorecard with the cases of both, and just the edges that both have. Unlike `merge`, it
// may lose detail, and it only fails if there would be too many cases.
pub fn Scorecard.combined_with(self, other: Scorecard) -> Scorecard fails CountError {
  common = @edges.shared_with(other.edges)
  var both = @joined(common)
  both.merge(other.joined(common))
  both
}

// Joins the bins that lie between each two of these edges, which are some of this scorecard's.
fn Scorecard.joined(self, take kept: Edges) -> Scorecard {
  proved require kept.is_part_of(@edges)
  claim identical(result.edges, old kept)
  claim result.has_the_cases_of(self)

  var bins = List<Bin>(), start = 0
  for i in 0..kept.bin_count() {
    invariant bins.size == i and 0 <= start <= @bins.size and @edges.at(start) == kept.at(i)
    invariant bins.sum(bin => bin.positives) == @bins[..start].sum(bin => bin.positives)
    invariant bins.sum(bin => bin.negatives) == @bins[..start].sum(bin => bin.negatives)
    invariant every j, bin in bins { @spans(bin, kept.at(j), kept.at(j + 1)) }

    end = @edges.next_index_of(kept.at(i + 1), start)
    bin = @sum_of_bins(start, end)
    proof equal_edges_span_the_same(
      self,
      bin,
      @edges.at(start),
      @edges.at(end),
      kept.at(i),
      kept.at(i + 1),
    )
    bins.push(bin)
    start = end
  }

  Scorecard { edges: kept, bins, positives: @positives, negatives: @negatives }
}

fn Scorecard.sum_of_bins(self, start: Int, end: Int) -> Bin {
  require 0 <= start < end <= @bins.size
  claim result.positives == @bins[start..end].sum(bin => bin.positives)
  claim result.negatives == @bins[start..end].sum(bin => bin.negatives)
  claim @spans(result, @edges.at(start), @edges.at(end))

  var sum = @bins[start]
  for i in start + 1..end {
    invariant sum.positives == @bins[start..i].sum(bin => bin.positives)
    invariant sum.negatives == @bins[start..i].sum(bin => bin.negatives)
    invariant @spans(sum, @edges.at(start), @edges.at(i))

    spec before = sum
    proof some_bins_fit(self, start, i + 1)
    sum = sum.plus(@bins[i])
    proof spans_one_more(self, before, sum, @edges.at(start), i)
  }

  sum
}

// Whether this scorecard holds whatever cases another does, in its own bins.
pub spec fn Scorecard.has_the_cases_of(self, other: Scorecard) -> Bool {
  @positives == other.positives and @negatives == other.negatives and every cases: List<Case> {
    if other.summarizes(cases) { @summarizes(cases) }
  }
}
