// New scorecards with fewer edges. Whole bins are joined, so no count is ever split or estimated.
part of scorecard

// Returns a scorecard with the same cases and just these edges, along with 0, 1 and infinity. They
// follow the rules of `with_edges`, and each must be an edge of this scorecard.
pub fn Scorecard.coarsened_to(self, chosen: [F64]) -> Scorecard fails EdgeError | NotAnEdge {
  claim succeeds == @edges.can_keep(chosen)
  claim if fails EdgeError(error) {
    error.is_first_fault_in(chosen) and @edges.includes_all(chosen[..error.index()])
  }

  claim if fails NotAnEdge(error) { error.is_first_fault_in(chosen, @edges) }
  claim if succeeds { are_chosen_edges(result.thresholds(), chosen) }
  claim if succeeds { result.has_the_cases_of(self) }

  @joined(@edges.keeping_listed(chosen))
}

pub data TooFewGroups {}

pub TooFewGroups is Shown {
  fn text(self) -> Text { "there must be at least 1 group" }
}

// Returns a scorecard with the same cases in about equal groups. For each k from 1 to `groups - 1`,
// it keeps the lowest edge that has at least k / groups of the cases below it. Several may be the
// same edge, which leaves fewer groups. 0, 1 and infinity are always kept.
pub fn Scorecard.in_groups(self, groups: Int) -> Scorecard fails TooFewGroups {
  claim succeeds == (groups >= 1)
  claim if succeeds {
    result.has_the_cases_of(self) and result.edges.is_part_of(@edges)
  }

  claim if succeeds {
    every cases: List<Case> {
      if @summarizes(cases) {
        every i, edge in @edges.starts {
          result.edges.includes(edge)
            == (edge == 0.0 or edge == 1.0 or @ends_a_group(i, cases, groups))
        }
      }
    }
  }

  if groups < 1 { fail TooFewGroups {} }
  @joined(@edges.keeping_marked(@group_ends(groups)))
}

// Marks the edges that end a group. It goes through the edges and not the groups, of which there
// may be far more.
fn Scorecard.group_ends(self, groups: Int) -> List<Bool> {
  require groups >= 1
  claim result.size == @bins.size
  claim every cases: List<Case> {
    if @summarizes(cases) {
      every i in 1..result.size { result[i] == @ends_a_group(i, cases, groups) }
    }
  } by {
    if @summarizes(cases) { marks_end_groups(self, cases, groups, result) }
  }

  var marks: List<Bool> = [false], below = 0
  for i in 0..@bins.size - 1 {
    invariant marks.size == i + 1 and below == @count_in_first(i)

    before = below
    below += @bins[i].positives + @bins[i].negatives
    marks.push(completes_a_group(before, below, @total(), groups))
  }

  marks
}

// Whether a count that rises from `before` to `after` reaches k / groups of the total on the way,
// for some k from 1 to `groups - 1`.
fn completes_a_group(before: Count, after: Count, total: Count, groups: Int) -> Bool {
  require before <= after <= total, groups >= 1
  claim result == reaches_a_share(before, after, total, groups)

  if before == after { return false }
  next = i128(before) * groups / total + 1
  proof next_share_decides(before, after, total, groups, next)
  next < groups and next * total <= i128(after) * groups
}

// Returns a scorecard with the cases of both, and just the edges that both have. Unlike `merge`, it
// may lose detail, and it only fails if there would be too many cases.
pub fn Scorecard.combined_with(self, other: Scorecard) -> Scorecard fails CountError {
  claim succeeds == (@total() + other.total() <= Int.max_value())
  claim if fails { fails :too_full }
  claim if succeeds {
    every number: F64 {
      result.edges.includes(number) == (@edges.includes(number) and other.edges.includes(number))
    }
  }

  claim if succeeds {
    every ours: List<Case>, theirs: List<Case> {
      if @summarizes(ours) and other.summarizes(theirs) { result.summarizes(ours + theirs) }
    }
  }

  common = @edges.shared_with(other.edges)
  var both = @joined(common)
  both.merge(other.joined(common))
  both
}

// Joins the bins that lie between each two of these edges, which are some of this scorecard's.
fn Scorecard.joined(self, take kept: Edges) -> Scorecard {
  proved require kept.is_part_of(@edges)
  claim identical(result.edges, old kept)
  claim result.has_the_cases_of(self)

  var bins = List<Bin>(), start = 0
  for i in 0..kept.bin_count() {
    invariant bins.size == i and 0 <= start <= @bins.size and @edges.at(start) == kept.at(i)
    invariant bins.sum(bin => bin.positives) == @bins[..start].sum(bin => bin.positives)
    invariant bins.sum(bin => bin.negatives) == @bins[..start].sum(bin => bin.negatives)
    invariant every j, bin in bins { @spans(bin, kept.at(j), kept.at(j + 1)) }

    end = @edges.next_index_of(kept.at(i + 1), start)
    bin = @sum_of_bins(start, end)
    proof equal_ends_span(self, bin, ends(@edges, start, end), ends(kept, i, i + 1))
    bins.push(bin)
    start = end
  }

  Scorecard { edges: kept, bins, positives: @positives, negatives: @negatives }
}

fn Scorecard.sum_of_bins(self, start: Int, end: Int) -> Bin {
  require 0 <= start < end <= @bins.size
  claim result.positives == @bins[start..end].sum(bin => bin.positives)
  claim result.negatives == @bins[start..end].sum(bin => bin.negatives)
  claim @spans(result, @edges.at(start), @edges.at(end))

  var sum = @bins[start]
  for i in start + 1..end {
    // The sum so far is the one bin that would run from the first edge up to this one.
    invariant @spans(sum, @edges.at(start), @edges.at(i))

    spec before = sum
    sum = sum.plus(@bins[i])
    proof spans_one_more(self, before, sum, @edges.at(start), i)
  }

  sum
}

// Whether this scorecard holds whatever cases another does, in its own bins.
pub spec fn Scorecard.has_the_cases_of(self, other: Scorecard) -> Bool {
  @positives == other.positives and @negatives == other.negatives and every cases: List<Case> {
    if other.summarizes(cases) { @summarizes(cases) }
  }
}

// Whether an edge is the lowest that has k / groups of the cases below it, for some k from 1 to
// `groups - 1`.
pub spec fn Scorecard.ends_a_group(self, index: Int, cases: [Case], groups: Int) -> Bool {
  require 0 <= index <= @edges.bin_count()

  any k in 1..groups {
    has_share_below(cases, @edges.at(index), k, groups)
      and every lower in 0..index { not has_share_below(cases, @edges.at(lower), k, groups) }
  }
}

pub spec fn has_share_below(cases: [Case], edge: F64, k: Int, groups: Int) -> Bool {
  cases.count(case => case.probability < edge) * groups >= k * cases.size
}
