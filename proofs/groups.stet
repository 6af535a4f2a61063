// Why one test at each edge finds the same edges as a search for each group's share would.
part of scorecard

spec fn Scorecard.count_in_first(self, bins: Int) -> Int {
  require 0 <= bins <= @bins.size

  @bins[..bins].sum(bin => bin.positives) + @bins[..bins].sum(bin => bin.negatives)
}

spec fn reaches_a_share(before: Int, after: Int, total: Int, groups: Int) -> Bool {
  any k in 1..groups { before * groups < k * total <= after * groups }
}

// If any share is reached, the first one that wasn't reached before is.
proof fn next_share_decides(before: Int, after: Int, total: Int, groups: Int, next: Int) {
  require before >= 0, total > 0, groups >= 1, next == before * groups / total + 1
  claim reaches_a_share(before, after, total, groups)
    == (next < groups and next * total <= after * groups)

  prove next >= 1 and (next - 1) * total <= before * groups < next * total
}

proof fn first_bins_hold_those_below(card: Scorecard, cases: [Case], index: Int) {
  require card.summarizes(cases), 0 <= index <= card.bins.size
  claim card.count_in_first(index) == cases.count(case => case.probability < card.edges.at(index))

  bins_add_up(card, cases, index)
}

proof fn outcomes_add_up(cases: [Case]) {
  claim count_all(cases, true) + count_all(cases, false) == cases.size
}

proof fn shares_grow(cases: [Case], low: F64, high: F64, k: Int, groups: Int) {
  require low <= high, groups >= 1
  claim if has_share_below(cases, low, k, groups) { has_share_below(cases, high, k, groups) }
}

proof fn one_edge_ends_a_group(card: Scorecard, cases: [Case], groups: Int, index: Int) {
  require card.summarizes(cases), groups >= 1, 1 <= index < card.bins.size
  claim card.ends_a_group(index, cases, groups) == reaches_a_share(
    card.count_in_first(index - 1),
    card.count_in_first(index),
    card.total(),
    groups,
  )

  first_bins_hold_those_below(card, cases, index - 1)
  first_bins_hold_those_below(card, cases, index)
  edges.edges_increase(card.edges)

  // Every case is in some bin.
  prove card.total() == cases.size by {
    totals_are_exact(card, cases)
    outcomes_add_up(cases)
  }

  prove every k in 1..groups {
    every lower in 0..index {
      if has_share_below(cases, card.edges.at(lower), k, groups) {
        has_share_below(cases, card.edges.at(index - 1), k, groups)
      }
    }
  } by {
    shares_grow(cases, card.edges.at(lower), card.edges.at(index - 1), k, groups)
  }
}

proof fn marks_end_groups(card: Scorecard, cases: [Case], groups: Int, marks: [Bool]) {
  require card.summarizes(cases), groups >= 1, marks.size == card.bins.size
  require every i in 1..marks.size {
    marks[i]
      == reaches_a_share(card.count_in_first(i - 1), card.count_in_first(i), card.total(), groups)
  }

  claim every i in 1..marks.size { marks[i] == card.ends_a_group(i, cases, groups) }

  // Without this step, the search takes far longer.
  prove every i in 1..card.bins.size {
    card.ends_a_group(i, cases, groups)
      == reaches_a_share(card.count_in_first(i - 1), card.count_in_first(i), card.total(), groups)
  } by {
    one_edge_ends_a_group(card, cases, groups, i)
  }
}
