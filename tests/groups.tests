import scorecard { BinEdges, Bounds, Case, CostFloor, Pairs, Prices, Scorecard, TooFewGroups }
import ./cards {
  add_many, card_with, counts, example_card, fine_card, saved_and_read, started_with, thresholds,
}
import ./samples { Sample }

const infinity = F64.infinity()

type Groups = Int where 1 <= it <= 40

// Finds the edge for each k in turn, by counting the cases themselves.
fn group_edges(sample: Sample, groups: Int) -> List<F64> {
  cases = sample.cases()
  var kept = List<F64>()
  for k in 1..groups {
    lowest = sample.thresholds().first_where(
      edge => cases.count(case => case.probability < edge) * groups >= k * cases.size
    ) else panic("infinity has every case below it")
    kept.push_unique(lowest)
  }

  kept
}

test "each group ends at the lowest edge with its share below" (sample: Sample, groups: Groups) {
  grouped = sample.card().in_groups(groups)
  expect grouped == started_with(group_edges(sample, groups), sample.cases())
  expect saved_and_read(grouped) == grouped
}

test "eight cases make four equal groups, or three that are nearly equal" {
  fine = fine_card()
  expect thresholds(fine.in_groups(4)) == [0.0, 0.003, 0.996, 0.9993, 1.0, infinity]
  expect counts(fine.in_groups(4)) == [2, 2, 2, 2, 0]
  expect thresholds(fine.in_groups(3)) == [0.0, 0.4, 0.9993, 1.0, infinity]
  expect counts(fine.in_groups(3)) == [3, 3, 2, 0]
  expect fine == fine_card()
}

test "a grouped scorecard's reports go by its own edges" {
  card = example_card().in_groups(2)
  prices = Prices { false_positive: 5, false_negative: 1 }
  expect thresholds(card) == [0.0, 0.36, 1.0, infinity]
  expect card.confusions().map(row => row.cost(prices)) == [15, 6, 3, 3]
  expect card.cheapest(prices).threshold == infinity
  expect card.cost_floor(prices) == CostFloor { cost: 1, bin: BinEdges { low: 0.36, high: 1.0 } }
  expect card.pairs() == Pairs { all: 9, won: 4, undecided: 4 }
  expect card.ranking_score() == Bounds { low: 0.444_444_444_444, high: 0.888_888_888_889 }
}

test "one group, or no cases, leaves only 0, 1 and infinity" {
  expect thresholds(fine_card().in_groups(1)) == [0.0, 1.0, infinity]
  expect Scorecard.with_crowded_edges(digits: 1, places: 6).in_groups(10) == Scorecard(1)
}

test "fewer than 1 group is refused" {
  expect fine_card().in_groups(each(0, -1, Int.min_value())) fails TooFewGroups {}
  expect "{TooFewGroups {}}" == "there must be at least 1 group"
}

test "the most groups give each case its own bin, at once" {
  grouped = fine_card().in_groups(9_223_372_036_854_775_807)
  expect thresholds(grouped)
    == [0.0, 0.0005, 0.003, 0.4, 0.996, 0.999, 0.9993, 0.9996, 0.99996, 1.0, infinity]
  expect counts(grouped) == [1, 1, 1, 1, 1, 1, 1, 1, 0, 0]
}

test "cases in one bin stay in one group" {
  expect thresholds(card_with(10, [0.55, 0.55], [0.55]).in_groups(3)) == [0.0, 0.6, 1.0, infinity]
  expect thresholds(card_with(10, [1.0, 1.0], [1.0]).in_groups(3)) == [0.0, 1.0, infinity]
}

test "a share is judged exactly, though floats couldn't" {
  // Of 2^63 - 1 cases, 2^62 - 1 are just under half.
  var card = Scorecard(4)
  add_many(edit card, Case { probability: 0.1, is_positive: false }, (1 << 62) - 1)
  card.add(0.3, true)
  add_many(edit card, Case { probability: 0.6, is_positive: true }, (1 << 62) - 1)
  expect thresholds(card.in_groups(2)) == [0.0, 0.5, 1.0, infinity]
  expect card.in_groups(Int.max_value()) == card
}
