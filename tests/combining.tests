import json
import scorecard { BinEdges, Bounds, Case, Confusion, CostFloor, Pairs, Prices, Scorecard }
import ./cards {
  add_many, card_with, example_card, filled, fine_card, overconfident_cases, saved_and_read,
  started_with, thresholds, with_negative_zero,
}
import ./samples { Sample }

fn older_card() -> Scorecard { card_with(4, positives: [0.8], negatives: [0.3]) }

test "combining gives the edges that both have, and the cases of both" (a: Sample, b: Sample) {
  common = a.thresholds().filter(edge => b.thresholds().has(edge))
  both = a.card().combined_with(b.card())
  expect both == started_with(common, a.cases() + b.cases())
  expect both == b.card().combined_with(a.card())
  expect saved_and_read(both) == both
}

test "scorecards that won't merge can be combined, in either order" {
  var older = older_card(), fine = fine_card()
  expect older.merge(fine) fails :different_edges

  both = if each(true, false) { older.combined_with(fine) } else { fine.combined_with(older) }
  expect thresholds(both) == [0.0, 0.5, 1.0, F64.infinity()]
  expect both.confusion_at(0.5) == Confusion {
    threshold: 0.5,
    true_positives: 4,
    false_positives: 2,
    false_negatives: 1,
    true_negatives: 3,
  }

  expect older == older_card() and fine == fine_card()
}

test "an older scorecard keeps all its edges if the other has them, and still merges" {
  finer = filled(Scorecard.with_crowded_edges(digits: 2, places: 6), overconfident_cases())
  var both = older_card().combined_with(finer)
  expect thresholds(both) == [0.0, 0.25, 0.5, 0.75, 1.0, F64.infinity()]
  expect both.confusion_at(0.25) == Confusion {
    threshold: 0.25,
    true_positives: 5,
    false_positives: 3,
    false_negatives: 0,
    true_negatives: 2,
  }

  expect saved_and_read(both) == both

  both.merge(older_card())
  expect both == filled(card_with(4, [0.8, 0.8], [0.3, 0.3]), overconfident_cases())
}

test "a scorecard that's combined with itself has each case twice" {
  grouped = example_card().in_groups(2)
  both = grouped.combined_with(grouped)
  prices = Prices { false_positive: 5, false_negative: 1 }
  expect thresholds(both) == [0.0, 0.36, 1.0, F64.infinity()]
  expect (both.positives, both.negatives) == (6, 6)
  expect both.cheapest(prices).cost(prices) == 6
  expect both.cost_floor(prices) == CostFloor { cost: 2, bin: BinEdges { low: 0.36, high: 1.0 } }
  expect both.pairs() == Pairs { all: 36, won: 16, undecided: 16 }
  expect both.ranking_score() == Bounds { low: 0.444_444_444_444, high: 0.888_888_888_889 }
}

test "either order saves as the same text, even if one was read with an edge of -0.0" {
  signed = with_negative_zero(older_card())
  expect json.encode(signed.combined_with(fine_card()))
    == json.encode(fine_card().combined_with(signed))
}

test "combining is refused only if there would be too many cases" {
  var large = Scorecard(2)
  add_many(edit large, Case { probability: 0.7, is_positive: true }, Int.max_value() - 2)
  full = large.combined_with(older_card())
  expect full.total() == Int.max_value()
  expect full.combined_with(Scorecard(3)).total() == Int.max_value()
  expect full.combined_with(card_with(3, [], [0.1])) fails :too_full
  expect card_with(3, [], [0.1]).combined_with(full) fails :too_full
}
