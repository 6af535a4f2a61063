import scorecard { Case, Confusion, Scorecard }
import ./cards { card_with }
import ./samples { Sample }

fn counted_by_hand(cases: [Case], threshold: F64) -> Confusion {
  flagged = cases.filter(case => case.probability >= threshold)
  passed = cases.filter(case => case.probability < threshold)
  Confusion {
    threshold,
    true_positives: flagged.count(case => case.is_positive),
    false_positives: flagged.count(case => not case.is_positive),
    false_negatives: passed.count(case => case.is_positive),
    true_negatives: passed.count(case => not case.is_positive),
  }
}

test "each table is what keeping every case would give" (sample: Sample) {
  card = sample.card()
  expected = sample.thresholds().map(threshold => counted_by_hand(sample.cases(), threshold))
  expect card.confusions() == expected
  for row in expected { expect card.confusion_at(row.threshold) == row }
}

test "precision and recall are reported at every edge" {
  rows = card_with(2, positives: [0.2, 0.5, 0.9, 1.0], negatives: [0.0, 0.1, 0.4, 0.6]).confusions()
  expect rows.map(row => row.threshold) == [0.0, 0.5, 1.0, F64.infinity()]
  expect rows.map(row => row.precision()) == [0.5, 0.75, 1.0, none]
  expect rows.map(row => row.recall()) == [1.0, 0.75, 0.25, 0.0]
}

test "a ratio is undefined if its denominator is empty, and 0 if only its numerator is" {
  expect Scorecard(4).confusions().all(row => row.precision() is none and row.recall() is none)

  rows = card_with(2, positives: [], negatives: [0.7]).confusions()
  expect rows.map(row => row.precision()) == [0.0, 0.0, none, none]
  expect rows.all(row => row.recall() is none)
}

test "there is no table between edges" {
  expect Scorecard(10).confusion_at(each(0.25, 3.0 * 0.1, -1.0, 2.0, F64.nan())) is none
}
