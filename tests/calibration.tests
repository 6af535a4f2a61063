import math
import scorecard { Calibration, Case, Scorecard }
import ./cards { add_many, card_with }
import ./samples { Sample }

test "each row is what keeping every case would give" (sample: Sample) {
  edges = sample.thresholds()
  rows = sample.card().calibration()
  expect rows.size == edges.size - 1
  for i, row in rows {
    cases = sample.cases().filter(case => edges[i] <= case.probability < edges[i + 1])
    expect (row.low, row.high, row.count) == (edges[i], edges[i + 1], cases.size)
    if cases.is_empty() {
      expect row.predicted is none and row.observed is none
    } else {
      mean = math.exact_sum(cases.map(case => case.probability)) / F64(cases.size)
      expect row.predicted is some(predicted) and (predicted - mean).abs() <= 1e-15 * mean + 5e-19
      expect row.predicted is some(rate) and row.low <= rate < row.high
      expect row.observed == F64(cases.count(case => case.is_positive)) / F64(cases.size)
    }
  }
}

test "the predicted rate is the mean prediction, and not the middle of the bin" {
  expect card_with(2, positives: [0.5, 1.0], negatives: [0.5, 0.5, 0.75]).calibration() == [
    Calibration { low: 0.0, high: 0.5, count: 0, predicted: none, observed: none },
    Calibration { low: 0.5, high: 1.0, count: 4, predicted: 0.5625, observed: 0.25 },
    Calibration { low: 1.0, high: F64.infinity(), count: 1, predicted: 1.0, observed: 1.0 },
  ]
}

test "the mean doesn't drift, however many cases there are" {
  probability = each(0.001, 0.1, 0.7, 0.9999999999999999, 1.0)
  var card = Scorecard(1)
  add_many(edit card, Case { probability, is_positive: true }, each(3, Int.max_value()))
  expect card.calibration().filter_map(row => row.predicted) == [probability]
}

test "a small prediction at an edge isn't reported as being below it" {
  row = card_with(10_000, positives: [0.0001], negatives: []).calibration()[1]
  expect (row.low, row.high, row.predicted) == (0.0001, 0.0002, some(0.0001))
}

test "the predicted rate stays in its bin, at either end and however narrow the bin is" {
  low = each(5e-324, 1e-300, 1e-19, 3e-19, 1e-9, 0.0001, 0.3, 0.9999999999999999)
  high = each(low.nextafter(1.0), min(2.0 * low, 1.0), 1.0)
  var card = Scorecard.with_edges([low, high])
  probability = each(low, high.nextafter(0.0))
  for _ in 0..each(1, 3) { card.add(probability, true) }

  expect card.calibration()[1].predicted is some(predicted)
    and low <= predicted < high
    and (predicted - probability).abs() <= 5e-19
}

test "a prediction that's too small to keep is reported at its bin's edge, and counted exactly" {
  var card = Scorecard.with_edges([1e-30, 1e-20])
  card.add(5e-21, true)
  expect card.calibration()[1]
    == Calibration { low: 1e-30, high: 1e-20, count: 1, predicted: 1e-30, observed: 1.0 }
  expect card.confusion_at(1e-30)?.true_positives == 1
  expect card.confusion_at(1e-20)?.false_negatives == 1
}
