// Ways for the tests to make a scorecard, and to look at one.
import json
import scorecard { Case, Scorecard }

pub fn cases_with(positives: [F64], negatives: [F64]) -> List<Case> {
  positives.map(probability => Case { probability, is_positive: true })
    + negatives.map(probability => Case { probability, is_positive: false })
}

pub fn filled(take card: Scorecard, cases: [Case]) -> Scorecard {
  for case in cases { card.add(case.probability, case.is_positive) }
  card
}

pub fn card_with(steps: Int, positives: [F64], negatives: [F64]) -> Scorecard {
  filled(Scorecard(steps), cases_with(positives, negatives))
}

// Returns a scorecard with these edges, other than infinity, that was given these cases.
pub fn started_with(edges: [F64], cases: [Case]) -> Scorecard {
  filled(Scorecard.with_edges(edges.filter(edge => edge != F64.infinity())), cases)
}

// Counts a case many times, by doubling, so that tests can reach the largest counts.
pub fn add_many(edit card: Scorecard, case: Case, times: Int) {
  var batch = started_with(thresholds(card), [case]), left = times
  while left > 0 {
    if left % 2 == 1 { card.merge(batch) }
    left /= 2
    if left > 0 { batch.merge(copy batch) }
  }
}

// The six cases of README.md's first example, with its edges.
pub fn example_card() -> Scorecard {
  cases = cases_with(positives: [0.95, 0.72, 0.35], negatives: [0.05, 0.31, 0.64])
  filled(Scorecard.with_crowded_edges(digits: 2, places: 9), cases)
}

// Eight cases from an overconfident filter.
pub fn overconfident_cases() -> List<Case> {
  cases_with(positives: [0.99995, 0.9995, 0.9992, 0.35], negatives: [0.9985, 0.995, 0.002, 0.0004])
}

pub fn fine_card() -> Scorecard {
  filled(Scorecard.with_crowded_edges(digits: 1, places: 6), overconfident_cases())
}

pub fn saved_and_read(card: Scorecard) -> Scorecard { json.decode<Scorecard>(json.encode(card)) }

// Returns the same scorecard with -0.0 as its first edge, which only reading one can give.
pub fn with_negative_zero(card: Scorecard) -> Scorecard {
  signed = json.decode<Scorecard>(json.encode(card).replace("[0,", "[-0.0,"))
  expect thresholds(signed)[0].bits() == F64(-0.0).bits()
  signed
}

pub fn thresholds(card: Scorecard) -> List<F64> { card.confusions().map(row => row.threshold) }

pub fn counts(card: Scorecard) -> List<Int> { card.calibration().map(row => Int(row.count)) }
