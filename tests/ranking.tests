import scorecard { Case, Pairs, Scorecard }
import ./samples { Sample, add_many, card_with }

// Counts the pairs that pass a test of the positive case's score and the negative one's.
fn count_pairs(cases: [Case], passes: fn(F64, F64) -> Bool) -> Int {
  negatives = cases.filter(case => not case.is_positive)
  cases
    .filter(case => case.is_positive)
    .sum(
      positive => negatives.count(negative => passes(positive.probability, negative.probability))
    )
}

test "a pair is decided just when an edge separates its cases" (sample: Sample) {
  cases = sample.cases()
  edges = sample.thresholds()
  expect sample.card().pairs() == Pairs {
    all: count_pairs(cases, (_, _) => true),
    won: count_pairs(cases, (positive, negative) => edges.any(edge => negative < edge <= positive)),
    undecided: count_pairs(cases, (a, b) => edges.all(edge => (a < edge) == (b < edge))),
  }
}
