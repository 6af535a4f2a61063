import scorecard { Bounds, Case, Pairs, Scorecard }
import ./cards { add_many, card_with }
import ./samples { Sample }

// Counts the pairs that pass a test of the positive case's score and the negative one's.
fn count_pairs(cases: [Case], passes: fn(F64, F64) -> Bool) -> Int {
  negatives = cases.filter(case => not case.is_positive)
  cases
    .filter(case => case.is_positive)
    .sum(
      positive => negatives.count(negative => passes(positive.probability, negative.probability))
    )
}

test "a pair is decided just when an edge separates its cases" (sample: Sample) {
  cases = sample.cases()
  edges = sample.thresholds()
  expect sample.card().pairs() == Pairs {
    all: count_pairs(cases, (_, _) => true),
    won: count_pairs(cases, (positive, negative) => edges.any(edge => negative < edge <= positive)),
    undecided: count_pairs(cases, (a, b) => edges.all(edge => (a < edge) == (b < edge))),
  }
}

test "the true score is within the bounds, however ties count" (sample: Sample) {
  cases = sample.cases()
  pairs = count_pairs(cases, (_, _) => true)
  score = sample.card().ranking_score()
  expect (score is none) == (pairs == 0)
  if score is some(bounds) {
    one = i128(10.pow(12))
    expect i128(bounds.low.units) * pairs <= one * count_pairs(cases, (a, b) => a > b)
    expect i128(bounds.high.units) * pairs >= one * count_pairs(cases, (a, b) => a >= b)
  }
}

test "the bounds meet if no bin has both kinds, and say nothing if one bin has all" {
  expect card_with(10, [0.9], [0.1]).ranking_score() == Bounds { low: 1, high: 1 }
  expect card_with(10, [0.1], [0.9]).ranking_score() == Bounds { low: 0, high: 0 }
  expect card_with(10, [0.19], [0.11]).ranking_score() == Bounds { low: 0, high: 1 }
}

test "the score is undefined without cases of both kinds" {
  expect card_with(10, [], []).ranking_score() is none
  expect card_with(10, [0.3], []).ranking_score() is none
  expect card_with(10, [], [0.3]).ranking_score() is none
}

test "the bounds are rounded outward" {
  expect card_with(10, [0.5], [0.1, 0.5, 0.9]).ranking_score()
    == Bounds { low: 0.333_333_333_333, high: 0.666_666_666_667 }

  decided = card_with(10, [0.5], [0.1, 0.2, 0.9])
  expect decided.pairs().undecided == 0
  expect decided.ranking_score() == Bounds { low: 0.666_666_666_666, high: 0.666_666_666_667 }
}

test "one misranked case in a full scorecard keeps the lower bound under 1" {
  var card = card_with(2, positives: [], negatives: [1.0])
  add_many(edit card, Case { probability: 0.5, is_positive: true }, (1 << 62) - 1)
  add_many(edit card, Case { probability: 0.0, is_positive: false }, (1 << 62) - 1)
  expect card.total() == Int.max_value()
  expect card.ranking_score() == Bounds { low: 0.999_999_999_999, high: 1 }
}

test "one pair in four trillion keeps a bound off 1, or off 0" {
  (is_positive, won, bounds) = each(
    (true, 3_999_999_999_999, Bounds { low: 0.999_999_999_999, high: 1 }),
    (false, 1, Bounds { low: 0, high: 0.000_000_000_001 }),
  )

  var card = Scorecard(10)
  add_many(edit card, Case { probability: 0.9, is_positive }, 1_999_999)
  card.add(0.2, is_positive)
  add_many(edit card, Case { probability: 0.1, is_positive: not is_positive }, 1_999_999)
  card.add(0.3, not is_positive)
  expect card.pairs() == Pairs { all: 4_000_000_000_000, won, undecided: 0 }
  expect card.ranking_score() == bounds
}

test "the bounds can be printed or shown as percentages, and a month of them added up" {
  card = card_with(10, positives: [0.95, 0.72, 0.35], negatives: [0.05, 0.31, 0.64])
  score = card.ranking_score() else panic("there are cases of both kinds")
  expect "{score.low} to {score.high}" == "0.777777777777 to 0.888888888889"
  expect score.low * 100 == 77.777_777_777_7
  expect score.high * 100 == 88.888_888_888_9
  expect List.filled(30, score.low).sum() == 23.333_333_333_31
}

test "there's room for a million times the highest bound" {
  score = card_with(10, [0.9], [0.1]).ranking_score() else panic("there are cases of both kinds")
  bound = each(score.low, score.high)
  expect bound * 1_000_000 == 1_000_000
  expect List.filled(1_000_000, bound).sum() == 1_000_000
}
