test "a case is counted in the bin that its probability belongs to" {
  var card = Scorecard(2)
  for probability in [0.0, -0.0, 0.49, 0.5, 1.0] { card.add(probability, false) }
  card.add(0.99, true)
  expect card.bins.map(bin => (bin.positives, bin.negatives)) == [(0, 3), (1, 1), (0, 1)]
  expect (card.positives, card.negatives, card.total()) == (1, 5, 6)
}

test "a prediction that isn't a probability is refused, and isn't counted" {
  var card = Scorecard.with_edges([0.5])
  bad = each(-5e-324, 1.0000000000000002, F64.nan(), F64.infinity(), -F64.infinity())
  expect card.add(bad, each(true, false)) fails :not_a_probability
  expect card == Scorecard(2)
}

test "each refusal says why" {
  expect CountError.all.map(error => "{error}") == [
    "a prediction must be between 0 and 1",
    "scorecards can only be merged if they have the same edges",
    "a scorecard can't count more than 9223372036854775807 cases",
  ]
}
