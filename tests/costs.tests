import scorecard { Case, Prices, Scorecard }
import sim
import tasks
import ./cards { add_many, card_with }
import ./samples { Sample, bill }

test "no edge is cheaper, and no higher edge is as cheap" (sample: Sample, prices: Prices) {
  best = sample.card().cheapest(prices)
  expect sample.thresholds().has(best.threshold)
  expect best.cost(prices) == bill(sample.cases(), best.threshold, prices)
  for threshold in sample.thresholds() {
    extra = bill(sample.cases(), threshold, prices) - best.cost(prices)
    expect if threshold > best.threshold { extra > 0 } else { extra >= 0 }
  }
}

test "the threshold moves away from the dearer mistake" {
  card = card_with(10, positives: [0.35, 0.85], negatives: [0.15, 0.65])
  expect card.cheapest(Prices { false_positive: 1, false_negative: 5 }).threshold == 0.3
  expect card.cheapest(Prices { false_positive: 5, false_negative: 1 }).threshold == 0.8
}

test "the recommendation is a whole table, with its cost and its recall" {
  card = card_with(10, positives: [0.95, 0.72, 0.35], negatives: [0.05, 0.31, 0.64])
  prices = Prices { false_positive: 5, false_negative: 1 }
  best = card.cheapest(prices)
  expect (best.threshold, best.cost(prices), best.recall()) == (0.7, 1, some(2.0 / 3.0))
}

test "a classifier that is sure and wrong is best ignored" {
  card = card_with(10, positives: [0.0], negatives: [1.0])
  expect card.cheapest(Prices { false_positive: 5, false_negative: 1 }).threshold == F64.infinity()
  expect card.cheapest(Prices { false_positive: 1, false_negative: 5 }).threshold == 0.0
}

test "with no cases, or no prices, nothing is flagged" {
  free = Prices { false_positive: 0, false_negative: 0 }
  expect card_with(10, [0.9], [0.1]).cheapest(free).threshold == F64.infinity()
  expect Scorecard(10).cheapest(Prices { ..free, false_negative: 1 }).threshold == F64.infinity()
}

test "the largest costs are told apart, though floats couldn't" {
  var card = Scorecard(2)
  add_many(edit card, Case { probability: 0.5, is_positive: true }, 1 << 62)
  add_many(edit card, Case { probability: 0.5, is_positive: false }, (1 << 62) - 1)
  prices = Prices { false_positive: Int.max_value(), false_negative: Int.max_value() }
  expect card.cheapest(prices).threshold == 0.5
  expect card.cheapest(prices).cost(prices) == i128(Int.max_value()) * ((1 << 62) - 1)
}

test "a negative price panics" {
  sim.allow_panics(1)
  (false_positive, false_negative) = each((-1, 1), (1, -1))
  expect tasks.isolated(() => Prices { false_positive, false_negative }) fails tasks.StopReport(_)
}
