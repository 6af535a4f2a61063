// What README.md shows and promises, beyond the reports themselves.
import scorecard { Bounds, Prices, Scorecard }
import sim
import tasks
import ./cards { card_with }

test "the example's cases give wider bounds in ten even steps" {
  card = card_with(10, positives: [0.95, 0.72, 0.35], negatives: [0.05, 0.31, 0.64])
  prices = Prices { false_positive: 5, false_negative: 1 }
  best = card.cheapest(prices)
  expect (best.threshold, best.cost(prices), best.recall()) == (0.7, 1, some(2.0 / 3.0))
  expect card.ranking_score() == Bounds { low: 0.777_777_777_777, high: 0.888_888_888_889 }
  expect card.ranking_score().map(score => "{score.low} to {score.high}")
    == "0.777777777777 to 0.888888888889"
}

test "the example with crowded edges gives what README.md shows" {
  var card = Scorecard.with_crowded_edges(digits: 2, places: 9)
  for probability in [0.95, 0.72, 0.35] { card.add(probability, is_positive: true) }
  for probability in [0.05, 0.31, 0.64] { card.add(probability, is_positive: false) }
  prices = Prices { false_positive: 5, false_negative: 1 }
  best = card.cheapest(prices)
  expect (best.threshold, best.cost(prices), best.recall()) == (0.72, 1, some(2.0 / 3.0))
  expect card.ranking_score().map(score => "{score.low} to {score.high}")
    == "0.888888888888 to 0.888888888889"
  expect card.cost_floor(prices).cost == 1
}

test "fewer than 1 step panics" {
  sim.allow_panics(1)
  steps = each(0, -1)
  expect tasks.isolated(() => Scorecard(steps).total()) fails tasks.StopReport(_)
}

test "a negative price panics" {
  sim.allow_panics(1)
  (false_positive, false_negative) = each((-1, 1), (1, -1))
  expect tasks.isolated(() => Prices { false_positive, false_negative }) fails tasks.StopReport(_)
}

test "an F32 prediction meets an F32 edge, though it can be just under the F64 one" {
  probability: F32 = 0.7
  var even = Scorecard(10), chosen = Scorecard.with_edges([F64(probability)])
  even.add(probability, true)
  chosen.add(probability, true)
  expect even.confusion_at(0.7)?.true_positives == 0
  expect chosen.confusion_at(probability)?.true_positives == 1
}

test "a score is scaled to a percentage as a float" {
  score = card_with(10, [0.9], [0.1]).ranking_score() else panic("there are cases of both kinds")
  expect F64(score.low) * 100.0 == 100.0
}
