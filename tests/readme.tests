// README.md's first example, call by call. test/first_example.sh runs its very text.
import scorecard { Prices }
import ./cards { example_card }

test "the example with crowded edges gives what README.md shows" {
  card = example_card()
  prices = Prices { false_positive: 5, false_negative: 1 }
  best = card.cheapest(prices)
  expect (best.threshold, best.cost(prices), best.recall()) == (0.72, 1, some(2.0 / 3.0))
  expect card.ranking_score().map(score => "{score.low} to {score.high}")
    == "0.888888888888 to 0.888888888889"
  expect card.cost_floor(prices).cost == 1
}
