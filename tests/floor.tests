import scorecard { BinEdges, Case, CostFloor, Prices, Scorecard }
import ./cards { add_many, card_with, filled, fine_card, overconfident_cases }
import ./samples { Sample, bill }

const even_prices = Prices { false_positive: 1, false_negative: 1 }

fn costs(card: Scorecard, prices: Prices) -> (i128, CostFloor) {
  (card.cheapest(prices).cost(prices), card.cost_floor(prices))
}

fn floor_in(cost: i128, low: F64, high: F64) -> CostFloor {
  CostFloor { cost, bin: BinEdges { low, high } }
}

fn bin_around(edges: [F64], number: F64) -> BinEdges {
  above = edges.find_where(edge => edge > number) else panic("the last edge is infinity")
  BinEdges { low: edges[above - 1], high: edges[above] }
}

// Moves each negative case to the bottom of its bin, and each positive one to the top.
fn luckiest_cases(sample: Sample) -> List<Case> {
  sample.cases().map(case => {
    bin = bin_around(sample.thresholds(), case.probability)
    top = min(bin.high.nextafter(0.0), 1.0)
    Case { ..case, probability: if case.is_positive { top } else { bin.low } }
  })
}

fn thresholds_at(cases: [Case]) -> List<F64> { cases.map(case => F64(case.probability)) }

// Tries a threshold at every one of the luckiest cases.
fn floor_by_trial(sample: Sample, prices: Prices) -> CostFloor {
  cases = luckiest_cases(sample)
  tried = thresholds_at(cases) + [F64.infinity()]
  best = tried.min_by(threshold => (bill(cases, threshold, prices), -threshold))
    else panic("infinity was tried")
  cost = bill(cases, best, prices)
  if sample.thresholds().any(edge => bill(cases, edge, prices) == cost) {
    return CostFloor { cost, bin: none }
  }

  CostFloor { cost, bin: bin_around(sample.thresholds(), best) }
}

test "the floor is the best that the luckiest cases allow" (sample: Sample, prices: Prices) {
  expect sample.card().cost_floor(prices) == floor_by_trial(sample, prices)

  // Equal prices make bins tie more often.
  expect sample.card().cost_floor(even_prices) == floor_by_trial(sample, even_prices)
}

test "no threshold costs less than the floor" (sample: Sample, prices: Prices, other: F64) {
  floor = sample.card().cost_floor(prices)
  tried = thresholds_at(sample.cases()) + [other, F64.infinity(), F64.nan()]
  for threshold in tried { expect floor.cost <= bill(sample.cases(), threshold, prices) }
}

test "even edges hide a cheap threshold, which crowded ones find" {
  prices = Prices { false_positive: 5, false_negative: 1 }
  even = filled(Scorecard(10), overconfident_cases())
  expect even.cheapest(prices).threshold == F64.infinity()
  expect costs(even, prices) == (4, floor_in(1, 0.9, 1.0))
  expect fine_card().cheapest(prices).threshold == 0.9992
  expect costs(fine_card(), prices) == (1, CostFloor { cost: 1, bin: none })
}

test "the floor goes by the counts alone" {
  card = card_with(10, positives: [0.95, 0.95, 0.95], negatives: [0.95, 0.95])
  expect costs(card, even_prices) == (2, floor_in(0, 0.9, 1.0))
}

test "the bin of exactly 1 can't be split" {
  card = card_with(10, positives: [1.0, 1.0, 1.0], negatives: [1.0, 1.0])
  expect costs(card, even_prices) == (2, CostFloor { cost: 2, bin: none })
}

test "nor can any other bin of one number, though a bin of two can" {
  low = each(0.0, 5e-324, 0.49999999999999994, 0.5, 0.9999999999999998)
  next = low.nextafter(1.0)
  high = next.nextafter(1.0)
  var one = Scorecard.with_edges([low, next]), two = Scorecard.with_edges([low, high])
  for is_positive in [true, false] {
    one.add(low, is_positive)
    two.add(low, is_positive)
  }

  expect one.cost_floor(even_prices) == CostFloor { cost: 1, bin: none }
  expect two.cost_floor(even_prices) == floor_in(0, low, high)
}

test "of the bins that tie, the highest is named" {
  card = card_with(10, positives: [0.25, 0.75], negatives: [0.25, 0.75])
  expect costs(card, even_prices) == (2, floor_in(1, 0.7, 0.8))
}

test "with no cases, or no prices, the floor is 0 and there's no bin" {
  free = Prices { false_positive: 0, false_negative: 0 }
  expect Scorecard(10).cost_floor(even_prices) == CostFloor { cost: 0, bin: none }
  expect card_with(10, [0.5], [0.5]).cost_floor(free) == CostFloor { cost: 0, bin: none }
}

test "the largest floors are exact" {
  var card = Scorecard(4)
  many = (1 << 62) - 1
  add_many(edit card, Case { probability: 0.1, is_positive: true }, many)
  add_many(edit card, Case { probability: 0.6, is_positive: false }, many - 1)
  card.add(0.8, true)
  card.add(0.1, false)
  price = Int.max_value()
  expect costs(card, Prices { false_positive: price, false_negative: price })
    == (i128(price) * many, floor_in(i128(price) * (many - 1), 0.0, 0.25))
}
