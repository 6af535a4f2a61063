// Counts 400,000 messages from an overconfident spam filter, with even edges and with crowded ones
// up to the finest, and compares each cost floor with the best threshold for the messages
// themselves.
import random
import scorecard { Case, Prices, Scorecard }
import ./checks { check, saved_and_read }

const prices = Prices { false_positive: 100, false_negative: 1 }

fn messages() -> List<Case> {
  var rng = random.new(1), cases = List<Case>()
  for _ in 0..400_000 {
    is_positive = rng.chance(0.3)
    evidence = rng.normal() + if is_positive { 1.5 } else { -1.5 }
    cases.push(Case { probability: 1.0 / (1.0 + (-8.0 * evidence).exp()), is_positive })
  }

  cases
}

// Raises the threshold past each case in turn.
fn best_cost(cases: [Case]) -> Int {
  sorted = cases.sorted_by(case => case.probability)
  var cost = cases.count(case => not case.is_positive) * prices.false_positive
  var best = cost
  for i, case in sorted {
    cost += if case.is_positive { prices.false_negative } else { -prices.false_positive }
    if sorted.get(i + 1)?.probability != case.probability { best = min(best, cost) }
  }

  best
}

fn filled(take card: Scorecard, cases: [Case]) -> Scorecard {
  for case in cases { card.add(case.probability, case.is_positive) }
  card
}

fn main() {
  cases = messages()
  best = best_cost(cases)
  even = filled(Scorecard(1000), cases)
  crowded = filled(Scorecard.with_crowded_edges(digits: 2, places: 9), cases)
  finest = filled(Scorecard.with_crowded_edges(digits: 4, places: 15), cases)
  for card in [even, crowded, finest] {
    floor = card.cost_floor(prices).cost
    check(floor <= best <= card.cheapest(prices).cost(prices), "the best cost is within the bounds")
  }

  check(even.cost_floor(prices).bin?.low == 0.999, "even edges are too coarse near 1")
  check(crowded.cheapest(prices).cost(prices) * 100 <= best * 101, "crowded ones come within 1%")

  check(saved_and_read(finest) == finest, "the finest scorecard reads back")
  check(finest.combined_with(Scorecard(1000)) == even, "it has all the even edges")
  nothing = Scorecard.with_crowded_edges(digits: 2, places: 9)
  check(finest.combined_with(nothing) == crowded, "it has all the other crowded edges")

  // Some predictions are exactly 1, which is always an edge, so the last group has two bins.
  sizes = finest.in_groups(10).calibration().map(row => Int(row.count))
  for size in sizes[..9] + [sizes[9] + sizes[10]] {
    check(39_900 <= size <= 40_100, "ten groups are about equal")
  }
}
