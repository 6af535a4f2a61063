// Takes a scorecard with a million edges through saving, merging, coarsening, every report and
// taking out. Each bin has a case at both of its ends, where rounding matters most. A call that
// took quadratic time would never finish.
import scorecard { Prices, Scorecard }
import ./checks { check, saved_and_read }

const steps = 1_000_000

fn main() {
  var negatives = Scorecard(steps), positives = Scorecard(steps)
  for i in 0..steps {
    negatives.add(F64(i) / F64(steps), false)
    positives.add((F64(i + 1) / F64(steps)).nextafter(0.0), true)
  }

  var card = saved_and_read(negatives)
  card.merge(saved_and_read(positives))

  for row in negatives.calibration() + positives.calibration() + card.calibration() {
    if row.predicted is some(rate) { check(row.low <= rate < row.high, "each rate is in its bin") }
  }

  tables = card.confusions()
  check(tables.size == steps + 2, "there's a table for each edge")
  for i, row in tables[..steps + 1] {
    check(row.false_negatives == i and row.true_negatives == i, "each table is exact")
  }

  bounds = card.ranking_score() else panic("there are cases of both kinds")
  check(bounds.low == 0.499_999_5 and bounds.high == 0.500_000_5, "the bounds are one bin apart")

  best = card.cheapest(Prices { false_positive: 1, false_negative: 2 })
  check(best.threshold == 0.0, "it's cheapest to flag everything")

  floor = card.cost_floor(Prices { false_positive: 1, false_negative: 2 })
  check(floor.cost == steps - 1 and floor.bin?.low == 0.0, "the floor is in the lowest bin")

  every_edge = tables[..steps + 1].map(row => row.threshold)
  check(card.coarsened_to(every_edge) == card, "keeping every edge changes nothing")
  check(card.in_groups(Int.max_value()) == card, "the most groups keep every bin that has a case")
  check(negatives.combined_with(positives) == card, "combining equal edges is merging")
  check(card.in_groups(10) == card.combined_with(Scorecard(10)), "ten groups are the tenths")

  card.take_out(negatives)
  check(card == positives, "taking out the negatives leaves the positives")
  card.take_out(positives)
  check(card == Scorecard(steps), "taking out the rest leaves nothing")
}
