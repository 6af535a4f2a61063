import json
import scorecard { Calibration, Case, Confusion, Prices, Scorecard, TakeOutError }
import ./cards {
  add_many, card_with, cases_with, example_card, filled, saved_and_read, started_with, thresholds,
  with_negative_zero,
}
import ./samples { Prediction, Sample }

fn monday() -> Scorecard {
  card_with(10, positives: [0.95, 0.35], negatives: [0.05, 0.64])
}

fn tuesday() -> Scorecard { card_with(10, positives: [0.92, 0.72], negatives: [0.31]) }

fn wednesday() -> Scorecard { card_with(10, positives: [1.0], negatives: [0.0]) }

fn merged(days: [Scorecard]) -> Scorecard {
  var card = Scorecard(10)
  for day in days { card.merge(day) }
  card
}

test "the reports are about the cases that are left" {
  var card = merged([monday(), tuesday()])
  oldest = monday()
  card.take_out(oldest)
  expect card == tuesday() and oldest == monday()
  expect card.confusion_at(0.5) == Confusion {
    threshold: 0.5,
    true_positives: 2,
    false_positives: 0,
    false_negatives: 0,
    true_negatives: 1,
  }

  prices = Prices { false_positive: 1, false_negative: 1 }
  best = card.cheapest(prices)
  expect (best.threshold, best.cost(prices)) == (0.7, 0)

  rows = card.calibration()
  expect rows[9] == Calibration { low: 0.9, high: 1.0, count: 1, predicted: 0.92, observed: 1.0 }
  expect rows[6] == Calibration { low: 0.6, high: 0.7, count: 0, predicted: none, observed: none }
}

test "days can be taken out in either order, until none is left" {
  var card = merged([monday(), tuesday(), wednesday()])
  (first, second) = each((monday(), tuesday()), (tuesday(), monday()))
  card.take_out(first)
  card.take_out(second)
  expect card == wednesday()

  card.take_out(Scorecard(10))
  expect card == wednesday()

  card.take_out(wednesday())
  expect card == Scorecard(10) and card.ranking_score() is none
}

test "a day that's already been taken out is refused" {
  var card = merged([monday(), tuesday()])
  card.take_out(monday())
  expect card.take_out(monday()) fails :too_few_cases
  expect card == tuesday()
}

test "a bin's positives and negatives can't stand in for each other" {
  var card = merged([monday(), tuesday()])
  other = each(card_with(10, [], [0.05, 0.92]), card_with(10, [0.35, 0.64], []))
  expect card.take_out(other) fails :too_few_cases
  expect (card.positives, card.negatives) == (4, 3)
  expect card.confusion_at(0.1)?.true_negatives == 1
  expect card == merged([monday(), tuesday()])
}

test "other edges are refused, whether or not there are enough cases" {
  var card = monday()
  other = each(
    Scorecard(4),
    card_with(4, [0.95, 0.95, 0.95, 0.95, 0.95], []),
    Scorecard.with_edges([0.1, 0.2, 0.3, 0.4, 0.55, 0.6, 0.7, 0.8, 0.9]),
  )

  expect card.take_out(other) fails :different_edges
  expect card == monday()
}

test "cases can be taken out of a grouped scorecard once they're coarsened to its edges" {
  var grouped = example_card().in_groups(2)
  expect grouped.take_out(example_card()) fails :different_edges
  expect grouped == example_card().in_groups(2)

  grouped.take_out(example_card().coarsened_to([0.36]))
  expect grouped.total() == 0
  expect thresholds(grouped) == [0.0, 0.36, 1.0, F64.infinity()]
}

test "equal edges are enough, however they were made" {
  cases = cases_with(positives: [0.95, 0.35, 0.92, 0.72], negatives: [0.05, 0.64, 0.31])
  var card = filled(Scorecard.with_crowded_edges(digits: 2, places: 2), cases)
  card.take_out(card_with(100, positives: [0.95, 0.35], negatives: [0.05, 0.64]))
  expect card.total() == 3
  expect card == card_with(100, positives: [0.92, 0.72], negatives: [0.31])
}

test "an edge that was read as -0.0 is the same as 0" {
  signed = with_negative_zero(monday())
  var card = merged([monday(), tuesday()])
  card.take_out(signed)
  expect json.encode(card) == json.encode(tuesday())
}

test "two saved totals give what happened between them" {
  var server = monday()
  earlier = saved_and_read(server)
  for probability in [0.92, 0.72, 1.0] { server.add(probability, true) }
  for probability in [0.31, 0.0] { server.add(probability, false) }

  var between = saved_and_read(server)
  between.take_out(earlier)
  expect between == merged([tuesday(), wednesday()])
}

test "a restart from zero may not show in two totals, so a server has to go on from its last" {
  earlier = saved_and_read(card_with(10, [0.95], []))
  var from_zero = Scorecard(10), resumed = copy earlier
  for probability in [0.94, 0.96] {
    from_zero.add(probability, true)
    resumed.add(probability, true)
  }

  from_zero.take_out(earlier)
  expect from_zero.positives == 1

  resumed.take_out(earlier)
  expect resumed == card_with(10, [0.94, 0.96], [])
}

fn day_number(day: Int) -> Scorecard {
  var card = Scorecard.with_crowded_edges(digits: 2, places: 9)
  card.add(F64(day) / 1001.0, true)
  card.add(1.0 / F64(day * day * day * day), false)
  card
}

test "a 30-day window is still exact after 1,000 nights" {
  var running = Scorecard.with_crowded_edges(digits: 2, places: 9), rebuilt = copy running
  for day in 1..=1000 {
    running.merge(day_number(day))
    if day > 30 { running.take_out(day_number(day - 30)) }
  }

  for day in 971..=1000 { rebuilt.merge(day_number(day)) }
  expect (running.positives, running.negatives) == (30, 30)
  expect running == rebuilt
}

test "taking a case out of a full scorecard makes room for just one" {
  var card = Scorecard(10)
  add_many(edit card, Case { probability: 0.5, is_positive: true }, Int.max_value())
  expect card.total() == 9_223_372_036_854_775_807
  card.take_out(card_with(10, [0.5], []))
  expect card.total() == 9_223_372_036_854_775_806
  card.add(0.5, true)
  expect card.add(0.5, true) fails :too_full

  card.take_out(card)
  expect card == Scorecard(10)
}

test "predictions that the bin can't have held are refused" {
  (ours, theirs): (List<F64>, List<F64>) = each(
    ([0.95], [0.91]),        // The bin would have no cases, and 0.04 of predictions.
    ([0.91], [0.95]),        // It would have less than none.
    ([0.91, 0.91], [0.99]),  // Its last case would be at 0.83.
    ([0.99, 0.99], [0.91]),  // It would be at 1.07.
    ([0.39, 0.39], [0.31]),  // It would be at 0.47, which is a probability but in another bin.
  )

  var card = card_with(10, ours, [0.05])
  expect card.take_out(card_with(10, theirs, [0.05])) fails :different_predictions
  expect card == card_with(10, ours, [0.05])
}

test "a bin may be left with its lowest or its highest prediction, and no further" {
  (end, middle, beyond) =
    each((0.5, 0.75, 0.7500000000000001), (0.9999999999999999, 0.75, 0.7499999999999999))

  var card = card_with(2, [end, middle], [])
  expect card.take_out(card_with(2, [beyond], [])) fails :different_predictions
  card.take_out(card_with(2, [middle], []))
  expect card == card_with(2, [end], [])
}

test "one tick past either end of a bin is refused, however close the floats are there" {
  (end, outward) = each(
    (0.00009999999999999999, 1),
    (0.0001, -1),
    (0.49999999999999994, 1),
    (0.5, -1),
    (0.9999999999999999, 1),
  )

  // These are exact in ticks, of which 1 has 2^62.
  (middle, ticks) = if end < 0.0001 {
    (0.00006103515625, 1 << 48)
  } else if end < 0.5 {
    (0.25, 1 << 60)
  } else {
    (0.75, 3 << 60)
  }

  edges = [0.0001, 0.5]
  ends = List.filled(each(1, 3), Case { probability: end, is_positive: true })
  extra = started_with(edges, [Case { probability: middle, is_positive: true }])
  nudged = json.encode(extra).replace("\"{ticks}\"", "\"{ticks - outward}\"")

  var card = started_with(edges, ends)
  card.merge(extra)
  expect card.take_out(json.decode<Scorecard>(nudged)) fails :different_predictions
  card.take_out(extra)
  expect card == started_with(edges, ends)
}

test "too few cases in any bin are reported before different predictions" {
  var card = card_with(10, [0.55], [])
  other = card_with(10, [0.51], [each(0.05, 0.55, 0.95)])
  expect card.take_out(other) fails :too_few_cases
}

test "cases that were never there are taken out if what's left is plausible" {
  var card = card_with(2, [0.625, 0.875], [])
  card.take_out(card_with(2, [0.75], []))
  expect card == card_with(2, [0.75], [])
}

fn count_in(cases: [Case], bin: Calibration, is_positive: Bool) -> Int {
  cases.count(case => case.is_positive == is_positive and bin.low <= case.probability < bin.high)
}

// Unrelated cases would seldom be few enough, so these are the sample's own with some moved.
test "taking out other cases changes nothing, or leaves a scorecard that reads back" (
  sample: Sample,
  moves: List<Prediction?>,
) {
  ours = sample.cases()
  theirs = List.filled_by(min(ours.size, moves.size), i => Case {
    ..ours[i],
    probability: moves[i].map(move => move.value()) else ours[i].probability,
  })

  var card = sample.card()
  has_enough = card.calibration().all(
    bin => [true, false].all(
      is_positive => count_in(theirs, bin, is_positive) <= count_in(ours, bin, is_positive)
    )
  )

  other = filled(sample.empty_card(), theirs)
  card.take_out(other) catch error {
    expect error == if has_enough { :different_predictions } else { :too_few_cases }
    expect card == sample.card()
    return
  }

  expect has_enough
  expect saved_and_read(card) == card
  card.merge(other)
  expect card == sample.card()
}

test "each refusal is about taking out" {
  expect TakeOutError.all.map(error => "{error}") == [
    "a scorecard can only be taken out of one that has the same edges",
    "a bin has fewer positives or negatives than would be taken out of it",
    "a bin doesn't hold the predictions that would be taken out of it",
  ]
}
