// Even and chosen edges. crowding.tests has the crowded ones.
import scorecard { Scorecard }
import sim
import tasks
import ./cards { thresholds, with_negative_zero }

test "even edges are the decimals that a user would type, however fine they are" {
  places = each(1..=4)
  steps = 10.pow(places)
  typed =
    List.filled_by(steps, i => "0.{i.zero_pad(places)}".to_float() else panic("it's a number"))
  expect thresholds(Scorecard(steps)) == typed + [1.0, F64.infinity()]
}

test "scorecards with equal edges merge, however each was made" {
  var card = Scorecard(2)
  var other = each(
    Scorecard.with_edges([0.5]),
    Scorecard.with_edges([-0.0, 0.5, 1.0]),
    with_negative_zero(Scorecard(2)),
  )
  other.add(-0.0, true)
  card.merge(other)
  expect card.calibration().map(row => row.count) == [1, 0, 0]
}

test "a chosen edge of -0.0 is reported as 0" {
  // Neither comparing the floats nor printing them would tell them apart.
  expect thresholds(Scorecard.with_edges([-0.0]))[0].bits() == 0
}

test "a refusal names the first edge that's wrong" {
  (chosen, message): (List<F64>, Text) = each(
    ([0.1, 0.2, 0.2, 7.0], "the edge at index 2 isn't greater than the one before it"),
    ([0.1, F64.nan(), 0.0], "the edge at index 1 isn't between 0 and 1"),
    ([0.5, -1.0], "the edge at index 1 isn't between 0 and 1"),
  )

  expect Scorecard.with_edges(chosen) fails error and "{error}" == message
}

test "fewer than 1 step panics" {
  sim.allow_panics(1)
  steps = each(0, -1)
  expect tasks.isolated(() => Scorecard(steps).total()) fails tasks.StopReport(_)
}

test "an F32 prediction meets an F32 edge, though it can be just under the F64 one" {
  probability: F32 = 0.7
  var even = Scorecard(10), chosen = Scorecard.with_edges([F64(probability)])
  even.add(probability, true)
  chosen.add(probability, true)
  expect even.confusion_at(0.7)?.true_positives == 0
  expect chosen.confusion_at(probability)?.true_positives == 1
}
