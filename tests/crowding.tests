import scorecard { Scorecard }
import ./cards { saved_and_read, thresholds }

fn typed(units: Int, places: Int) -> F64 {
  "0.{units.zero_pad(places)}".to_float() else panic("it's a number")
}

fn significant_digits(units: Int) -> Int { "{units}".trim_chars("0").size }

test "one digit and two places give hundredths near the ends, and tenths between" {
  low = [0.0, 0.01, 0.02, 0.03, 0.04, 0.05, 0.06, 0.07, 0.08, 0.09]
  middle = [0.1, 0.2, 0.3, 0.4, 0.5, 0.6, 0.7, 0.8, 0.9]
  high = [0.91, 0.92, 0.93, 0.94, 0.95, 0.96, 0.97, 0.98, 0.99, 1.0, F64.infinity()]
  edges = thresholds(Scorecard.with_crowded_edges(digits: 1, places: 2))
  expect edges.size == 30
  expect edges[..10] == low and edges[10..19] == middle and edges[19..] == high
}

test "with a digit for each place, crowded edges are even" {
  expect Scorecard.with_crowded_edges(digits: 2, places: 2) == Scorecard(100)
  expect Scorecard.with_crowded_edges(digits: each(1..=4), places: 1) == Scorecard(10)
}

test "two digits and nine places give 1,362 tables" {
  expect Scorecard.with_crowded_edges(digits: 2, places: 9).confusions().size == 1362
}

test "the finest edges reach the fifteenth place at both ends" {
  edges = thresholds(Scorecard.with_crowded_edges(digits: 4, places: 15))
  expect edges.size == 208_002
  expect edges[1] == 0.000000000000001 and edges[edges.size - 3] == 0.999999999999999
}

test "crowded edges are those that are found by counting the digits of every decimal" {
  digits = each(1..=4)
  places = each(1..=5)
  one = 10.pow(places)
  var expected = List<F64>()
  for units in 0..one {
    if significant_digits(min(units, one - units)) <= digits { expected.push(typed(units, places)) }
  }

  expect Scorecard.with_crowded_edges(digits, places) == Scorecard.with_edges(expected)
}

test "each crowded edge is the number that a user would type, however fine it is" {
  set_time_limit(120s)
  digits = each(1..=4)
  one = 10.pow(15)
  edges = thresholds(Scorecard.with_crowded_edges(digits, places: 15))
  for edge in edges[..edges.size - 2] {
    units = (edge * F64(one)).round().to_int() else panic("an edge is finite")
    expect edge == typed(units, 15) and significant_digits(min(units, one - units)) <= digits
  }
}

test "digits or places that are out of range are refused, and the error says which" {
  digits = each(0, 5, Int.min_value(), Int.max_value())
  places = each(0, 16, Int.min_value(), Int.max_value())
  expect Scorecard.with_crowded_edges(digits, 9) fails :digits_out_of_range
  expect Scorecard.with_crowded_edges(2, places) fails :places_out_of_range
  expect Scorecard.with_crowded_edges(digits, places) fails :digits_out_of_range
  expect scorecard.CrowdingError.all.map(error => "{error}") == [
    "the number of significant digits must be from 1 to 4",
    "the number of decimal places must be from 1 to 15",
  ]
}

test "a case on a crowded edge is flagged there, and the scorecard reads back" {
  var card = Scorecard.with_crowded_edges(digits: 1, places: 15)
  edge = each(0.000000000000001, 0.93, 0.9993, 0.999999999999999)
  card.add(edge, true)
  card.add(edge.nextafter(0.0), true)
  expect card.confusion_at(edge)?.true_positives == 1
  expect saved_and_read(card) == card
}
