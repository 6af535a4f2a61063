// Edges that get closer toward 0 and 1, as real predictions do.
part of edges

const most_digits = 4

// With more, an F64 couldn't tell all the edges near 1 apart.
const most_places = 15
const most_units = 10.pow(most_places)

// The claims take their limits from these functions. They repeat the 4 and the 15 on purpose, so
// that a slip in the code's limits can't change the claims too.
pub spec fn digits_are_in_range(digits: Int) -> Bool { 1 <= digits <= 4 }
spec fn places_are_in_range(places: Int) -> Bool { 1 <= places <= 15 }

pub spec fn can_crowd(digits: Int, places: Int) -> Bool {
  digits_are_in_range(digits) and places_are_in_range(places)
}

pub type CrowdingError = digits_out_of_range | places_out_of_range

pub CrowdingError is Shown {
  fn text(self) -> Text {
    match self {
      :digits_out_of_range => "the number of significant digits must be from 1 to {most_digits}"
      :places_out_of_range => "the number of decimal places must be from 1 to {most_places}"
    }
  }
}

// Returns every decimal from 0 to 0.5 with at most these significant digits and decimal places, and
// 1 minus each of them.
pub fn Edges.crowded(digits: Int, places: Int) -> Edges fails CrowdingError {
  claim succeeds == can_crowd(digits, places)
  claim if fails {
    if digits_are_in_range(digits) {
      fails :places_out_of_range
    } else {
      fails :digits_out_of_range
    }
  }

  claim if succeeds { are_crowded(result.starts, digits, places) }

  if not 1 <= digits <= most_digits { fail :digits_out_of_range }
  if not 1 <= places <= most_places { fail :places_out_of_range }

  var starts = List<Probability>()
  for place in 1..places + 1 {
    one = 10.pow(place)
    for units in 0..min(10.pow(digits), one / 2 + 1) {
      invariant every edge in starts { is_crowded(edge, digits, places) }
      invariant every earlier in 1..place { has_decimals(starts, earlier, 10.power(digits)) }
      invariant has_decimals(starts, place, units)

      starts.push(fraction(units, one))
      starts.push(fraction(one - units, one))
    }
  }

  // The tenths include 0 and 1.
  prove has_decimals(starts, 1, 10.power(digits)) and decimal(0, 1) == 0.0 and decimal(10, 1) == 1.0

  spec found = starts

  // Some were found more than once, such as 0.1 and 0.10.
  edges = Edges.sorted(starts)
  prove every place in 1..=places { has_decimals(edges.starts, place, 10.power(digits)) } by {
    decimals_remain(found, edges.starts, place, 10.power(digits))
  }

  edges
}

// Dividing whole numbers gives the float that a user would type, where 1.0 - 0.07 wouldn't.
fn fraction(units: Int, one: Int) -> Probability {
  require 0 <= units <= one, 1 <= one <= most_units
  claim identical(result, F64(units) / F64(one))

  F64(units) / F64(one)
}

fn Edges.sorted(take starts: List<Probability>) -> Edges {
  proved require starts.has(0.0), starts.has(1.0)
  claim every edge in old starts { result.starts.has(edge) }
  claim every edge in result.starts { (old starts).has(edge) }

  starts.sort()
  starts.dedup()
  Edges { starts }
}

// Whether these are just the decimals from 0 to 0.5 with at most these significant digits and
// places, and 1 minus each of them.
pub spec fn are_crowded(starts: [Probability], digits: Int, places: Int) -> Bool {
  require can_crowd(digits, places)

  (every edge in starts { is_crowded(edge, digits, places) })
    and every place in 1..=places { has_decimals(starts, place, 10.power(digits)) }
}

pub spec fn is_crowded(edge: F64, digits: Int, places: Int) -> Bool {
  require can_crowd(digits, places)

  any place in 1..=places {
    any units in 0..10.power(digits) {
      2 * units <= 10.power(place)
        and (edge == decimal(units, place) or edge == decimal(10.power(place) - units, place))
    }
  }
}

// Whether they include each decimal up to 0.5 that has fewer than `limit` units of this place, and
// 1 minus it.
spec fn has_decimals(starts: [Probability], place: Int, limit: Int) -> Bool {
  require places_are_in_range(place)

  every units in 0..limit {
    if 2 * units <= 10.power(place) {
      starts.any(edge => edge == decimal(units, place))
        and starts.any(edge => edge == decimal(10.power(place) - units, place))
    }
  }
}

spec fn decimal(units: Int, place: Int) -> F64 {
  require places_are_in_range(place), 0 <= units <= 10.power(place)

  F64(units) / F64(10.power(place))
}
