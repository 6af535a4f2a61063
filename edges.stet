// The edges that divide the probabilities into bins. They are also the thresholds that a scorecard
// can judge, so a bin is chosen by the same comparison that a user makes with a threshold.

import json { Json }

part proofs/listing

pub type Probability = F64 where 0.0 <= it <= 1.0

// Each case holds the position of the edge that's wrong, counting from 0.
pub type EdgeError = not_a_probability(Int) | out_of_order(Int)

pub EdgeError is Shown {
  fn text(self) -> Text {
    match self {
      :not_a_probability(index) => "the edge at index {index} isn't between 0 and 1"
      :out_of_order(index) => "the edge at index {index} isn't greater than the one before it"
    }
  }
}

// A number that isn't one of a scorecard's edges, by its position in a list, counting from 0.
pub data NotAnEdge { index: Int }

pub NotAnEdge is Shown {
  fn text(self) -> Text {
    "the edge at index {@index} isn't one of this scorecard's edges"
  }
}

const most_digits = 4

// With more, an F64 couldn't tell all the edges near 1 apart.
const most_places = 15

pub type CrowdingError = digits_out_of_range | places_out_of_range

pub CrowdingError is Shown {
  fn text(self) -> Text {
    match self {
      :digits_out_of_range => "the number of significant digits must be from 1 to {most_digits}"
      :places_out_of_range => "the number of decimal places must be from 1 to {most_places}"
    }
  }
}

// Bin i holds the probabilities from edge i up to, but not including, edge i + 1. The last edge is
// infinity, which isn't stored. So the last bin holds only 1.
pub type Edges { pub readonly starts: List<Probability> }
  claim @starts.size >= 2 and @starts[0] == 0.0 and @starts[@starts.size - 1] == 1.0,
    "the edges must run from 0 to 1"
  claim every i in 1..@starts.size { @starts[i - 1] < @starts[i] }, "the edges must increase"

pub Edges is Json

// Returns the given edges, along with 0 and 1 if they were left out.
pub fn Edges.of(chosen: [F64]) -> Edges fails EdgeError {
  claim succeeds == are_valid(chosen)
  claim if fails error { error.is_first_fault_in(chosen) }
  claim if succeeds {
    every edge in chosen { result.starts.has(edge) }
  }

  claim if succeeds {
    every edge in result.starts { edge == 0.0 or edge == 1.0 or chosen.has(edge) }
  }

  var starts: List<Probability> = [0.0]
  for i, number in chosen {
    // The edges so far increase, and end at the last one that was chosen.
    invariant starts.size > 0 and every j in 1..starts.size { starts[j - 1] < starts[j] }
    invariant starts[starts.size - 1] == if i == 0 { 0.0 } else { chosen[i - 1] }

    edge = Probability.of(number) else fail :not_a_probability(i)
    if i > 0 and edge <= chosen[i - 1] { fail :out_of_order(i) }
    if edge > 0.0 { starts.push(edge) }
  }

  if starts[starts.size - 1] < 1.0 { starts.push(1.0) }
  Edges { starts }
}

// Returns the edges 0, 1 / steps, 2 / steps and so on up to 1.
pub fn Edges.evenly_spaced(steps: Int) -> Edges {
  require steps >= 1
  claim result.starts.size == steps + 1
  claim every i, edge in result.starts { edge == F64(i) / F64(steps) }

  // A division gives the same float as the literal 0.3, where 3 * 0.1 wouldn't.
  var starts: List<Probability> = List.filled_by(steps, i => F64(i) / F64(steps))
  starts.push(1.0)
  Edges { starts }
}

// Returns every decimal from 0 to 0.5 with at most these significant digits and decimal places, and
// 1 minus each of them.
pub fn Edges.crowded(digits: Int, places: Int) -> Edges fails CrowdingError {
  claim succeeds == (1 <= digits <= 4 and 1 <= places <= 15)
  claim if fails {
    if 1 <= digits <= 4 { fails :places_out_of_range } else { fails :digits_out_of_range }
  }

  claim if succeeds { are_crowded(result.starts, digits, places) }

  if not 1 <= digits <= most_digits { fail :digits_out_of_range }
  if not 1 <= places <= most_places { fail :places_out_of_range }

  var starts = List<Probability>()
  for place in 1..places + 1 {
    one = 10.pow(place)
    for units in 0..min(10.pow(digits), one / 2 + 1) {
      invariant every edge in starts { is_crowded(edge, digits, places) }
      invariant every earlier in 1..place { has_decimals(starts, earlier, 10.power(digits)) }
      invariant has_decimals(starts, place, units)

      starts.push(fraction(units, one))
      starts.push(fraction(one - units, one))
    }
  }

  // The tenths include 0 and 1.
  prove has_decimals(starts, 1, 10.power(digits)) and decimal(0, 1) == 0.0 and decimal(10, 1) == 1.0

  spec found = starts

  // Some were found more than once, such as 0.1 and 0.10.
  edges = Edges.sorted(starts)
  prove every place in 1..=places { has_decimals(edges.starts, place, 10.power(digits)) } by {
    decimals_remain(found, edges.starts, place, 10.power(digits))
  }

  edges
}

// Dividing whole numbers gives the float that a user would type, where 1.0 - 0.07 wouldn't.
fn fraction(units: Int, one: Int) -> Probability {
  require 0 <= units <= one, 1 <= one <= 1_000_000_000_000_000
  claim identical(result, F64(units) / F64(one))

  F64(units) / F64(one)
}

fn Edges.sorted(take starts: List<Probability>) -> Edges {
  proved require starts.has(0.0), starts.has(1.0)
  claim every edge in old starts { result.starts.has(edge) }
  claim every edge in result.starts { (old starts).has(edge) }

  starts.sort()
  starts.dedup()
  Edges { starts }
}

// Returns what `Edges.of` would, so long as each of the chosen edges is one of these.
pub fn Edges.only(self, chosen: [F64]) -> Edges fails EdgeError | NotAnEdge {
  claim succeeds == @can_keep(chosen)
  claim if fails EdgeError(error) {
    error.is_first_fault_in(chosen) and @includes_all(chosen[..error.index()])
  }

  claim if fails NotAnEdge(error) { error.is_first_fault_in(chosen, self) }
  claim if succeeds { result.is_part_of(self) }
  claim if succeeds {
    every edge in chosen { result.starts.has(edge) }
  }

  claim if succeeds {
    every edge in result.starts { edge == 0.0 or edge == 1.0 or chosen.has(edge) }
  }

  index = chosen.find_where(number => not @has(number)) else return Edges.of(chosen)

  // A fault of another kind is reported instead, unless it comes later.
  _ = Edges.of(chosen[..index + 1])
  fail NotAnEdge { index }
}

// Returns the edges that are marked, by position, along with 0 and 1.
pub fn Edges.keeping(self, is_marked: [Bool]) -> Edges {
  require is_marked.size == @starts.size
  claim result.is_part_of(self)
  claim every i, edge in @starts {
    result.includes(edge) == (edge == 0.0 or edge == 1.0 or is_marked[i])
  }

  proof edges_increase(self)
  var starts: List<Probability> = [0.0]
  for i in 1..@starts.size - 1 {
    invariant starts.size > 0 and starts[0] == 0.0 and starts[starts.size - 1] < @starts[i]
    invariant every j in 1..starts.size { starts[j - 1] < starts[j] }
    invariant every edge in starts {
      any j in 0..i { @starts[j] == edge and (j == 0 or is_marked[j]) }
    }

    invariant every j in 1..i {
      if is_marked[j] { starts.has(@starts[j]) }
    }

    if is_marked[i] { starts.push(@starts[i]) }
  }

  starts.push(1.0)
  Edges { starts }
}

pub fn Edges.shared_with(self, other: Edges) -> Edges {
  claim result.is_part_of(self) and result.is_part_of(other)
  claim every edge in @starts {
    if other.includes(edge) { result.includes(edge) }
  }

  @keeping(@starts.map(edge => other.has(edge)))
}

// Returns whether a number is one of the edges from 0 to 1.
pub fn Edges.has(self, number: F64) -> Bool {
  claim result == @includes(number)

  Probability.of(number) is some(probability) and @starts[@bin_of(probability)] == probability
}

pub fn Edges.bin_count(self) -> Size { @starts.size }

// Returns the edge that starts a bin, or infinity for the one that ends the last.
pub fn Edges.at(self, index: Int) -> F64 {
  require 0 <= index <= @starts.size
  claim identical(result, @thresholds()[index])

  if index < @starts.size { @starts[index] } else { F64.infinity() }
}

// Returns the position of an edge that comes after the one at `start`, by stepping up to it.
pub fn Edges.next_index_of(self, edge: F64, start: Int) -> Int {
  require 0 <= start < @starts.size
  proved require @at(start) < edge, edge == F64.infinity() or @includes(edge)
  claim start < result <= @starts.size and @at(result) == edge

  proof edges_increase(self)
  var index = start + 1
  while @at(index) < edge {
    decreases @starts.size - index

    index += 1
  }

  index
}

pub fn Edges.bin_of(self, probability: Probability) -> Int {
  claim 0 <= result < @starts.size
  claim every i in 0..=@starts.size { (probability >= @at(i)) == (result >= i) }

  proof edges_increase(self)

  // With even edges this guess is right, unless rounding has carried it across one.
  guess = (probability * F64(@starts.size - 1)).to_int_clamped(0, @starts.size - 1)
  if @at(guess) <= probability < @at(guess + 1) { return guess }
  @starts.partition_point(edge => edge <= probability) - 1
}

// Returns the highest probability in the bin that ends at this edge.
pub fn highest_below(edge: F64) -> Probability {
  require edge > 0.0
  claim every probability: Probability { (probability < edge) == (probability <= result) }
  claim result < edge

  if edge > 1.0 { 1.0 } else { edge.nextafter(0.0) }
}

// Every edge, including the one that isn't stored.
pub spec fn Edges.thresholds(self) -> [F64] { @starts + [F64.infinity()] }

pub spec fn are_valid(chosen: [F64]) -> Bool {
  (every edge in chosen { 0.0 <= edge <= 1.0 })
    and every i in 1..chosen.size { chosen[i - 1] < chosen[i] }
}

// Whether an error names the first edge that's wrong, and what's wrong with it.
pub spec fn EdgeError.is_first_fault_in(self, chosen: [F64]) -> Bool {
  match self {
    :not_a_probability(i) =>
      0 <= i < chosen.size and are_valid(chosen[..i]) and not 0.0 <= chosen[i] <= 1.0
    :out_of_order(i) =>
      0 < i < chosen.size and are_valid(chosen[..i]) and 0.0 <= chosen[i] <= chosen[i - 1]
  }
}

// Whether a number is one of the edges from 0 to 1.
pub spec fn Edges.includes(self, number: F64) -> Bool {
  any edge in @starts { edge == number }
}

pub spec fn Edges.includes_all(self, numbers: [F64]) -> Bool {
  every number in numbers { @includes(number) }
}

pub spec fn Edges.is_part_of(self, finer: Edges) -> Bool {
  every edge in @starts { finer.includes(edge) }
}

pub spec fn Edges.can_keep(self, chosen: [F64]) -> Bool {
  are_valid(chosen) and @includes_all(chosen)
}

pub spec fn EdgeError.index(self) -> Int {
  match self {
    :not_a_probability(i) | :out_of_order(i) => i
  }
}

// Whether it names the first number that's wrong, and the only thing that's wrong with that number.
pub spec fn NotAnEdge.is_first_fault_in(self, chosen: [F64], edges: Edges) -> Bool {
  0 <= @index < chosen.size
    and are_valid(chosen[..@index + 1])
    and edges.includes_all(chosen[..@index])
    and not edges.includes(chosen[@index])
}

// Whether these are just the decimals from 0 to 0.5 with at most these significant digits and
// places, and 1 minus each of them.
pub spec fn are_crowded(starts: [Probability], digits: Int, places: Int) -> Bool {
  require 1 <= digits <= 4, 1 <= places <= 15

  (every edge in starts { is_crowded(edge, digits, places) })
    and every place in 1..=places { has_decimals(starts, place, 10.power(digits)) }
}

pub spec fn is_crowded(edge: F64, digits: Int, places: Int) -> Bool {
  require 1 <= digits <= 4, 1 <= places <= 15

  any place in 1..=places {
    any units in 0..10.power(digits) {
      2 * units <= 10.power(place)
        and (edge == decimal(units, place) or edge == decimal(10.power(place) - units, place))
    }
  }
}

// Whether they include each decimal up to 0.5 that has fewer than `limit` units of this place, and
// 1 minus it.
spec fn has_decimals(starts: [Probability], place: Int, limit: Int) -> Bool {
  require 1 <= place <= 15

  every units in 0..limit {
    if 2 * units <= 10.power(place) {
      starts.any(edge => edge == decimal(units, place))
        and starts.any(edge => edge == decimal(10.power(place) - units, place))
    }
  }
}

spec fn decimal(units: Int, place: Int) -> F64 {
  require 1 <= place <= 15, 0 <= units <= 10.power(place)

  F64(units) / F64(10.power(place))
}

pub proof fn edges_increase(edges: Edges) {
  claim every j in 0..=edges.starts.size {
    every i in 0..j { edges.at(i) < edges.at(j) }
  }
}
