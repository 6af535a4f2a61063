// The edges that divide the probabilities into bins. They are also the thresholds that a scorecard
// can judge, so a bin is chosen by the same comparison that a user makes with a threshold.
//
// This file has the type, and finds an edge or a bin. The parts in edges/ are the ways to make one.

import json { Json }

part edges/chosen
part edges/crowded
part edges/even
part edges/subsets
part proofs/listing

pub type Probability = F64 where 0.0 <= it <= 1.0

// Bin i holds the probabilities from edge i up to, but not including, edge i + 1. The last edge is
// infinity, which isn't stored. So the last bin holds only 1.
pub type Edges { pub readonly starts: List<Probability> }
  claim @starts.size >= 2 and @starts[0] == 0.0 and @starts[@starts.size - 1] == 1.0,
    "the edges must run from 0 to 1"
  claim every i in 1..@starts.size { @starts[i - 1] < @starts[i] }, "the edges must increase"

pub Edges is Json

// Every edge, including the one that isn't stored.
pub spec fn Edges.thresholds(self) -> [F64] { @starts + [F64.infinity()] }

pub proof fn edges_increase(edges: Edges) {
  claim every j in 0..=edges.starts.size {
    every i in 0..j { edges.at(i) < edges.at(j) }
  }
}

pub fn Edges.bin_count(self) -> Size { @starts.size }

// Returns the edge that starts a bin, or infinity for the one that ends the last.
pub fn Edges.at(self, index: Int) -> F64 {
  require 0 <= index <= @starts.size
  claim identical(result, @thresholds()[index])

  if index < @starts.size { @starts[index] } else { F64.infinity() }
}

// Returns whether a number is one of the edges from 0 to 1.
pub fn Edges.has(self, number: F64) -> Bool {
  claim result == @includes(number)

  Probability.of(number) is some(probability) and @starts[@bin_of(probability)] == probability
}

// Whether a number is one of the edges from 0 to 1.
pub spec fn Edges.includes(self, number: F64) -> Bool {
  any edge in @starts { edge == number }
}

// Returns the position of an edge that comes after the one at `start`, by stepping up to it.
pub fn Edges.next_index_of(self, edge: F64, start: Int) -> Int {
  require 0 <= start < @starts.size
  proved require @at(start) < edge, edge == F64.infinity() or @includes(edge)
  claim start < result <= @starts.size and @at(result) == edge

  proof edges_increase(self)
  var index = start + 1
  while @at(index) < edge {
    decreases @starts.size - index

    index += 1
  }

  index
}

pub fn Edges.bin_of(self, probability: Probability) -> Int {
  claim 0 <= result < @starts.size
  claim every i in 0..=@starts.size { (probability >= @at(i)) == (result >= i) }

  proof edges_increase(self)

  // With even edges this guess is right, unless rounding has carried it across one.
  guess = (probability * F64(@starts.size - 1)).to_int_clamped(0, @starts.size - 1)
  if @at(guess) <= probability < @at(guess + 1) { return guess }
  @starts.partition_point(edge => edge <= probability) - 1
}

// Returns the highest probability in the bin that ends at this edge.
pub fn highest_below(edge: F64) -> Probability {
  require edge > 0.0
  claim every probability: Probability { (probability < edge) == (probability <= result) }
  claim result < edge

  if edge > 1.0 { 1.0 } else { edge.nextafter(0.0) }
}
