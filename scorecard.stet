// Judges a classifier over more cases than you can store, by counting them in fixed bins.
//
// A case is a predicted probability and a true outcome. It's flagged at a threshold if
// `probability >= threshold`.

pub module

must only panic explicitly

import json { Json }
import ./edges { Edges, highest_below }

part bin
part calibration
part coarsening
part confusion
part costs
part ranking
part taking_out
part proofs/counting
part proofs/fitting
part proofs/floor
part proofs/groups
part proofs/joining
part proofs/merging
part proofs/pairs
part proofs/signed_zero
part proofs/subtracting

pub type Probability = edges.Probability
pub type EdgeError = edges.EdgeError
pub type CrowdingError = edges.CrowdingError
pub type NotAnEdge = edges.NotAnEdge

// A scorecard is too full once its total would no longer fit in an Int.
pub type CountError = not_a_probability | different_edges | too_full

pub CountError is Shown {
  fn text(self) -> Text {
    match self {
      :not_a_probability => "a prediction must be between 0 and 1"
      :different_edges => "scorecards can only be merged if they have the same edges"
      :too_full => "a scorecard can't count more than {Int.max_value()} cases"
    }
  }
}

pub type Scorecard {
  edges: Edges,
  bins: List<Bin>,
  pub readonly positives: Count,
  pub readonly negatives: Count,
}
  claim @bins.size == @edges.starts.size, "there must be a bin for each edge"
  claim @positives == @bins.sum(bin => bin.positives)
      and @negatives == @bins.sum(bin => bin.negatives),
    "the totals must match the bins"
  claim @positives + @negatives <= Int.max_value(), "there are too many cases"
  claim every i, bin in @bins { bin.fits_between(@edges.at(i), @edges.at(i + 1)) },
    "each bin's predictions must be between its edges"

// Every field is part of its value, so users may compare two.
Scorecard is Equal

// A scorecard can be saved, or sent to be merged elsewhere. One that's read is tested against the
// claims above. Its field names are the format, so renaming one would orphan what users have saved.
pub Scorecard is Json

// Returns an empty scorecard with the edges 0, 1 / steps, 2 / steps and so on up to 1.
pub fn Scorecard.new(steps: Int) -> Scorecard {
  require steps >= 1
  claim result.summarizes([]) and result.total() == 0
  claim are_even_edges(result.thresholds(), steps)

  empty(Edges.evenly_spaced(steps))
}

// Returns an empty scorecard with these edges, which must increase. 0 and 1 are always edges too.
pub fn Scorecard.with_edges(chosen: [F64]) -> Scorecard fails EdgeError {
  claim succeeds == edges.are_valid(chosen)
  claim if fails error { error.is_first_fault_in(chosen) }
  claim if succeeds { result.summarizes([]) and result.total() == 0 }
  claim if succeeds { are_chosen_edges(result.thresholds(), chosen) }

  empty(Edges.of(chosen))
}

// Returns an empty scorecard whose edges crowd near 0 and 1, as real predictions do. They're every
// decimal from 0 to 0.5 with at most these significant digits (1 to 4) and decimal places (1 to
// 15), and 1 minus each of them.
pub fn Scorecard.with_crowded_edges(digits: Int, places: Int) -> Scorecard fails CrowdingError {
  claim succeeds == edges.can_crowd(digits, places)
  claim if fails {
    if edges.digits_are_in_range(digits) {
      fails :places_out_of_range
    } else {
      fails :digits_out_of_range
    }
  }

  claim if succeeds { result.summarizes([]) and result.total() == 0 }
  claim if succeeds {
    every number: F64 {
      result.thresholds().has(number)
        == (number == F64.infinity() or edges.is_crowded(number, digits, places))
    }
  }

  crowded = Edges.crowded(digits, places)
  prove every number: F64 {
    crowded.includes(number) == edges.is_crowded(number, digits, places)
  } by {
    edges.just_crowded_are_included(crowded, digits, places, number)
  }

  empty(crowded)
}

fn empty(take edges: Edges) -> Scorecard {
  bins = List.filled(edges.bin_count(), Bin { positives: 0, negatives: 0, predicted_ticks: 0 })
  Scorecard { edges, bins, positives: 0, negatives: 0 }
}

pub fn Scorecard.total(self) -> Count {
  claim every cases: List<Case> {
    if @summarizes(cases) { result == cases.size }
  } by {
    if @summarizes(cases) { totals_are_exact(self, cases) }
  }

  @positives + @negatives
}

// Counts one case. A call that fails changes nothing.
pub fn Scorecard.add(edit self, probability: F64, is_positive: Bool) fails CountError {
  claim never panics
  claim succeeds == (0.0 <= probability <= 1.0 and (old self).total() < Int.max_value())
  claim if fails {
    if 0.0 <= probability <= 1.0 { fails :too_full } else { fails :not_a_probability }
  }

  claim if fails { identical(self, old self) }
  claim identical(@edges, old @edges)
  claim if succeeds {
    every cases: List<Case> {
      if (old self).summarizes(cases) { @summarizes(cases + [Case { probability, is_positive }]) }
    }
  }

  prediction = Probability.of(probability) else fail :not_a_probability
  if @total() == Int.max_value() { fail :too_full }

  // Outcomes are hard for a processor to predict, so this doesn't branch on them.
  index = @edges.bin_of(prediction)
  edit bin = @bins[index]
  @positives += Int(is_positive)
  @negatives += Int(not is_positive)
  bin.positives += Int(is_positive)
  bin.negatives += Int(not is_positive)
  bin.predicted_ticks += ticks(prediction)
  proof one_more_fits(old @bins[index], bin, prediction, @edges.at(index), @edges.at(index + 1))
}

// Adds all of another scorecard's cases to this one. A call that fails changes nothing.
pub fn Scorecard.merge(edit self, other: Scorecard) fails CountError {
  claim succeeds
    == (old @edges == other.edges and (old self).total() + other.total() <= Int.max_value())
  claim if fails {
    if old @edges == other.edges { fails :too_full } else { fails :different_edges }
  }

  claim if fails { identical(self, old self) }
  claim identical(@edges, old @edges)
  claim if succeeds { @is_sum_of(old self, other) }
  claim if succeeds {
    every ours: List<Case>, theirs: List<Case> {
      if (old self).summarizes(ours) and other.summarizes(theirs) { @summarizes(ours + theirs) }
    }
  }

  if @edges != other.edges { fail :different_edges }
  if @total() > Int.max_value() - other.total() { fail :too_full }

  @bins = List.filled_by(@bins.size, i => @bins[i].plus(other.bins[i]))
  @positives += other.positives
  @negatives += other.negatives
  proof sums_fit(old self, other, @bins)
  prove every ours: List<Case>, theirs: List<Case> {
    if (old self).summarizes(ours) and other.summarizes(theirs) { @summarizes(ours + theirs) }
  } by {
    if (old self).summarizes(ours) and other.summarizes(theirs) {
      summaries_add(old self, other, self, ours, theirs)
    }
  }
}

// Whether all three have the same edges, and each bin holds just what the other two do together.
pub spec fn Scorecard.is_sum_of(self, a: Scorecard, b: Scorecard) -> Bool {
  @edges == a.edges
    and @edges == b.edges
    and every i, bin in @bins { bin.is_sum_of(a.bins[i], b.bins[i]) }
}

// A scorecard that's saved reads back exactly as it was.
pub proof fn reads_back(card: Scorecard) {
  claim identical(json.try_decode<Scorecard>(json.encode(card)), some(card))
}

// The claims compare a scorecard with the list of cases that it would be too costly to keep. These
// definitions are never compiled.

pub data Case { probability: Probability, is_positive: Bool }

// The edges that a scorecard reports on, from 0 up to infinity.
pub spec fn Scorecard.thresholds(self) -> [F64] { @edges.thresholds() }

// Whether these are just 0, 1 / steps, 2 / steps and so on up to 1, and then infinity.
pub spec fn are_even_edges(thresholds: [F64], steps: Int) -> Bool {
  thresholds.size == steps + 2
    and (every i in 0..=steps { thresholds[i] == F64(i) / F64(steps) })
    and thresholds[steps + 1] == F64.infinity()
}

// Whether these are just the chosen edges along with 0, 1 and infinity, in order and once each.
pub spec fn are_chosen_edges(thresholds: [F64], chosen: [F64]) -> Bool {
  (every edge in chosen { thresholds.has(edge) })
    and thresholds.has(0.0)
    and thresholds.has(1.0)
    and thresholds.has(F64.infinity())
    and (every edge in thresholds {
      chosen.has(edge) or edge == 0.0 or edge == 1.0 or edge == F64.infinity()
    })
    and every i in 1..thresholds.size { thresholds[i - 1] < thresholds[i] }
}

// Whether each bin holds just what these cases would put in it.
pub spec fn Scorecard.summarizes(self, cases: [Case]) -> Bool {
  every i, bin in @bins { bin.holds(cases, @edges.at(i), @edges.at(i + 1)) }
}

spec fn count_below(cases: [Case], is_positive: Bool, threshold: F64) -> Int {
  cases.count(case => case.is_positive == is_positive and case.probability < threshold)
}

spec fn count_from(cases: [Case], is_positive: Bool, threshold: F64) -> Int {
  cases.count(case => case.is_positive == is_positive and case.probability >= threshold)
}

spec fn count_all(cases: [Case], is_positive: Bool) -> Int {
  cases.count(case => case.is_positive == is_positive)
}
