// How often a random positive case outscores a random negative one, which is also the area under
// the ROC curve.
part of scorecard

// What the bins say about the pairs of one positive and one negative case.
pub data Pairs {
  all: i128,
  // The positive case is in a higher bin, so it surely outscores the negative one.
  won: i128,
  // Both are in one bin, so either may have scored higher.
  undecided: i128,
}

pub fn Scorecard.pairs(self) -> Pairs {
  claim result.all == @positives * @negatives
  claim result.undecided == @bins.sum(bin => bin.positives * bin.negatives)
  claim result.won >= 0 and result.undecided >= 0 and result.won + result.undecided <= result.all
  claim every cases: List<Case> {
    if @summarizes(cases) {
      result.won <= true_wins(cases) and true_wins_and_ties(cases) <= result.won + result.undecided
    }
  } by {
    if @summarizes(cases) { bins_bound_the_wins(self, cases) }
  }

  var won: i128 = 0, undecided: i128 = 0, negatives_below = 0
  for i, bin in @bins {
    invariant negatives_below == @bins[..i].sum(each => each.negatives)
    invariant won == won_among(@bins[..i]) and undecided == undecided_among(@bins[..i])

    proof next_pairs_fit(@bins, i)
    won += i128(bin.positives) * negatives_below
    undecided += i128(bin.positives) * bin.negatives
    negatives_below += bin.negatives
  }

  proof pairs_are_not_overcounted(@bins)
  Pairs { all: i128(@positives) * @negatives, won, undecided }
}

// A bound is a decimal so that it can be rounded outward, exactly. The nearest float might be on
// the wrong side of the true score. Twelve places leave a caller room to multiply one by a million,
// or to add up a million of them.
pub type Score = Decimal(12)

const units_in_one = 1_000_000_000_000

pub data Bounds { low: Score, high: Score }

// Returns bounds on how often a random positive case outscores a random negative one, or none if
// there are no cases of one kind. They hold whether a tie counts as a loss, a win or half of one.
// They differ by the share of pairs that are in one bin, so more edges bring them closer.
pub fn Scorecard.ranking_score(self) -> Bounds? {
  claim (result is none) == (@positives == 0 or @negatives == 0)
  claim every cases: List<Case> {
    if @summarizes(cases) and result is some(bounds) { bounds.hold_for(cases) }
  } by {
    if @summarizes(cases) { totals_are_exact(self, cases) }
  }

  claim if result is some(bounds) { 0 <= bounds.low <= bounds.high <= 1 }
  claim if result is some(bounds) { bounds.are_rounded_from(@pairs()) }

  pairs = @pairs()
  if pairs.all == 0 { return none }
  Bounds {
    low: rounded_score(pairs.won, pairs.all, :floor),
    high: rounded_score(pairs.won + pairs.undecided, pairs.all, :ceiling),
  }
}

fn rounded_score(wins: i128, pairs: i128, rounding: Round) -> Score {
  require 0 <= wins <= pairs, pairs > 0
  claim 0 <= result <= 1
  claim if rounding == :floor {
    result.units * pairs <= wins * units_in_one < (result.units + 1) * pairs
  }

  claim if rounding == :ceiling {
    (result.units - 1) * pairs < wins * units_in_one <= result.units * pairs
  }

  units = i128(units_in_one).mul_div(wins, pairs, rounding) else never
  Score.units(Int(units))
}

// Whether low <= wins / pairs, and (wins + ties) / pairs <= high, with no rounding. The scale comes
// from Score itself, so that a slip in the code's `units_in_one` can't be on both sides.
pub spec fn Bounds.hold_for(self, cases: [Case]) -> Bool {
  pairs = count_all(cases, true) * count_all(cases, false)
  @low.units * pairs <= true_wins(cases) * Score(1).units
    and @high.units * pairs >= true_wins_and_ties(cases) * Score(1).units
}

// Whether each bound is its share of the pairs, rounded outward by less than one in the twelfth
// place. That's spelled out, since the other claims would hold for a Score with any fewer places.
pub spec fn Bounds.are_rounded_from(self, pairs: Pairs) -> Bool {
  one = 1_000_000_000_000
  Score(1).units == one
    and 0 <= pairs.won * one - @low.units * pairs.all < pairs.all
    and 0 <= @high.units * pairs.all - (pairs.won + pairs.undecided) * one < pairs.all
}

// The number of pairs in which the positive case scores higher than the negative one.
pub spec fn true_wins(cases: [Case]) -> Int {
  cases.sum(case => if case.is_positive { count_below(cases, false, case.probability) } else { 0 })
}

// The same, along with the pairs in which their scores are equal.
pub spec fn true_wins_and_ties(cases: [Case]) -> Int {
  cases.sum(case => if case.is_positive { negatives_up_to(cases, case.probability) } else { 0 })
}

spec fn negatives_up_to(cases: [Case], probability: F64) -> Int {
  cases.count(case => not case.is_positive and case.probability <= probability)
}
