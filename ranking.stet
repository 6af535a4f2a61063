// How often a random positive case outscores a random negative one, which is also the area under
// the ROC curve.
part of scorecard

// What the bins say about the pairs of one positive and one negative case.
pub data Pairs {
  all: i128,
  // The positive case is in a higher bin, so it surely outscores the negative one.
  won: i128,
  // Both are in one bin, so either may have scored higher.
  undecided: i128,
}

pub fn Scorecard.pairs(self) -> Pairs {
  claim result.all == @positives * @negatives
  claim result.undecided == @bins.sum(bin => bin.positives * bin.negatives)
  claim result.won >= 0 and result.undecided >= 0 and result.won + result.undecided <= result.all
  claim every cases: List<Case> {
    if @summarizes(cases) {
      result.won <= true_wins(cases) and true_wins_and_ties(cases) <= result.won + result.undecided
    }
  } by {
    if @summarizes(cases) { bins_bound_the_wins(self, cases) }
  }

  var won: i128 = 0, undecided: i128 = 0, negatives_below = 0
  for i, bin in @bins {
    invariant negatives_below == @bins[..i].sum(each => each.negatives)
    invariant won == won_among(@bins[..i]) and undecided == undecided_among(@bins[..i])

    proof pairs_fit(@bins[..i + 1])
    prove @bins[..i + 1].sum(each => each.positives) <= @positives
    prove @bins[..i + 1].sum(each => each.negatives) <= @negatives
    won += i128(bin.positives) * negatives_below
    undecided += i128(bin.positives) * bin.negatives
    negatives_below += bin.negatives
  }

  proof pairs_fit(@bins)
  Pairs { all: i128(@positives) * @negatives, won, undecided }
}

// The number of pairs in which the positive case scores higher than the negative one.
pub spec fn true_wins(cases: [Case]) -> Int {
  cases.sum(case => if case.is_positive { count_below(cases, false, case.probability) } else { 0 })
}

// The same, along with the pairs in which their scores are equal.
pub spec fn true_wins_and_ties(cases: [Case]) -> Int {
  cases.sum(case => if case.is_positive { negatives_up_to(cases, case.probability) } else { 0 })
}

spec fn negatives_up_to(cases: [Case], probability: F64) -> Int {
  cases.count(case => not case.is_positive and case.probability <= probability)
}
