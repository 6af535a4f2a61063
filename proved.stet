// This file is only here for its proofs, and the package's users can't import it. Each call's own
// claims are about any list of cases that a scorecard summarizes. These make the calls as a user
// would, to show that the claims join up, from the cases that go in to the reports that come out.
import ./scorecard { Bounds, Calibration, Case, Confusion, Scorecard }

// A claim about every list covers those that code could hold, which have up to this many items.
const most_cases = 1 << 48

fn card_of(steps: Int, cases: [Case]) -> Scorecard {
  require steps >= 1
  claim succeeds and result.summarizes(cases) and result.total() == cases.size

  var card = Scorecard(steps)
  for i, case in cases {
    invariant card.summarizes(cases[..i]) and card.total() == i

    card.add(case.probability, case.is_positive)
  }

  card
}

// Two machines each count their own cases, and one merges the other's scorecard.
fn merged(steps: Int, ours: [Case], theirs: [Case]) -> Scorecard {
  require steps >= 1
  claim if succeeds { result.summarizes(ours + theirs) }

  var card = card_of(steps, ours)
  card.merge(card_of(steps, theirs))
  card
}

pub fn merged_confusions(steps: Int, ours: [Case], theirs: [Case]) -> List<Confusion> {
  require steps >= 1, ours.size + theirs.size <= most_cases
  claim if succeeds {
    every row in result { row.is_exact_for(ours + theirs) }
  }

  merged(steps, ours, theirs).confusions()
}

pub fn merged_calibration(steps: Int, ours: [Case], theirs: [Case]) -> List<Calibration> {
  require steps >= 1, ours.size + theirs.size <= most_cases
  claim if succeeds {
    every row in result { row.describes(ours + theirs) }
  }

  merged(steps, ours, theirs).calibration()
}

pub fn merged_ranking_score(steps: Int, ours: [Case], theirs: [Case]) -> Bounds? {
  require steps >= 1, ours.size + theirs.size <= most_cases
  claim if succeeds and result is some(bounds) { bounds.hold_for(ours + theirs) }

  merged(steps, ours, theirs).ranking_score()
}
