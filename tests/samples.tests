// Generated data sets for the tests, which use the package as any other program would.
import scorecard { Case, Prices, Scorecard }

// Random floats seldom tie or land on an edge, so most predictions are at or beside a tenth.
pub type Tenths = Int where 0 <= it <= 10

pub type Prediction = at(Tenths) | below(Tenths) | above(Tenths) | anywhere(scorecard.Probability)

pub type Steps = Int where 1 <= it <= 20
pub type Layout = even(Steps) | chosen(List<Prediction>)

pub data Sample { layout: Layout, draws: List<(Prediction, Bool)> }

pub fn Prediction.value(self) -> F64 {
  match self {
    :at(tenths) => F64(tenths) / 10.0
    :below(tenths) => (F64(tenths) / 10.0).nextafter(0.0)
    :above(tenths) => (F64(tenths) / 10.0).nextafter(1.0)
    :anywhere(probability) => probability
  }
}

fn increasing(numbers: [F64]) -> List<F64> {
  var sorted = numbers.sorted()
  sorted.dedup()
  sorted
}

pub fn Sample.cases(self) -> List<Case> {
  @draws.map(((prediction, is_positive)) => Case { probability: prediction.value(), is_positive })
}

// Returns a scorecard with this sample's layout, and these cases in place of its own.
pub fn Sample.card_of(self, cases: [Case]) -> Scorecard {
  var card = match @layout {
    :even(steps) => Scorecard(steps)
    :chosen(edges) => Scorecard.with_edges(increasing(edges.map(edge => edge.value())))
  }

  for case in cases { card.add(case.probability, case.is_positive) }
  card
}

pub fn Sample.card(self) -> Scorecard { @card_of(@cases()) }

// Counts a case many times, by doubling, so that tests can reach the largest counts.
pub fn add_many(edit card: Scorecard, steps: Int, case: Case, times: Int) {
  var batch = Scorecard(steps), left = times
  batch.add(case.probability, case.is_positive)
  while left > 0 {
    if left % 2 == 1 { card.merge(batch) }
    left /= 2
    if left > 0 { batch.merge(copy batch) }
  }
}

// The thresholds that a scorecard should report on, worked out without it.
pub fn Sample.thresholds(self) -> List<F64> {
  edges = match @layout {
    :even(steps) => List.filled_by(steps, i => F64(i) / F64(steps))
    :chosen(chosen) => chosen.map(edge => edge.value())
  }

  increasing(edges + [0.0, 1.0, F64.infinity()])
}

pub fn card_with(steps: Int, positives: [F64], negatives: [F64]) -> Scorecard {
  var card = Scorecard(steps)
  for probability in positives { card.add(probability, true) }
  for probability in negatives { card.add(probability, false) }
  card
}

pub fn thresholds(card: Scorecard) -> List<F64> { card.confusions().map(row => row.threshold) }

pub fn counts(card: Scorecard) -> List<Int> { card.calibration().map(row => Int(row.count)) }

// Returns a scorecard with these edges, other than infinity, that was given these cases.
pub fn started_with(edges: [F64], cases: [Case]) -> Scorecard {
  var card = Scorecard.with_edges(edges.filter(edge => edge != F64.infinity()))
  for case in cases { card.add(case.probability, case.is_positive) }
  card
}

// Adds eight cases from an overconfident filter.
pub fn with_overconfident_cases(take card: Scorecard) -> Scorecard {
  for probability in [0.99995, 0.9995, 0.9992, 0.35] { card.add(probability, true) }
  for probability in [0.9985, 0.995, 0.002, 0.0004] { card.add(probability, false) }
  card
}

pub fn fine_card() -> Scorecard {
  with_overconfident_cases(Scorecard.with_crowded_edges(digits: 1, places: 6))
}

// The six cases of README.md's first example, with its edges.
pub fn example_card() -> Scorecard {
  var card = Scorecard.with_crowded_edges(digits: 2, places: 9)
  for probability in [0.95, 0.72, 0.35] { card.add(probability, true) }
  for probability in [0.05, 0.31, 0.64] { card.add(probability, false) }
  card
}

// Returns what a threshold's mistakes cost, case by case.
pub fn bill(cases: [Case], threshold: F64, prices: Prices) -> i128 {
  var total: i128 = 0
  for case in cases {
    is_flagged = case.probability >= threshold
    if is_flagged and not case.is_positive { total += prices.false_positive }
    if case.is_positive and not is_flagged { total += prices.false_negative }
  }

  total
}
