// Generated data sets for the tests, which use the package as any other program would.
import scorecard { Case, Prices, Scorecard }
import ./cards { filled }

// Random floats seldom tie or land on an edge, so most predictions are at or beside a tenth.
pub type Tenths = Int where 0 <= it <= 10

pub type Prediction = at(Tenths) | below(Tenths) | above(Tenths) | anywhere(scorecard.Probability)

pub type Steps = Int where 1 <= it <= 20
pub type Layout = even(Steps) | chosen(List<Prediction>)

pub type Draws = List<(Prediction, Bool)>

pub data Sample { layout: Layout, draws: Draws }

pub fn Prediction.value(self) -> F64 {
  match self {
    :at(tenths) => F64(tenths) / 10.0
    :below(tenths) => (F64(tenths) / 10.0).nextafter(0.0)
    :above(tenths) => (F64(tenths) / 10.0).nextafter(1.0)
    :anywhere(probability) => probability
  }
}

fn increasing(numbers: [F64]) -> List<F64> {
  var sorted = numbers.sorted()
  sorted.dedup()
  sorted
}

pub fn cases_of(draws: Draws) -> List<Case> {
  draws.map(((prediction, is_positive)) => Case { probability: prediction.value(), is_positive })
}

pub fn Sample.cases(self) -> List<Case> { cases_of(@draws) }

pub fn Sample.empty_card(self) -> Scorecard {
  match @layout {
    :even(steps) => Scorecard(steps)
    :chosen(edges) => Scorecard.with_edges(increasing(edges.map(edge => edge.value())))
  }
}

pub fn Sample.card(self) -> Scorecard { filled(@empty_card(), @cases()) }

// The thresholds that a scorecard should report on, worked out without it.
pub fn Sample.thresholds(self) -> List<F64> {
  edges = match @layout {
    :even(steps) => List.filled_by(steps, i => F64(i) / F64(steps))
    :chosen(chosen) => chosen.map(edge => edge.value())
  }

  increasing(edges + [0.0, 1.0, F64.infinity()])
}

// Returns what a threshold's mistakes cost, case by case.
pub fn bill(cases: [Case], threshold: F64, prices: Prices) -> i128 {
  var total: i128 = 0
  for case in cases {
    is_flagged = case.probability >= threshold
    if is_flagged and not case.is_positive { total += prices.false_positive }
    if case.is_positive and not is_flagged { total += prices.false_negative }
  }

  total
}
