import scorecard { Case, Scorecard }
import ./cards { add_many, filled }
import ./samples { Sample }

test "merging gives what one scorecard would have, in any order" (sample: Sample, cut: u8) {
  cases = sample.cases()
  at = Int(cut) % (cases.size + 1)
  var merged = filled(sample.empty_card(), cases[at..].reversed())
  merged.merge(filled(sample.empty_card(), cases[..at]))
  expect merged == sample.card()
}

test "a scorecard with other edges is refused, even if it has as many" {
  var card = Scorecard(2), other = Scorecard.with_edges([0.6])
  other.add(0.55, true)
  expect card.merge(other) fails :different_edges
  expect card.merge(Scorecard(4)) fails :different_edges
  expect card == Scorecard(2)
}

test "a full scorecard refuses more, and keeps what it has" {
  var card = Scorecard(2), one = Scorecard(2)
  one.add(0.1, false)
  add_many(edit card, Case { probability: 0.7, is_positive: true }, Int.max_value() - 1)
  card.merge(one)
  full = copy card

  expect card.total() == Int.max_value()
  expect card.add(0.1, each(true, false)) fails :too_full
  expect card.merge(one) fails :too_full
  card.merge(Scorecard(2))
  expect card == full
}
