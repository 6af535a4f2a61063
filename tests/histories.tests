// Mixes every call that makes or changes a scorecard, and compares it with a kept list of cases.
import json
import scorecard { Case, Scorecard }
import ./samples { Prediction, Sample }

type Step =
  | add(Prediction, Bool)
  | add_a_nan
  | merge(List<(Prediction, Bool)>)
  | merge_itself
  | merge_other_edges
  | save_and_read

// Each step may double the cases.
type History = List<Step> where it.size <= 10

test "a scorecard holds just the cases that it accepted" (sample: Sample, history: History) {
  var card = sample.card(), kept = sample.cases()
  for step in history {
    match step {
      :add(prediction, is_positive) => {
        card.add(prediction.value(), is_positive)
        kept.push(Case { probability: prediction.value(), is_positive })
      }
      :add_a_nan => { expect card.add(F64.nan(), true) fails :not_a_probability }
      :merge(draws) => {
        other = Sample { ..sample, draws }
        card.merge(other.card())
        kept += other.cases()
      }
      :merge_itself => {
        card.merge(copy card)
        kept += copy kept
      }
      :merge_other_edges => {
        var other = Scorecard(sample.thresholds().size)
        other.add(0.5, true)
        expect card.merge(other) fails :different_edges
      }
      :save_and_read => card = json.decode<Scorecard>(json.encode(card))
    }

    expect card == sample.card_of(kept)
    expect (card.positives, card.total()) == (kept.count(case => case.is_positive), kept.size)
  }
}
