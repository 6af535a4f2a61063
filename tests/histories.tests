// Mixes every call that makes or changes a scorecard, and compares it with a kept list of cases.
import scorecard { Case, Scorecard }
import ./cards { filled, saved_and_read, started_with, thresholds }
import ./samples { Prediction, Sample }

type Step =
  | add(Prediction, Bool)
  | add_a_nan
  | merge(List<(Prediction, Bool)>)
  | merge_itself
  | merge_other_edges
  | save_and_read

// Each step may double the cases.
type History = List<Step> where it.size <= 10

test "a scorecard holds just the cases that it accepted" (sample: Sample, history: History) {
  var card = sample.card(), kept = sample.cases()
  for step in history {
    match step {
      :add(prediction, is_positive) => {
        card.add(prediction.value(), is_positive)
        kept.push(Case { probability: prediction.value(), is_positive })
      }
      :add_a_nan => { expect card.add(F64.nan(), true) fails :not_a_probability }
      :merge(draws) => {
        other = Sample { ..sample, draws }
        card.merge(other.card())
        kept += other.cases()
      }
      :merge_itself => {
        card.merge(copy card)
        kept += copy kept
      }
      :merge_other_edges => {
        var other = Scorecard(sample.thresholds().size)
        other.add(0.5, true)
        expect card.merge(other) fails :different_edges
      }
      :save_and_read => card = saved_and_read(card)
    }

    expect card == filled(sample.empty_card(), kept)
    expect (card.positives, card.total()) == (kept.count(case => case.is_positive), kept.size)
  }
}

type Reshaping =
  | add(Prediction, Bool)
  | drop_an_edge(u8)
  | group(u8)
  | combine(Sample)
  | save_and_read

test "coarsening and combining keep every case, in any order" (
  sample: Sample,
  steps: List<Reshaping>,
) {
  var card = sample.card(), kept = sample.cases()
  for step in steps {
    match step {
      :add(prediction, is_positive) => {
        card.add(prediction.value(), is_positive)
        kept.push(Case { probability: prediction.value(), is_positive })
      }
      :drop_an_edge(position) => {
        var chosen = thresholds(card).filter(edge => edge <= 1.0)
        _ = chosen.remove(Int(position) % chosen.size)
        card = card.coarsened_to(chosen)
      }
      :group(extra) => card = card.in_groups(Int(extra) + 1)
      :combine(other) => {
        card = card.combined_with(other.card())
        kept += other.cases()
      }
      :save_and_read => card = saved_and_read(card)
    }

    expect card == started_with(thresholds(card), kept)
  }
}

type Night =
  | add(Prediction, Bool)
  | merge(List<(Prediction, Bool)>)
  | take_out(u8)
  | group(u8)
  | save_and_read

test "a day can be taken out whatever has happened since, as if it had never been merged" (
  sample: Sample,
  nights: List<Night>,
) {
  var card = sample.card(), added = sample.cases(), days = List<List<Case>>()
  for night in nights {
    match night {
      :add(prediction, is_positive) => {
        card.add(prediction.value(), is_positive)
        added.push(Case { probability: prediction.value(), is_positive })
      }
      :merge(draws) => {
        day = Sample { ..sample, draws }.cases()
        card.merge(started_with(thresholds(card), day))
        days.push(day)
      }
      :take_out(position) => if not days.is_empty() {
        card.take_out(started_with(thresholds(card), days.remove(Int(position) % days.size)))
      }
      :group(extra) => card = card.in_groups(Int(extra) + 1)
      :save_and_read => card = saved_and_read(card)
    }

    expect card == started_with(thresholds(card), added + days.flat_map(day => day))
  }
}
