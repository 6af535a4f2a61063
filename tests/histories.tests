// Mixes every call that makes or changes a scorecard, and compares it with a kept list of cases.
import scorecard { Case, Scorecard }
import ./cards { filled, saved_and_read, started_with, thresholds }
import ./samples { Draws, Prediction, Sample, cases_of }

type Step =
  | add(Prediction, Bool)
  | add_a_nan
  | merge(Draws)
  | merge_itself
  | merge_other_edges
  | take_out(u8)
  | drop_an_edge(u8)
  | group(u8)
  | combine(Sample)
  | save_and_read

// Only these may change the edges. Other files test which ones each keeps.
fn Step.is_reshaping(self) -> Bool { self is :drop_an_edge(_) | :group(_) | :combine(_) }

// What a scorecard should hold.
type Model {
  // Has the right edges, and no cases.
  blank: Scorecard,
  // The cases of each merge, which may be taken out later.
  days: List<List<Case>> = [],
  others: List<Case>,
}

fn Model.cases(self) -> List<Case> { @others + @days.flat_map(day => day) }

fn Step.apply(self, edit card: Scorecard, edit model: Model) {
  match self {
    :add(prediction, is_positive) => {
      card.add(prediction.value(), is_positive)
      model.others.push(Case { probability: prediction.value(), is_positive })
    }
    :add_a_nan => { expect card.add(F64.nan(), true) fails :not_a_probability }
    :merge(draws) => {
      card.merge(filled(model.blank, cases_of(draws)))
      model.days.push(cases_of(draws))
    }
    :merge_itself => {
      card.merge(copy card)
      model.others += model.cases()
    }
    :merge_other_edges => {
      var other = Scorecard(thresholds(card).size)
      other.add(0.5, true)
      expect card.merge(other) fails :different_edges
    }
    :take_out(position) => if not model.days.is_empty() {
      day = model.days.remove(Int(position) % model.days.size)
      card.take_out(filled(model.blank, day))
    }
    :drop_an_edge(position) => {
      var chosen = thresholds(card).filter(edge => edge <= 1.0)
      _ = chosen.remove(Int(position) % chosen.size)
      card = card.coarsened_to(chosen)
    }
    :group(extra) => card = card.in_groups(Int(extra) + 1)
    :combine(other) => {
      card = card.combined_with(other.card())
      model.others += other.cases()
    }
    :save_and_read => card = saved_and_read(card)
  }

  if @is_reshaping() { model.blank = started_with(thresholds(card), []) }
}

fn follow(sample: Sample, steps: [Step]) {
  var card = sample.card(), model = Model { blank: sample.empty_card(), others: sample.cases() }
  for step in steps {
    step.apply(edit card, edit model)
    cases = model.cases()
    expect card == filled(model.blank, cases)
    expect (card.positives, card.total()) == (cases.count(case => case.is_positive), cases.size)
  }
}

// Each test keeps a few kinds of step, so that they often meet. It filters them itself, because a
// `where` on the type would make the generator draw far fewer cases for each step.

test "a scorecard holds just the cases that it accepted" (sample: Sample, steps: List<Step>) {
  counting = steps.filter(step => step is not :take_out(_) and not step.is_reshaping())

  // Each step may double the cases.
  follow(sample, counting.first_items(10))
}

test "coarsening and combining keep every case, in any order" (sample: Sample, steps: List<Step>) {
  follow(sample, steps.filter(step => step is :add(_, _) | :save_and_read or step.is_reshaping()))
}

test "a day can be taken out whatever has happened since, as if it had never been merged" (
  sample: Sample,
  steps: List<Step>,
) {
  follow(
    sample,
    steps.filter(
      step => step is :add(_, _) | :merge(_) | :take_out(_) | :group(_) | :save_and_read
    ),
  )
}
