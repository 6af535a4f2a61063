import scorecard { Case, NotAnEdge, Scorecard }
import ./cards {
  add_many, counts, filled, fine_card, overconfident_cases, saved_and_read, started_with,
}
import ./samples { Sample }

test "coarsening gives the scorecard that started with those edges, and leaves the fine one" {
  fine = fine_card()
  coarse = fine.coarsened_to([0.5, 0.999])
  expect coarse == filled(Scorecard.with_edges([0.5, 0.999]), overconfident_cases())
  expect counts(coarse) == [3, 2, 3, 0]
  expect fine == fine_card()
}

test "any of a scorecard's edges can be kept" (sample: Sample, choices: u64) {
  var chosen = List<F64>()
  for i, edge in sample.thresholds() {
    if edge <= 1.0 and ((choices >> (i % 64)) & 1) == 1 { chosen.push(edge) }
  }

  coarse = sample.card().coarsened_to(chosen)
  expect coarse == started_with(chosen, sample.cases())
  expect saved_and_read(coarse) == coarse
}

test "0 and 1 are kept, whether or not they were chosen" {
  chosen: List<F64> = each([], [0.0], [1.0], [-0.0, 1.0])
  expect fine_card().coarsened_to(chosen) == filled(Scorecard(1), overconfident_cases())
}

test "a number that isn't an edge is refused, as is one that's out of order" {
  expect fine_card().coarsened_to([0.5, 0.55, 2.0]) fails NotAnEdge { index: 1 }
  expect fine_card().coarsened_to([F64(0.5).nextafter(each(0.0, 1.0))]) fails NotAnEdge { index: 0 }
  expect fine_card().coarsened_to([0.9, 0.5]) fails :out_of_order(1)
}

test "a refusal names the first number that's wrong, and why" {
  (chosen, message): (List<F64>, Text) = each(
    ([0.5, 0.55, 0.1], "the edge at index 1 isn't one of this scorecard's edges"),
    ([0.5, 0.5, 0.55], "the edge at index 1 isn't greater than the one before it"),
    ([0.9, 0.55], "the edge at index 1 isn't greater than the one before it"),
    ([0.5, 2.0, 0.55], "the edge at index 1 isn't between 0 and 1"),
    ([F64.nan()], "the edge at index 0 isn't between 0 and 1"),
    ([0.5, 1.0, F64.infinity()], "the edge at index 2 isn't between 0 and 1"),
  )

  expect fine_card().coarsened_to(chosen) fails error and "{error}" == message
}

test "a full scorecard can be coarsened" {
  var fine = Scorecard(4), coarse = Scorecard(2)
  for (probability, times) in [(0.5, 1 << 62), (0.9999999999999999, (1 << 62) - 1)] {
    add_many(edit fine, Case { probability, is_positive: true }, times)
    add_many(edit coarse, Case { probability, is_positive: true }, times)
  }

  expect fine.coarsened_to([0.5]) == coarse
}
