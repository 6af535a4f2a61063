// Confusion tables, with precision and recall, at each edge.
part of scorecard

// What happens to the cases if those with `probability >= threshold` are flagged.
pub data Confusion {
  // At infinity, nothing is flagged.
  threshold: F64,
  true_positives: Count,
  false_positives: Count,
  false_negatives: Count,
  true_negatives: Count,
}

// Returns the share of flagged cases that are positive, or none if no case is flagged.
pub fn Confusion.precision(self) -> F64? {
  claim is_share(result, @true_positives, @false_positives)

  share(@true_positives, @false_positives)
}

// Returns the share of positive cases that are flagged, or none if no case is positive.
pub fn Confusion.recall(self) -> F64? {
  claim is_share(result, @true_positives, @false_negatives)

  share(@true_positives, @false_negatives)
}

fn share(count: Count, others: Count) -> F64? {
  claim is_share(result, count, others)

  if count == 0 and others == 0 { none } else { F64(count) / (F64(count) + F64(others)) }
}

// Returns a table for each edge, from 0, which flags everything, to infinity, which flags nothing.
pub fn Scorecard.confusions(self) -> List<Confusion> {
  claim result.size == @edges.bin_count() + 1
  claim every i, row in result { row.threshold == @edges.at(i) }
  claim result[0].false_positives == @negatives and result[0].false_negatives == 0
  claim result.last() is some(top)
    and top.false_positives == 0
    and top.false_negatives == @positives
  claim every cases: List<Case> {
    if @summarizes(cases) {
      every row in result { row.is_exact_for(cases) }
    }
  } by {
    if @summarizes(cases) { every_table_is_exact(self, cases, result) }
  }

  var rows = List<Confusion>(), positives_below = 0, negatives_below = 0
  for i in 0..@bins.size + 1 {
    invariant rows.size == i and every j, row in rows { @is_table_at(j, row) }
    invariant positives_below == @bins[..min(i, @bins.size)].sum(bin => bin.positives)
    invariant negatives_below == @bins[..min(i, @bins.size)].sum(bin => bin.negatives)

    rows.push(Confusion {
      threshold: @edges.at(i),
      true_positives: @positives - positives_below,
      false_positives: @negatives - negatives_below,
      false_negatives: positives_below,
      true_negatives: negatives_below,
    })

    if @bins.get(i) is some(bin) {
      positives_below += bin.positives
      negatives_below += bin.negatives
    }
  }

  rows
}

// Returns the table at one edge. It's none for any other threshold, whose counts aren't known.
pub fn Scorecard.confusion_at(self, threshold: F64) -> Confusion? {
  claim (result is not none) == any i in 0..=@edges.bin_count() { @edges.at(i) == threshold }
  claim if result is some(row) { row.threshold == threshold }
  claim every cases: List<Case> {
    if @summarizes(cases) and result is some(row) { row.is_exact_for(cases) }
  }

  @confusions().first_where(row => row.threshold == threshold)
}

// Whether flagging these cases one by one would give this table.
pub spec fn Confusion.is_exact_for(self, cases: [Case]) -> Bool {
  @true_positives == count_from(cases, true, @threshold)
    and @false_positives == count_from(cases, false, @threshold)
    and @false_negatives == count_below(cases, true, @threshold)
    and @true_negatives == count_below(cases, false, @threshold)
}

// Whether a ratio is undefined just when it has no cases, and is otherwise their share, never a
// NaN.
pub spec fn is_share(ratio: F64?, count: Count, others: Count) -> Bool {
  if ratio is some(value) {
    count + others > 0 and value == F64(count) / (F64(count) + F64(others)) and 0.0 <= value <= 1.0
  } else {
    count + others == 0
  }
}
