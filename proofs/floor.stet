// Why no threshold costs less than the floor. It's either as good as an edge, or inside a bin that
// can be split, where it can't do better than to get all of that bin's cases right.
part of scorecard

spec fn bin_above(rows: [Confusion], index: Int) -> BinEdges {
  BinEdges { low: rows[index].threshold, high: rows[index + 1].threshold }
}

spec fn split_cost(rows: [Confusion], index: Int, prices: Prices) -> Int {
  rows[index + 1].false_positives * prices.false_positive
    + rows[index].false_negatives * prices.false_negative
}

// Whether this is the floor for just the bins from `start` up.
spec fn CostFloor.is_lowest_from(
  self,
  start: Int,
  rows: [Confusion],
  prices: Prices,
  recommended: i128,
) -> Bool {
  @cost <= recommended
    and (@bin is none) == (@cost == recommended)
    and (if @bin is some(named) {
      named.can_be_split() and any i in start..rows.size - 1 {
        identical(named, bin_above(rows, i)) and @cost == split_cost(rows, i, prices)
      }
    })
    and every i in start..rows.size - 1 {
      if bin_above(rows, i).can_be_split() {
        if @bin is some(named) and named.low < rows[i].threshold {
          @cost < split_cost(rows, i, prices)
        } else {
          @cost <= split_cost(rows, i, prices)
        }
      }
    }
}

spec fn Scorecard.has_thresholds_of(self, rows: [Confusion]) -> Bool {
  rows.size == @edges.bin_count() + 1 and every i, row in rows { row.threshold == @edges.at(i) }
}

proof fn named_bin_is_ours(
  card: Scorecard,
  rows: [Confusion],
  prices: Prices,
  recommended: i128,
  floor: CostFloor,
) {
  require card.has_thresholds_of(rows), floor.is_lowest_from(0, rows, prices, recommended)
  claim if floor.bin is some(bin) {
    any i in 0..card.edges.bin_count() { bin == card.bin_edges(i) }
  }

  if floor.bin is some(bin)
      and range_list(0, rows.size - 1).first_where(i => identical(bin, bin_above(rows, i)))
        is some(i) {
    prove bin == card.bin_edges(i)
  }
}

proof fn tables_stand_for_bins(
  card: Scorecard,
  cases: [Case],
  rows: [Confusion],
  prices: Prices,
  recommended: i128,
  floor: CostFloor,
) {
  require card.has_thresholds_of(rows), every row in rows { row.is_exact_for(cases) }
  require floor.is_lowest_from(0, rows, prices, recommended)
  claim card.no_bin_beats(floor, cases, prices)

  prove every i in 0..card.edges.bin_count() {
    card.bin_edges(i).can_be_split() == bin_above(rows, i).can_be_split()
      and card.bin_edges(i).luckiest_cost(cases, prices) == split_cost(rows, i, prices)
  } by {
    equal_bins_are_alike(cases, prices, card.bin_edges(i), bin_above(rows, i))
  }
}

proof fn luckiest_is_least(cases: [Case], prices: Prices, bin: BinEdges, threshold: F64) {
  require bin.low <= threshold <= bin.high
  claim bin.luckiest_cost(cases, prices) <= true_cost(cases, threshold, prices)
}

// Two thresholds cost the same if they flag the same probabilities.
pub proof fn flagging_alike_costs_alike(cases: [Case], prices: Prices, a: F64, b: F64) {
  require a == b or (a <= 0.0 and b <= 0.0) or (a > 1.0 and b > 1.0)
  claim true_cost(cases, a, prices) == true_cost(cases, b, prices)

  prove count_from(cases, false, a) == count_from(cases, false, b)
}

proof fn no_threshold_beats(
  card: Scorecard,
  cases: [Case],
  prices: Prices,
  floor: CostFloor,
  threshold: F64,
) {
  require not threshold.is_nan(), card.no_bin_beats(floor, cases, prices)
  require every i in 0..=card.edges.bin_count() {
    floor.cost <= true_cost(cases, card.edges.at(i), prices)
  }

  claim floor.cost <= true_cost(cases, threshold, prices)

  if threshold < 0.0 {
    flagging_alike_costs_alike(cases, prices, threshold, card.edges.at(0))
  } else if threshold > 1.0 {
    flagging_alike_costs_alike(cases, prices, threshold, card.edges.at(card.edges.bin_count()))
  } else {
    i = card.edges.bin_of(threshold)
    if threshold != card.edges.at(i) {
      prove card.bin_edges(i).can_be_split()
      luckiest_is_least(cases, prices, card.bin_edges(i), threshold)
    }
  }
}
