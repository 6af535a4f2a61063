// The threshold whose mistakes cost the least, and how much less one between the edges might cost.
part of scorecard

// A whole number of any unit, such as cents or seconds, so that totals compare exactly.
pub type Price = Int where it >= 0

// What one mistake of each kind costs.
pub data Prices { false_positive: Price, false_negative: Price }

// Returns the total cost of this table's mistakes.
pub fn Confusion.cost(self, prices: Prices) -> i128 {
  claim result
    == @false_positives * prices.false_positive + @false_negatives * prices.false_negative

  i128(@false_positives) * prices.false_positive + i128(@false_negatives) * prices.false_negative
}

// Returns the table at the edge with the lowest total cost. If several tie, it's the highest of
// them, which flags the fewest cases. Its threshold is infinity if it's cheapest to flag nothing.
pub fn Scorecard.cheapest(self, prices: Prices) -> Confusion {
  claim any i in 0..=@edges.bin_count() { @edges.at(i) == result.threshold }
  claim every cases: List<Case> {
    if @summarizes(cases) {
      result.is_exact_for(cases) and every i in 0..=@edges.bin_count() {
        result.cost(prices) <= true_cost(cases, @edges.at(i), prices)
      }
    }
  }

  // Of the edges that tie, it's the highest.
  claim every cases: List<Case> {
    if @summarizes(cases) {
      every i in 0..=@edges.bin_count() {
        if @edges.at(i) > result.threshold {
          result.cost(prices) < true_cost(cases, @edges.at(i), prices)
        }
      }
    }
  }

  // Following the advice is never worse than flagging nothing, or than flagging everything.
  claim result.cost(prices) <= @positives * prices.false_negative
  claim result.cost(prices) <= @negatives * prices.false_positive

  proof edges.edges_increase(@edges)
  rows = @confusions()
  rows[last_cheapest(rows, prices)]
}

fn last_cheapest(rows: [Confusion], prices: Prices) -> Int {
  require rows.size > 0
  claim 0 <= result < rows.size
  claim every row in rows { rows[result].cost(prices) <= row.cost(prices) }
  claim every i in result + 1..rows.size { rows[result].cost(prices) < rows[i].cost(prices) }

  var best = 0
  for i, row in rows {
    // The best so far is no dearer than any row that's been seen.
    invariant every j in 0..i { rows[best].cost(prices) <= rows[j].cost(prices) }

    // And every row after it is dearer.
    invariant every j in best + 1..i { rows[best].cost(prices) < rows[j].cost(prices) }

    if row.cost(prices) <= rows[best].cost(prices) { best = i }
  }

  best
}

// The bin of the cases with `low <= probability < high`.
pub data BinEdges { low: F64, high: F64 }

pub data CostFloor {
  cost: i128,
  // Where to count more finely. It's none if the recommendation already costs no more than this.
  bin: BinEdges?,
}

// Returns the least that any threshold could have cost, whether or not it's an edge, had the cases
// in each bin fallen in the luckiest order. If that's less than `cheapest` costs, it also names the
// bin in which it's reached, or the highest of those that tie.
pub fn Scorecard.cost_floor(self, prices: Prices) -> CostFloor {
  // No threshold beats it, even one outside 0 to 1.
  claim every cases: List<Case>, threshold: F64 {
    if @summarizes(cases) and not threshold.is_nan() {
      result.cost <= true_cost(cases, threshold, prices)
    }
  } by {
    if @summarizes(cases) and not threshold.is_nan() {
      no_threshold_beats(self, cases, prices, result, threshold)
    }
  }

  // It's no lower than it has to be: either the recommendation reaches it, or the named bin could.
  claim result.cost <= @cheapest(prices).cost(prices)
  claim (result.bin is none) == (result.cost == @cheapest(prices).cost(prices))
  claim if result.bin is some(bin) {
    bin.can_be_split() and any i in 0..@edges.bin_count() { bin == @bin_edges(i) }
  }

  claim every cases: List<Case> {
    if @summarizes(cases) and result.bin is some(bin) {
      result.cost == bin.luckiest_cost(cases, prices)
    }
  }

  claim every cases: List<Case> {
    if @summarizes(cases) { @no_bin_beats(result, cases, prices) }
  }

  proof edges.edges_increase(@edges)
  rows = @confusions()
  recommended = @cheapest(prices).cost(prices)
  floor = lowest_split(rows, prices, recommended)
  proof named_bin_is_ours(self, rows, prices, recommended, floor)
  prove every cases: List<Case> {
    if @summarizes(cases) { @no_bin_beats(floor, cases, prices) }
  } by {
    if @summarizes(cases) {
      tables_stand_for_bins(self, cases, rows, prices, recommended, floor)
    }
  }

  floor
}

// Looks between each two tables for a cost that's lower than the recommended one.
fn lowest_split(rows: [Confusion], prices: Prices, recommended: i128) -> CostFloor {
  require rows.size > 0
  proved require every i in 1..rows.size { 0.0 <= rows[i - 1].threshold <= 1.0 }
  proved require every j in 0..rows.size {
    every i in 0..j { rows[i].threshold < rows[j].threshold }
  }

  claim result.is_lowest_from(0, rows, prices, recommended)

  var floor = CostFloor { cost: recommended, bin: none }
  for i in reverse 0..rows.size - 1 {
    // It goes down the bins, so the highest of those that tie is the one that's kept.
    invariant floor.is_lowest_from(i, rows, prices, recommended)

    bin = BinEdges { low: rows[i].threshold, high: rows[i + 1].threshold }

    // No threshold can split a bin that holds only one number.
    if highest_below(bin.high) == bin.low { continue }

    // At best, it flags all of the bin's positive cases and none of its negative ones.
    cost = i128(rows[i + 1].false_positives) * prices.false_positive
      + i128(rows[i].false_negatives) * prices.false_negative
    if cost < floor.cost { floor = CostFloor { cost, bin } }
  }

  floor
}

// What a threshold's mistakes would cost, counted case by case.
pub spec fn true_cost(cases: [Case], threshold: F64, prices: Prices) -> Int {
  count_from(cases, false, threshold) * prices.false_positive
    + count_below(cases, true, threshold) * prices.false_negative
}

pub spec fn Scorecard.bin_edges(self, index: Int) -> BinEdges {
  require 0 <= index < @edges.bin_count()

  BinEdges { low: @edges.at(index), high: @edges.at(index + 1) }
}

// Whether it can hold any probability besides its low edge.
pub spec fn BinEdges.can_be_split(self) -> Bool {
  any probability: Probability { @low < probability < @high }
}

// What the mistakes would cost if there were none among this bin's own cases.
pub spec fn BinEdges.luckiest_cost(self, cases: [Case], prices: Prices) -> Int {
  count_from(cases, false, @high) * prices.false_positive
    + count_below(cases, true, @low) * prices.false_negative
}

// Whether no bin that can be split could cost less than a floor, and none above its own as little.
pub spec fn Scorecard.no_bin_beats(self, floor: CostFloor, cases: [Case], prices: Prices) -> Bool {
  every i in 0..@edges.bin_count() {
    if @bin_edges(i).can_be_split() {
      if floor.bin is some(named) and named.low < @edges.at(i) {
        floor.cost < @bin_edges(i).luckiest_cost(cases, prices)
      } else {
        floor.cost <= @bin_edges(i).luckiest_cost(cases, prices)
      }
    }
  }
}
