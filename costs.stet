// The threshold whose mistakes cost the least, and how much less one between the edges might cost.
part of scorecard

// A whole number of any unit, such as cents or seconds, so that totals compare exactly.
pub type Price = Int where it >= 0

// What one mistake of each kind costs.
pub data Prices { false_positive: Price, false_negative: Price }

// Returns the total cost of this table's mistakes.
pub fn Confusion.cost(self, prices: Prices) -> i128 {
  claim result
    == @false_positives * prices.false_positive + @false_negatives * prices.false_negative

  i128(@false_positives) * prices.false_positive + i128(@false_negatives) * prices.false_negative
}

// Returns the table at the edge with the lowest total cost. If several tie, it's the highest of
// them, which flags the fewest cases. Its threshold is infinity if it's cheapest to flag nothing.
pub fn Scorecard.cheapest(self, prices: Prices) -> Confusion {
  claim any i in 0..=@edges.bin_count() { @edges.at(i) == result.threshold }
  claim every cases: List<Case> {
    if @summarizes(cases) {
      result.is_exact_for(cases) and every i in 0..=@edges.bin_count() {
        result.cost(prices) <= true_cost(cases, @edges.at(i), prices)
      }
    }
  }

  // Of the edges that tie, it's the highest.
  claim every cases: List<Case> {
    if @summarizes(cases) {
      every i in 0..=@edges.bin_count() {
        if @edges.at(i) > result.threshold {
          result.cost(prices) < true_cost(cases, @edges.at(i), prices)
        }
      }
    }
  }

  // Following the advice is never worse than flagging nothing, or than flagging everything.
  claim result.cost(prices) <= @positives * prices.false_negative
  claim result.cost(prices) <= @negatives * prices.false_positive

  proof edges.edges_increase(@edges)
  rows = @confusions()
  rows[last_cheapest(rows, prices)]
}

fn last_cheapest(rows: [Confusion], prices: Prices) -> Int {
  require rows.size > 0
  claim 0 <= result < rows.size
  claim every row in rows { rows[result].cost(prices) <= row.cost(prices) }
  claim every i in result + 1..rows.size { rows[result].cost(prices) < rows[i].cost(prices) }

  var best = 0
  for i, row in rows {
    // The best so far is no dearer than any row that's been seen.
    invariant every j in 0..i { rows[best].cost(prices) <= rows[j].cost(prices) }

    // And every row after it is dearer.
    invariant every j in best + 1..i { rows[best].cost(prices) < rows[j].cost(prices) }

    if row.cost(prices) <= rows[best].cost(prices) { best = i }
  }

  best
}

// The bin of the cases with `low <= probability < high`.
pub data BinEdges { low: F64, high: F64 }

pub data CostFloor {
  cost: i128,
  // Where to count more finely. It's none if the recommendation already costs no more than this.
  bin: BinEdges?,
}

// Returns the least that any threshold could have cost, whether or not it's an edge, had the cases
// in each bin fallen in the luckiest order. If that's less than `cheapest` costs, it also names the
// bin in which it's reached, or the highest of those that tie.
pub fn Scorecard.cost_floor(self, prices: Prices) -> CostFloor {
  rows = @confusions()
  var floor = CostFloor { cost: rows[last_cheapest(rows, prices)].cost(prices), bin: none }
  for i in reverse 0..rows.size - 1 {
    bin = BinEdges { low: rows[i].threshold, high: rows[i + 1].threshold }

    // No threshold can split a bin that holds only one number.
    if highest_below(bin.high) == bin.low { continue }

    // At best, it flags all of the bin's positive cases and none of its negative ones.
    cost = i128(rows[i + 1].false_positives) * prices.false_positive
      + i128(rows[i].false_negatives) * prices.false_negative
    if cost < floor.cost { floor = CostFloor { cost, bin } }
  }

  floor
}

// What a threshold's mistakes would cost, counted case by case.
pub spec fn true_cost(cases: [Case], threshold: F64, prices: Prices) -> Int {
  count_from(cases, false, threshold) * prices.false_positive
    + count_below(cases, true, threshold) * prices.false_negative
}
