// This file is only here for its proofs, and the package's users can't import it. Each call's own
// claims are about any list of cases that a scorecard summarizes. These make the calls as a user
// would, to show that the claims join up, from the cases that go in to the reports that come out.
import json
import ./scorecard {
  Bounds, Calibration, Case, Confusion, CostFloor, Prices, Score, Scorecard, true_cost,
}
import ./edges

// A claim about every list covers those that code could hold, which have up to this many items.
const most_cases = 1 << 48

// The three ways to ask for a scorecard's edges.
pub type Layout = even(Int) | chosen(List<F64>) | crowded(Int, Int)

pub spec fn Layout.is_valid(self) -> Bool {
  match self {
    :even(steps) => steps >= 1
    :chosen(chosen) => edges.are_valid(chosen)
    :crowded(digits, places) => edges.can_crowd(digits, places)
  }
}

// Whether a user who asked for this layout should get a report at this threshold.
pub spec fn Layout.has_edge(self, threshold: F64) -> Bool {
  opaque

  threshold == F64.infinity() or match self {
    :even(steps) => any i in 0..=steps { threshold == F64(i) / F64(steps) }
    :chosen(chosen) => threshold == 0.0 or threshold == 1.0 or chosen.has(threshold)
    :crowded(digits, places) => @is_valid() and edges.is_crowded(threshold, digits, places)
  }
}

spec fn Layout.is_used_by(self, card: Scorecard) -> Bool {
  every threshold: F64 { card.thresholds().has(threshold) == @has_edge(threshold) }
}

fn empty_card(layout: Layout) -> Scorecard {
  proved require layout.is_valid()
  claim succeeds and result.summarizes([]) and result.total() == 0
  claim succeeds and layout.is_used_by(result)

  match layout {
    :even(steps) => Scorecard(steps)
    :chosen(chosen) => Scorecard.with_edges(chosen)
    :crowded(digits, places) => Scorecard.with_crowded_edges(digits, places)
  }
}

fn card_of(layout: Layout, cases: [Case]) -> Scorecard {
  proved require layout.is_valid()
  claim succeeds and result.summarizes(cases) and result.total() == cases.size
  claim succeeds and identical(result.thresholds(), empty_card(layout).thresholds())
  claim succeeds and layout.is_used_by(result)

  var card = empty_card(layout)
  for i, case in cases {
    invariant card.summarizes(cases[..i]) and card.total() == i

    card.add(case.probability, case.is_positive)
  }

  card
}

fn saved_and_read(card: Scorecard) -> Scorecard {
  claim succeeds and identical(result, card)

  json.decode<Scorecard>(json.encode(card))
}

// Two machines each count their own cases and save them, and a third reads and merges the two.
fn merged(layout: Layout, ours: [Case], theirs: [Case]) -> Scorecard {
  proved require layout.is_valid(), ours.size + theirs.size <= most_cases
  claim succeeds and result.summarizes(ours + theirs)
  claim succeeds and layout.is_used_by(result)

  var card = saved_and_read(card_of(layout, ours))
  card.merge(saved_and_read(card_of(layout, theirs)))
  card
}

// Merging gives the very scorecard that one machine would have had.
pub fn merged_is_as_one(layout: Layout, ours: [Case], theirs: [Case]) -> Bool {
  proved require layout.is_valid(), ours.size + theirs.size <= most_cases
  claim succeeds and result

  merged(layout, ours, theirs) == card_of(layout, ours + theirs)
}

pub fn merged_confusions(layout: Layout, ours: [Case], theirs: [Case]) -> List<Confusion> {
  proved require layout.is_valid(), ours.size + theirs.size <= most_cases
  claim succeeds and every row in result { row.is_exact_for(ours + theirs) }
  claim succeeds and every threshold: F64 {
    layout.has_edge(threshold) == any row in result { row.threshold == threshold }
  }

  merged(layout, ours, theirs).confusions()
}

pub fn merged_calibration(layout: Layout, ours: [Case], theirs: [Case]) -> List<Calibration> {
  proved require layout.is_valid(), ours.size + theirs.size <= most_cases
  claim succeeds and every row in result { row.describes(ours + theirs) }

  // The rows run from 0 to infinity with no gap or overlap, so each case is in just one.
  claim succeeds
    and result.size > 0
    and result[0].low == 0.0
    and result[result.size - 1].high == F64.infinity()
  claim succeeds
    and every i in 1..result.size { result[i - 1].low < result[i - 1].high == result[i].low }
  claim succeeds and every threshold: F64 {
    layout.has_edge(threshold)
      == (threshold == F64.infinity() or any row in result { row.low == threshold })
  }

  merged(layout, ours, theirs).calibration()
}

pub fn merged_ranking_score(layout: Layout, ours: [Case], theirs: [Case]) -> Bounds? {
  proved require layout.is_valid(), ours.size + theirs.size <= most_cases
  claim succeeds and if result is some(bounds) { bounds.hold_for(ours + theirs) }
  claim succeeds
    and (result is not none)
      == ((ours + theirs).any(case => case.is_positive)
        and (ours + theirs).any(case => not case.is_positive))

  card = merged(layout, ours, theirs)
  proof scorecard.totals_are_exact(card, ours + theirs)
  card.ranking_score()
}

// A caller has room to multiply any scorecard's bounds by up to a million, and the result is exact.
pub fn scaled_bounds(card: Scorecard, factor: Int) -> Bounds? {
  proved require -1_000_000 <= factor <= 1_000_000
  claim never panics
  claim if card.ranking_score() is some(bounds) {
    result is some(scaled)
      and scaled.low.units == bounds.low.units * factor
      and scaled.high.units == bounds.high.units * factor
  }

  bounds = try card.ranking_score()
  Bounds { low: bounds.low * factor, high: bounds.high * factor }
}

pub type Side = low | high

// There's also room to add up a million bounds, from any scorecards and either side.
pub fn summed_bounds(terms: [(Scorecard, Side)]) -> Score {
  proved require terms.size <= 1_000_000
  claim never panics
  claim result.units == terms.sum(((card, side)) => bound_or_zero(card, side).units)

  var total: Score = 0
  for i, (card, side) in terms {
    // No bound is over 1, so the total is at most the number of terms so far.
    invariant 0 <= total.units <= i * Score(1).units

    total += bound_or_zero(card, side)
  }

  total
}

fn bound_or_zero(card: Scorecard, side: Side) -> Score {
  bounds = card.ranking_score() else return 0
  if side == :low { bounds.low } else { bounds.high }
}

pub fn merged_cheapest(layout: Layout, ours: [Case], theirs: [Case], prices: Prices) -> Confusion {
  proved require layout.is_valid(), ours.size + theirs.size <= most_cases
  claim succeeds and layout.has_edge(result.threshold) and result.is_exact_for(ours + theirs)
  claim succeeds and result.cost(prices) == true_cost(ours + theirs, result.threshold, prices)
  claim succeeds and every threshold: F64 {
    if layout.has_edge(threshold) {
      result.cost(prices) <= true_cost(ours + theirs, threshold, prices)
    }
  }

  card = merged(layout, ours, theirs)
  best = card.cheapest(prices)
  prove every threshold: F64 {
    if card.thresholds().has(threshold) {
      best.cost(prices) <= true_cost(ours + theirs, threshold, prices)
    }
  } by {
    if card.thresholds().find(threshold) is some(i) {
      scorecard.flagging_alike_costs_alike(ours + theirs, prices, card.thresholds()[i], threshold)
    }
  }

  best
}

pub fn merged_cost_floor(
  layout: Layout,
  ours: [Case],
  theirs: [Case],
  prices: Prices,
) -> CostFloor {
  proved require layout.is_valid(), ours.size + theirs.size <= most_cases
  claim succeeds and every threshold: F64 {
    if not threshold.is_nan() { result.cost <= true_cost(ours + theirs, threshold, prices) }
  }

  merged(layout, ours, theirs).cost_floor(prices)
}

// Whether a scorecard, once it's saved and read back, equals one that started with its edges and
// was given these cases.
fn is_as_started(card: Scorecard, cases: [Case]) -> Bool {
  proved require card.summarizes(cases)
  claim succeeds and result

  tables = card.confusions()
  chosen = List.filled_by(tables.size - 1, i => tables[i].threshold)
  prove edges.are_valid(chosen)
  prove every threshold: F64 {
    card.thresholds().has(threshold) == (threshold == F64.infinity() or chosen.has(threshold))
  }

  prove Layout.chosen(chosen).is_used_by(card)
  started = card_of(:chosen(chosen), cases)
  proof scorecard.alike_cards_are_equal(card, started, cases)
  saved_and_read(card) == started
}

pub fn coarsened_is_as_started(layout: Layout, cases: [Case], chosen: [F64]) -> Bool {
  proved require layout.is_valid(),
    edges.are_valid(chosen),
    every edge in chosen { layout.has_edge(edge) }
  claim succeeds and result

  is_as_started(card_of(layout, cases).coarsened_to(chosen), cases)
}

pub fn grouped_is_as_started(layout: Layout, cases: [Case], groups: Int) -> Bool {
  proved require layout.is_valid(), groups >= 1
  claim succeeds and result

  is_as_started(card_of(layout, cases).in_groups(groups), cases)
}

pub fn combined_is_as_started(
  our_layout: Layout,
  ours: [Case],
  their_layout: Layout,
  theirs: [Case],
) -> Bool {
  proved require our_layout.is_valid(),
    their_layout.is_valid(),
    ours.size + theirs.size <= most_cases
  claim succeeds and result

  is_as_started(
    card_of(our_layout, ours).combined_with(card_of(their_layout, theirs)),
    ours + theirs,
  )
}

// What else may be done to a running scorecard while a day's cases are in it.
pub type Change = add(F64, Bool) | merge(Scorecard) | take_out(Scorecard)

fn is_accepted(edit card: Scorecard, change: Change) -> Bool {
  {
    match change {
      :add(probability, is_positive) => card.add(probability, is_positive)
      :merge(other) => card.merge(other)
      :take_out(other) => card.take_out(other)
    }
  } catch _ {
    return false
  }

  true
}

// Two copies of any scorecard, of any size, go through the same changes, but only one has had a day
// merged in. So long as both accept them, the day can be taken out again, and then they're equal.
pub fn is_as_if_never_merged(start: Scorecard, day: Scorecard, changes: [Change]) -> Bool {
  claim succeeds and result

  var running = copy start, without = copy start
  running.merge(day) catch _ { return true }
  for change in changes {
    invariant running.is_sum_of(without, day)

    if not is_accepted(edit running, change) { return true }
    if not is_accepted(edit without, change) { return true }
  }

  proof scorecard.a_part_can_be_taken_out(running, without, day)
  running.take_out(day)
  running == without
}

spec fn cases_of(days: [List<Case>]) -> [Case] { days.flat_map(day => day) }

// Each night a day is merged in and the oldest is taken out, for a window of any length. Every
// scorecard is saved and read back in between. There's no limit on the cases that pass through,
// only on those that are held at one time.
pub fn window(layout: Layout, days: [List<Case>], length: Int) -> Scorecard {
  proved require layout.is_valid(), length >= 0
  proved require every night in 0..days.size {
    cases_of(days[max(0, night - length)..night + 1]).size <= most_cases
  }

  claim succeeds and result.summarizes(cases_of(days[max(0, days.size - length)..]))
  claim succeeds and layout.is_used_by(result)

  var running = empty_card(layout)
  for night, day in days {
    invariant running.summarizes(cases_of(days[max(0, night - length)..night]))
    invariant identical(running.thresholds(), empty_card(layout).thresholds())

    oldest = max(0, night - length)
    prove identical(cases_of(days[oldest..night + 1]), cases_of(days[oldest..night]) + day)
    running.merge(saved_and_read(card_of(layout, day)))
    if night >= length {
      prove identical(
        cases_of(days[oldest..night + 1]),
        days[oldest] + cases_of(days[oldest + 1..night + 1]),
      )

      running.take_out(saved_and_read(card_of(layout, days[oldest])))
    }

    running = saved_and_read(running)
  }

  running
}
