// Judges a made-up spam filter. Two mail servers each count a million messages finely, and send
// their scorecards to be merged. The tables are coarsened afterwards, so that they're short enough
// to read.
import json
import random
import scorecard { Prices, Scorecard }
import unicode

// Losing a real message is twice as bad as letting spam through.
const prices = Prices { false_positive: 2, false_negative: 1 }

// Returns one server's scorecard, as JSON.
fn run_server(seed: u64) -> Text {
  var rng = random.new(seed), card = Scorecard.with_crowded_edges(digits: 2, places: 9)
  for _ in 0..1_000_000 {
    is_spam = rng.chance(0.3)
    evidence = rng.normal() + if is_spam { 1.0 } else { -1.0 }

    // This filter is too quick to suspect, which the calibration will show.
    card.add(1.0 / (1.0 + (-2.0 * evidence).exp()), is_spam)
  }

  json.encode(card)
}

fn percent(ratio: F64?) -> Text {
  if ratio is some(share) { "{(share * 100.0).to_fixed(1)}%" } else { "undefined" }
}

fn print_table(rows: [List<Text>]) {
  Console.print(unicode.format_table(rows, rows[0].map(_ => unicode.Align.right)))
}

fn print_thresholds(card: Scorecard) {
  var rows: List<List<Text>> = [
    ["flag from", "spam missed", "mail lost", "precision", "recall", "cost"],
  ]
  for row in card.confusions() {
    rows.push([
      "{row.threshold}",
      "{row.false_negatives}",
      "{row.false_positives}",
      percent(row.precision()),
      percent(row.recall()),
      "{row.cost(prices)}",
    ])
  }

  print_table(rows)
}

fn print_calibration(card: Scorecard) {
  var rows: List<List<Text>> = [["group from", "messages", "predicted", "observed"]]
  for bin in card.calibration() {
    rows.push(["{bin.low}", "{bin.count}", percent(bin.predicted), percent(bin.observed)])
  }

  print_table(rows)
}

fn print_verdict(card: Scorecard) {
  if card.ranking_score() is some(bounds) {
    // Rounding outward keeps the true score between them.
    low = bounds.low.round(3, :floor) else panic("a score is at most 1")
    high = bounds.high.round(3, :ceiling) else panic("a score is at most 1")
    Console.print("The ranking score is between {F64(low)} and {F64(high)}.")
  }

  best = card.cheapest(prices)
  Console.print("It's cheapest to flag from {best.threshold}, at a cost of {best.cost(prices)}.")

  floor = card.cost_floor(prices)
  if floor.bin is some(bin) {
    Console.print("The cost floor is {floor.cost}, in the bin from {bin.low} to {bin.high}.")
  } else {
    Console.print("No threshold could have cost less.")
  }
}

fn main() {
  var card = json.decode<Scorecard>(run_server(1))
  card.merge(json.decode<Scorecard>(run_server(2)))
  Console.print("Of {card.total()} messages, {card.positives} were spam.\n")

  tenths = card.coarsened_to([0.1, 0.2, 0.3, 0.4, 0.5, 0.6, 0.7, 0.8, 0.9])
  print_thresholds(tenths)
  print_calibration(card.in_groups(10))

  Console.print("With an edge at each tenth:")
  print_verdict(tenths)
  Console.print("\nWith all the crowded edges:")
  print_verdict(card)
}
