import json
import scorecard { Bounds, Case, Scorecard }
import ./cards { add_many, card_with, saved_and_read }
import ./samples { Sample }

const saved = `{"edges":{"starts":[0,0.5,1]},"bins":[`
  + `{"positives":0,"negatives":1,"predicted_ticks":"1152921504606846976"},`
  + `{"positives":2,"negatives":0,"predicted_ticks":"5764607523034234880"},`
  + `{"positives":0,"negatives":0,"predicted_ticks":"0"}],"positives":2,"negatives":1}`

// Returns why a scorecard can't be read, or none if it can.
fn refusal(text: Str) -> Text? {
  _ = json.decode<Scorecard>(text) catch e { return "{e}" }
  none
}

test "the saved format stays the same" {
  card = card_with(2, positives: [0.5, 0.75], negatives: [0.25])
  expect json.encode(card) == saved
  expect json.decode<Scorecard>(saved) == card
}

test "a scorecard that an earlier version saved keeps its text, and gives its bounds" {
  older = `{"edges":{"starts":[0,0.5,1]},"bins":[`
    + `{"positives":1,"negatives":1,"predicted_ticks":"2305843009213693952"},`
    + `{"positives":1,"negatives":0,"predicted_ticks":"3458764513820540928"},`
    + `{"positives":0,"negatives":0,"predicted_ticks":"0"}],"positives":2,"negatives":1}`
  card = json.decode<Scorecard>(older)
  expect json.encode(card) == older
  expect card.ranking_score() == Bounds { low: 0.5, high: 1 }
}

test "a scorecard reads back as it was" (sample: Sample) {
  expect saved_and_read(sample.card()) == sample.card()
}

test "a scorecard that doesn't add up is refused, with the reason" {
  most = Int.max_value()
  (damaged, reason) = each(
    (saved.replace("[0,0.5,1]", "[0,1,1]"), "the edges must increase"),
    (saved.replace("[0,0.5,1]", "[0.1,0.5,1]"), "the edges must run from 0 to 1"),
    (saved.replace("[0,0.5,1]", "[]"), "the edges must run from 0 to 1"),
    (saved.replace("[0,0.5,1]", `[0,"NaN",1]`), "starts[1]"),
    (saved.replace("[0,0.5,1]", "[0,1]"), "there must be a bin for each edge"),
    (saved.replace(`"negatives":1}`, `"negatives":2}`), "the totals must match the bins"),
    (saved.replace(`"positives":0`, "\"positives\":{most}"), "the totals must match the bins"),
    (saved.replace(`"positives":2`, `"positives":-2`), "bins[1].positives"),
    (saved.replace(`"positives":2`, "\"positives\":{most}"), "there are too many cases"),
    (saved.replace(`"0"`, `"1"`), "the predictions must average between 0 and 1"),
    (saved.replace(`"0"`, `"-1"`), "the predictions must average between 0 and 1"),
  )

  expect refusal(damaged) is some(message) and message.contains(reason)
}

test "a saved scorecard that's cut short, or lacks a field, is refused" {
  for size in 0..saved.size { expect refusal(saved[..size]) is not none }

  field = each(`"positives":0,`, `,"predicted_ticks":"0"`, `,"positives":2,"negatives":1`)
  expect refusal(saved.replace(field, "")) is not none
}

test "a bin whose predictions belong in another is refused" {
  damaged = each(
    saved.replace("1152921504606846976", "4611686018427387904"),  // 1 is above the first bin.
    saved.replace("1152921504606846976", "2305843009213693952"),  // So is its edge, 0.5.
    saved.replace("5764607523034234880", "0"),
    saved.replace("[0,0.5,1]", "[0,0.25,1]"),
    saved.replace("[0,0.5,1]", "[0,0.75,1]"),
  )

  expect refusal(damaged) is some(message)
    and message.contains("each bin's predictions must be between its edges")
}

test "a bin may hold its lowest or its highest predictions, and not one tick more" {
  var card = Scorecard.with_edges([0.0001, 0.5])
  (probability, ticks, outward) = each(
    (0.00009999999999999999, 461_168_601_842_738, 1),
    (0.0001, 461_168_601_842_738, -1),
    (0.49999999999999994, (1 << 61) - 256, 1),
    (0.5, 1 << 61, -1),
    (0.9999999999999999, (1 << 62) - 512, 1),
    (1.0, 1 << 62, -1),
  )
  count = each(1, 3)
  for _ in 0..count { card.add(probability, true) }

  text = json.encode(card)
  sum = i128(ticks) * count
  expect json.decode<Scorecard>(text) == card
  expect refusal(text.replace("\"{sum}\"", "\"{sum + outward}\"")) is some(message)
    and message.contains("each bin's predictions must be between its edges")
}

test "a full scorecard reads back as it was" {
  var card = Scorecard(2)
  probability = each(0.0, 0.49999999999999994, 0.5, 0.9999999999999999, 1.0)
  add_many(edit card, Case { probability, is_positive: each(true, false) }, Int.max_value())
  expect saved_and_read(card) == card
}
