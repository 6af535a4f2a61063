import json
import scorecard { Scorecard }
import ./samples { Sample, card_with }

const saved = `{"edges":{"starts":[0,0.5,1]},"bins":[`
  + `{"positives":0,"negatives":1,"predicted_ticks":"1152921504606846976"},`
  + `{"positives":2,"negatives":0,"predicted_ticks":"5764607523034234880"},`
  + `{"positives":0,"negatives":0,"predicted_ticks":"0"}],"positives":2,"negatives":1}`

test "the saved format stays the same" {
  card = card_with(2, positives: [0.5, 0.75], negatives: [0.25])
  expect json.encode(card) == saved
  expect json.decode<Scorecard>(saved) == card
}

test "a scorecard reads back as it was" (sample: Sample) {
  expect json.decode<Scorecard>(json.encode(sample.card())) == sample.card()
}

test "a scorecard that doesn't add up is refused, with the reason" {
  most = Int.max_value()
  (damaged, reason) = each(
    (saved.replace("[0,0.5,1]", "[0,1,1]"), "the edges must increase"),
    (saved.replace("[0,0.5,1]", "[0.1,0.5,1]"), "the edges must run from 0 to 1"),
    (saved.replace("[0,0.5,1]", "[]"), "the edges must run from 0 to 1"),
    (saved.replace("[0,0.5,1]", `[0,"NaN",1]`), "starts[1]"),
    (saved.replace("[0,0.5,1]", "[0,1]"), "there must be a bin for each edge"),
    (saved.replace(`"negatives":1}`, `"negatives":2}`), "the totals must match the bins"),
    (saved.replace(`"positives":0`, "\"positives\":{most}"), "the totals must match the bins"),
    (saved.replace(`"positives":2`, `"positives":-2`), "bins[1].positives"),
    (saved.replace(`"positives":2`, "\"positives\":{most}"), "there are too many cases"),
    (saved.replace(`"0"`, `"1"`), "the predictions must average between 0 and 1"),
    (saved.replace(`"0"`, `"-1"`), "the predictions must average between 0 and 1"),
  )

  _ = json.decode<Scorecard>(damaged) catch e {
    expect "{e}".contains(reason)
    return
  }

  panic("it was accepted")
}
