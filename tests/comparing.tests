import scorecard { Scorecard }
import ./cards { saved_and_read }

data Model { name: Text, card: Scorecard }

test "a user can compare scorecards, and records that hold one" {
  var card = Scorecard(2)
  card.add(0.7, true)
  copied = saved_and_read(card)
  expect copied == card and card != Scorecard(2)
  expect Model { name: "spam", card: copied } == Model { name: "spam", card }
}
