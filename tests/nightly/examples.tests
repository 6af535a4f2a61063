// Nights that run one at a time, on a disk that works.
import io
import json
import scorecard { Prices, Scorecard }
import system { FakeDisk }
import ../cards { card_with }
import ./helpers {
  cases_on, first_days, late_day, run_first_nights, run_usual_nights, saved_files, totals,
  try_night, usual_day, window_of,
}
import ./step { nightly, read }

with Fs, Disk, FileInfo, FileControl = FakeDisk.new()

test "the nightly step keeps just the last 30 days, even if a night is run twice" {
  days = first_days(65)
  for day in 1..=65 {
    for _ in 0..2 { expect nightly(day, cases_on(day)) == window_of(days, day) }
  }
}

test "an earlier night is refused with any other scorecard, and later windows are right" {
  run_usual_nights(1, 2)
  before = saved_files()
  for other in [late_day(), late_day(0.35), card_with(10, [0.96], [0.05]), Scorecard(10)] {
    expect try_night(1, other).says_final(1)
    expect saved_files() == before
  }

  run_usual_nights(3, 100)
}

test "a saved day is named in the refusal, even if the night would fail for another reason" {
  run_usual_nights(1, 2)
  expect try_night(2, card_with(20, [0.95], [0.05])).says_final(2)
  io.remove("window-1.json")
  expect try_night(2, late_day()).says_final(2)
}

test "a night that's run again with the same cases gives the same window" {
  run_usual_nights(1, 40)
  before = saved_files()
  expect totals(nightly(5, usual_day())) == (5, 5)
  expect totals(nightly(35, usual_day())) == (30, 30)
  expect saved_files() == before
  run_usual_nights(41, 41)
}

test "a late case goes in the next night, and leaves the window with it" {
  run_usual_nights(1, 1)
  expect totals(nightly(2, late_day(0.35))) == (3, 2)
  for day in 3..=30 { _ = nightly(day, usual_day()) }
  expect totals(nightly(31, usual_day())) == (31, 30)
  run_usual_nights(32, 32)
}

test "a night that's run too early doesn't make its day final" {
  run_usual_nights(1, 1)
  expect nightly(3, usual_day()) fails io.Error { reason: :missing, .. }
  run_usual_nights(2, 2)
  expect totals(nightly(3, late_day())) == (4, 3)
}

test "days with no cases empty the window, once the last day that had any has left it" {
  prices = Prices { false_positive: 5, false_negative: 1 }
  run_usual_nights(1, 1)
  for day in 2..=29 { _ = nightly(day, Scorecard(10)) }

  window = nightly(30, Scorecard(10))
  best = window.cheapest(prices)
  expect totals(window) == (1, 1)
  expect (best.threshold, best.cost(prices)) == (0.9, 0)

  emptied = nightly(31, Scorecard(10))
  expect emptied == Scorecard(10) and emptied.ranking_score() is none
  expect emptied.cheapest(prices).threshold == F64.infinity()
}

test "a night with other edges saves nothing, and can be run again with the right ones" {
  run_usual_nights(1, 1)
  before = saved_files()
  expect nightly(2, card_with(20, [0.95], [0.05])) fails scorecard.CountError(:different_edges)
  expect saved_files() == before
  run_usual_nights(2, 2)
}

test "a day whose file was removed can't come back with other cases" {
  run_usual_nights(1, 31)
  io.remove("day-1.json")
  if each(false, true) { io.remove("window-1.json") }
  before = saved_files()
  expect try_night(1, late_day()).window() is none

  // This would take the new day 1 out of a window that holds the old one.
  expect try_night(31, usual_day()).window() is none
  expect saved_files() == before
  run_usual_nights(32, 32)
}

test "a day whose file was removed can be saved again with the same cases" {
  run_usual_nights(1, 10)
  before = saved_files()
  day = each(5, 10)
  io.remove("day-{day}.json")
  expect try_night(day, late_day()).says_final(day)
  run_usual_nights(day, day)
  expect saved_files() == before
}

test "removing both of the latest night's files undoes it" {
  run_usual_nights(1, 10)
  io.remove("day-10.json")
  io.remove("window-10.json")
  expect totals(nightly(10, late_day())) == (11, 10)
}

test "the step carries on from just the last window and the last 30 days, with no lock file" {
  var days = first_days(40)
  for day in 11..=40 { io.save("day-{day}.json", json.encode(days[day - 1])) }
  io.save("window-40.json", json.encode(window_of(days, 40)))

  expect try_night(40, late_day()).says_final(40)
  for day in 41..=75 {
    days.push(cases_on(day))
    expect nightly(day, cases_on(day)) == window_of(days, day)
    io.remove("day-{day - 30}.json")
    io.remove("window-{day - 1}.json")
  }
}

test "a window that's wrong is mended by rebuilding it from its days' files" {
  var days = run_first_nights(40)
  days[19] = late_day()
  io.save("day-20.json", json.encode(days[19]))

  var rebuilt = Scorecard(10)
  for day in 11..=40 { rebuilt.merge(read("day-{day}.json")) }
  io.save("window-40.json", json.encode(rebuilt))

  for day in 41..=55 {
    days.push(cases_on(day))
    expect nightly(day, cases_on(day)) == window_of(days, day)
  }
}
