// Runs of the nightly step that overlap, in many orders.
import io
import scorecard { Scorecard }
import sim
import system { FakeDisk }
import tasks
import ./helpers {
  Cases, Finished, cases_on, late_day, run_first_nights, run_usual_nights, saved_files, totals,
  try_night, usual_day, window_of,
}
import ./step { nightly, read }

with Fs, Disk, FileInfo, FileControl = FakeDisk.new()

test "of two runs of a night at once with different cases, just one succeeds" {
  run_usual_nights(1, 1)
  (usual, late) = simulate(
    only: [],
    () => tasks.all(() => try_night(2, usual_day()), () => try_night(2, late_day())),
  )

  is_late_first = late.window() is not none
  expect (usual.window() is none) == is_late_first
  expect (if is_late_first { usual } else { late }).says_final(2)

  for day in 3..=30 { _ = nightly(day, usual_day()) }
  expect totals(nightly(31, usual_day())) == (if is_late_first { 31 } else { 30 }, 30)
  run_usual_nights(32, 32)
}

test "two runs of a night at once with the same cases both succeed" {
  run_usual_nights(1, 1)
  windows = simulate(only: [], () => tasks.map_index(2, _ => nightly(2, usual_day())))
  expect windows.map(totals) == [(2, 2), (2, 2)]
}

// Whether runs that were made one at a time, in this order, would give these windows and leave the
// files that are there now. Each run is a day and its scorecard.
fn is_explained_by(
  order: [Int],
  take days: List<Scorecard>,
  runs: [(Int, Scorecard)],
  windows: [Scorecard?],
) -> Bool {
  for i in order {
    (day, today) = runs[i]
    if day == days.size + 1 { days.push(today) }
    expected: Scorecard? = if days.get(day - 1) == today { window_of(days, day) } else { none }
    if windows[i] != expected { return false }
  }

  for i, today in days {
    if read("day-{i + 1}.json") != today { return false }
    if read("window-{i + 1}.json") != window_of(days, i + 1) { return false }
  }

  saved_files().size == 2 * days.size
}

// Overlapping runs are of the latest night or the next two, so that they often meet.
type Ahead = Int where 0 <= it <= 2

const orders = [[0, 1, 2], [0, 2, 1], [1, 0, 2], [1, 2, 0], [2, 0, 1], [2, 1, 0]]

test "any runs that overlap end as if one had followed another" (
  start: Finished,
  draws: [(Ahead, Cases); 3],
) {
  set_time_limit(120s)
  days = run_first_nights(start)
  runs = draws.map(((ahead, cases)) => {
    day = max(1, start + ahead)
    (day, cases.on(day))
  })

  windows =
    simulate(only: [], () => tasks.map(runs, ((day, today)) => try_night(day, today).window()))
  expect orders.any(order => is_explained_by(order, days, runs, windows))
}

test "whatever fails while runs overlap, each window holds the days that end up saved" {
  set_time_limit(120s)
  _ = run_first_nights(1)
  runs = [(2, cases_on(2)), (2, late_day()), (3, cases_on(3))]
  windows = simulate(
    () => tasks.map(runs, ((day, today)) => sim.with_crashes(() => try_night(day, today).window()))
  )

  Fs.restart(Sim.below(9))  // The power fails, and some or all of what wasn't synced is lost.

  // Finish each night as README.md says to.
  var days = List<Scorecard>()
  for day in 1..=3 {
    today = if io.exists("day-{day}.json") { read("day-{day}.json") } else { usual_day() }
    days.push(today)
    expect nightly(day, today) == window_of(days, day)
  }

  for i, (day, today) in runs {
    if windows[i] is some(window) {
      expect days[day - 1] == today and window == window_of(days, day)
    }
  }
}
