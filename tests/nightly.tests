// README.md's nightly step for a 30-day window.
import io
import json
import scorecard { Prices, Scorecard }
import sim
import system { FakeDisk }
import tasks
import ./cards { card_with }
import ./samples { Prediction }

with Fs, Disk, FileInfo, FileControl = FakeDisk.new()

type DayIsFinal { day: Int }

DayIsFinal is Shown {
  fn text(self) -> LogLine { "day {@day} is final, and was saved with other cases" }
}

fn read(file: Path) -> Scorecard { json.decode<Scorecard>(io.read(file)) }

// Whether this night, or a later one, has saved its window.
fn has_reached(day: Int) -> Bool {
  io.list_names(".").any(
    name => name.strip_prefix("window-")?.strip_suffix(".json")?.to_int() is some(n) and n >= day
  )
}

// Days are numbered from 1.
fn nightly(day: Int, today: Scorecard) -> Scorecard {
  // Runs take turns. One that returns, fails or is killed lets the next in.
  _turn = io.lock("nightly.lock")

  is_saved = io.exists("day-{day}.json")
  if is_saved and read("day-{day}.json") != today { fail DayIsFinal { day } }

  var window = copy today
  if day > 1 { window.merge(read("window-{day - 1}.json")) }
  if day > 30 { window.take_out(read("day-{day - 30}.json")) }

  // If the day's file has been removed, only its window can show that these cases are the same.
  if not is_saved and has_reached(day) and read("window-{day}.json") != window {
    fail DayIsFinal { day }
  }

  // The day is saved first, so that no window holds a day that could still change.
  io.save("day-{day}.json", json.encode(today))
  io.save("window-{day}.json", json.encode(window))
  window
}

fn cases_on(day: Int) -> Scorecard { card_with(10, [F64(day) / 100.0], [1.0 / F64(day)]) }

test "the nightly step keeps just the last 30 days, even if a night is run twice" {
  for day in 1..=65 {
    var rebuilt = Scorecard(10)
    for recent in max(1, day - 29)..=day { rebuilt.merge(cases_on(recent)) }
    for _ in 0..2 { expect nightly(day, cases_on(day)) == rebuilt }
  }
}

// Most days below have just these two cases, and some have a late positive too.
fn usual_day() -> Scorecard { card_with(10, [0.95], [0.05]) }
fn late_day(late: F64 = 0.95) -> Scorecard { card_with(10, [0.95, late], [0.05]) }

fn totals(window: Scorecard) -> (Int, Int) { (window.positives, window.negatives) }

// Runs these nights with the usual cases, in a window that holds no others.
fn run_usual_nights(first: Int, last: Int) {
  for day in first..=last {
    expect totals(nightly(day, usual_day())) == (min(day, 30), min(day, 30))
  }
}

// Runs a night, and returns its message if it fails.
fn refusal(day: Int, today: Scorecard) -> Text? {
  _ = nightly(day, today) catch error { return "{error}" }
  none
}

fn is_refused_as_final(day: Int, today: Scorecard) -> Bool {
  refusal(day, today) == "day {day} is final, and was saved with other cases"
}

fn saved_files() -> Map<Text, List<u8>> {
  var files = copy Fs.files
  files.retain((name, _) => name.ends_with(".json"))
  files
}

test "an earlier night is refused with any other scorecard, and later windows are right" {
  run_usual_nights(1, 2)
  before = saved_files()
  for other in [late_day(), late_day(0.35), card_with(10, [0.96], [0.05]), Scorecard(10)] {
    expect is_refused_as_final(1, other)
    expect saved_files() == before
  }

  run_usual_nights(3, 100)
}

test "the latest night is refused with a late case, whether or not the disk has room" {
  run_usual_nights(1, 10)
  before = saved_files()
  match each("room for the day alone", "full", "room") {
    "room for the day alone" => Fs.max_file_size = json.encode(late_day()).size
    "full" => Fs.fullness = :full
    else => {}
  }

  expect is_refused_as_final(10, late_day())
  expect saved_files() == before

  Fs.max_file_size = 1 << 30
  Fs.fullness = :not_full
  run_usual_nights(11, 100)
}

test "a saved day is named in the refusal, even if the night would fail for another reason" {
  run_usual_nights(1, 2)
  expect is_refused_as_final(2, card_with(20, [0.95], [0.05]))
  io.remove("window-1.json")
  expect is_refused_as_final(2, late_day())
}

test "of two runs of a night at once with different cases, just one succeeds" {
  run_usual_nights(1, 1)
  (usual, late) =
    simulate(only: [], () => tasks.all(() => refusal(2, usual_day()), () => refusal(2, late_day())))

  expect (usual is none) != (late is none)
  expect (usual else late) == "day 2 is final, and was saved with other cases"

  for day in 3..=30 { _ = nightly(day, usual_day()) }
  expect totals(nightly(31, usual_day())) == (if late is none { 31 } else { 30 }, 30)
  run_usual_nights(32, 32)
}

test "two runs of a night at once with the same cases both succeed" {
  run_usual_nights(1, 1)
  windows = simulate(only: [], () => tasks.map_index(2, _ => nightly(2, usual_day())))
  expect windows.map(totals) == [(2, 2), (2, 2)]
}

test "a night that's run again with the same cases gives the same window" {
  run_usual_nights(1, 40)
  before = saved_files()
  expect totals(nightly(5, usual_day())) == (5, 5)
  expect totals(nightly(35, usual_day())) == (30, 30)
  expect saved_files() == before
  run_usual_nights(41, 41)
}

test "a late case goes in the next night, and leaves the window with it" {
  run_usual_nights(1, 1)
  expect totals(nightly(2, late_day(0.35))) == (3, 2)
  for day in 3..=30 { _ = nightly(day, usual_day()) }
  expect totals(nightly(31, usual_day())) == (31, 30)
  run_usual_nights(32, 32)
}

test "a night that's run too early doesn't make its day final" {
  run_usual_nights(1, 1)
  expect nightly(3, usual_day()) fails io.Error { reason: :missing, .. }
  run_usual_nights(2, 2)
  expect totals(nightly(3, late_day())) == (4, 3)
}

test "days with no cases empty the window, once the last day that had any has left it" {
  prices = Prices { false_positive: 5, false_negative: 1 }
  run_usual_nights(1, 1)
  for day in 2..=29 { _ = nightly(day, Scorecard(10)) }

  window = nightly(30, Scorecard(10))
  best = window.cheapest(prices)
  expect totals(window) == (1, 1)
  expect (best.threshold, best.cost(prices)) == (0.9, 0)

  emptied = nightly(31, Scorecard(10))
  expect emptied == Scorecard(10) and emptied.ranking_score() is none
  expect emptied.cheapest(prices).threshold == F64.infinity()
}

test "a night with other edges saves nothing, and can be run again with the right ones" {
  run_usual_nights(1, 1)
  before = saved_files()
  expect nightly(2, card_with(20, [0.95], [0.05])) fails scorecard.CountError(:different_edges)
  expect saved_files() == before
  run_usual_nights(2, 2)
}

test "a day whose file was removed can't come back with other cases" {
  run_usual_nights(1, 31)
  io.remove("day-1.json")
  if each(false, true) { io.remove("window-1.json") }
  before = saved_files()
  expect try_night(1, late_day()) is none

  // This would take the new day 1 out of a window that holds the old one.
  expect try_night(31, usual_day()) is none
  expect saved_files() == before
  run_usual_nights(32, 32)
}

test "a day whose file was removed can be saved again with the same cases" {
  run_usual_nights(1, 10)
  before = saved_files()
  day = each(5, 10)
  io.remove("day-{day}.json")
  expect is_refused_as_final(day, late_day())
  run_usual_nights(day, day)
  expect saved_files() == before
}

test "removing both of the latest night's files undoes it" {
  run_usual_nights(1, 10)
  io.remove("day-10.json")
  io.remove("window-10.json")
  expect totals(nightly(10, late_day())) == (11, 10)
}

type Cut = failed_call | killed | power_lost(Int)

// A night makes fewer calls to the disk than this.
const most_calls = 60

test "a night that's cut short at any point is finished by running it again" {
  set_time_limit(120s)
  run_usual_nights(1, 9)
  cut = each(Cut.failed_call, :killed, :power_lost(0), :power_lost(1))
  point = each(0..=most_calls)
  if cut == :failed_call { Fs.failing_calls = [point] } else { Fs.power_loss_after = point }
  window = try_night(10, usual_day())
  if point == most_calls { expect window is not none }  // So no point was left out.

  Fs.failing_calls = []
  match cut {
    :failed_call => {}
    :killed => Fs.kill_process()
    :power_lost(seed) => Fs.restart(seed)
  }

  Fs.power_loss_after = -1
  if try_night(11, usual_day()) is some(next) { expect totals(next) == (11, 11) }
  run_usual_nights(10, 100)
}

test "a night whose day was saved can be finished from that day's file" {
  run_usual_nights(1, 9)
  Fs.max_file_size = json.encode(late_day()).size
  expect nightly(10, late_day()) fails io.Error { reason: :too_large, .. }

  Fs.max_file_size = 1 << 30
  expect nightly(11, usual_day()) fails io.Error { reason: :missing, .. }
  expect is_refused_as_final(10, usual_day())
  expect totals(nightly(10, read("day-10.json"))) == (11, 10)
  expect totals(nightly(11, usual_day())) == (12, 11)
}

test "a night fails while the oldest day's file is damaged, and runs once it's put back" {
  run_usual_nights(1, 30)
  whole = io.read("day-1.json")
  io.save("day-1.json", whole[..100])
  before = saved_files()
  expect nightly(31, usual_day()) fails json.Error(_)
  expect saved_files() == before

  io.save("day-1.json", whole)
  run_usual_nights(31, 31)
}

// What a window should hold, rebuilt from each day as it was first saved.
fn window_of(days: [Scorecard], night: Int) -> Scorecard {
  var window = Scorecard(10)
  for day in days[max(0, night - 30)..night] { window.merge(day) }
  window
}

// Runs nights that each have cases of their own, and returns their days.
fn run_first_nights(count: Size) -> List<Scorecard> {
  days = List.filled_by(count, i => cases_on(i + 1))
  for i, today in days { _ = nightly(i + 1, today) }
  days
}

fn try_night(day: Int, today: Scorecard) -> Scorecard? {
  nightly(day, today) catch _ { none }
}

test "the step carries on from just the last window and the last 30 days, with no lock file" {
  var days = List.filled_by(40, i => cases_on(i + 1))
  for day in 11..=40 { io.save("day-{day}.json", json.encode(days[day - 1])) }
  io.save("window-40.json", json.encode(window_of(days, 40)))

  expect is_refused_as_final(40, late_day())
  for day in 41..=75 {
    days.push(cases_on(day))
    expect nightly(day, cases_on(day)) == window_of(days, day)
    io.remove("day-{day - 30}.json")
    io.remove("window-{day - 1}.json")
  }
}

test "a window that's wrong is mended by rebuilding it from its days' files" {
  var days = run_first_nights(40)
  days[19] = late_day()
  io.save("day-20.json", json.encode(days[19]))

  var rebuilt = Scorecard(10)
  for day in 11..=40 { rebuilt.merge(read("day-{day}.json")) }
  io.save("window-40.json", json.encode(rebuilt))

  for day in 41..=55 {
    days.push(cases_on(day))
    expect nightly(day, cases_on(day)) == window_of(days, day)
  }
}

// Which night to run, when some have been finished.
table Night | ahead: Int {
  just_left | -30
  oldest    | -29
  previous  | -1
  latest    | 0
  next      | 1
  too_early | 2
}

type Cases = same | late(Prediction) | empty

fn Cases.on(self, day: Int) -> Scorecard {
  var card = cases_on(day)
  match self {
    :same => {}
    :late(prediction) => card.add(prediction.value(), true)
    :empty => return Scorecard(10)
  }

  card
}

type Finished = Int where 0 <= it <= 33
type DiskCall = Int where 0 <= it <= 60
type OldFiles = days | windows
data Run { removed_first: OldFiles?, night: Night, cases: Cases, failing_call: DiskCall? }
type Runs = List<Run> where it.size <= 12

// Removes files that README.md says later nights don't need.
fn OldFiles.remove(self, finished: Int) {
  (kind, last) = match self {
    :days => ("day", finished - 30)
    :windows => ("window", finished - 1)
  }

  for day in 1..=last { _ = Fs.files.swap_remove("{kind}-{day}.json") }
}

fn has_files_for(day: Int) -> Bool {
  (day <= 1 or io.exists("window-{day - 1}.json"))
    and (day <= 30 or io.exists("day-{day - 30}.json"))
}

test "every window holds its last 30 days as first saved, however nights are repeated or fail" (
  start: Finished,
  runs: Runs,
) {
  set_time_limit(120s)
  var days = run_first_nights(start), finished: Int = start
  for run in runs {
    if run.removed_first is some(files) { files.remove(finished) }
    day = max(1, finished + run.night.ahead)
    today = run.cases.on(day)
    before = saved_files()

    // A day that was saved has to be the same, and a file of its night has to show that.
    is_on_file = io.exists("day-{day}.json") or io.exists("window-{day}.json")
    may_run = day <= finished + 1
      and has_files_for(day)
      and (day > days.size or (days[day - 1] == today and is_on_file))

    if run.failing_call is some(call) { Fs.failing_calls = [call] }
    window = try_night(day, today)
    Fs.failing_calls = []

    if not may_run {
      expect window is none and saved_files() == before
      continue
    }

    // A run that fails may have saved the day, or both files.
    if day > days.size and io.exists("day-{day}.json") { days.push(today) }
    if day > finished and io.exists("window-{day}.json") { finished = day }
    if window is not none or run.failing_call is none { expect window == window_of(days, day) }
  }

  // Some mistakes only show when their day leaves the window.
  last = days.size + 30
  while days.size < last { days.push(cases_on(days.size + 1)) }
  for day in finished + 1..=last { expect nightly(day, days[day - 1]) == window_of(days, day) }
}

// Whether runs that were made one at a time, in this order, would give these windows and leave the
// files that are there now. Each run is a day and its scorecard.
fn is_explained_by(
  order: [Int],
  take days: List<Scorecard>,
  runs: [(Int, Scorecard)],
  windows: [Scorecard?],
) -> Bool {
  for i in order {
    (day, today) = runs[i]
    if day == days.size + 1 { days.push(today) }
    expected: Scorecard? = if days.get(day - 1) == today { window_of(days, day) } else { none }
    if windows[i] != expected { return false }
  }

  for i, today in days {
    if read("day-{i + 1}.json") != today { return false }
    if read("window-{i + 1}.json") != window_of(days, i + 1) { return false }
  }

  saved_files().size == 2 * days.size
}

// Overlapping runs are of the latest night or the next two, so that they often meet.
type Ahead = Int where 0 <= it <= 2

const orders = [[0, 1, 2], [0, 2, 1], [1, 0, 2], [1, 2, 0], [2, 0, 1], [2, 1, 0]]

test "any runs that overlap end as if one had followed another" (
  start: Finished,
  draws: [(Ahead, Cases); 3],
) {
  set_time_limit(120s)
  days = run_first_nights(start)
  runs = draws.map(((ahead, cases)) => {
    day = max(1, start + ahead)
    (day, cases.on(day))
  })

  windows = simulate(only: [], () => tasks.map(runs, ((day, today)) => try_night(day, today)))
  expect orders.any(order => is_explained_by(order, days, runs, windows))
}

test "whatever fails while runs overlap, each window holds the days that end up saved" {
  set_time_limit(120s)
  _ = run_first_nights(1)
  runs = [(2, cases_on(2)), (2, late_day()), (3, cases_on(3))]
  windows =
    simulate(() => tasks.map(runs, ((day, today)) => sim.with_crashes(() => try_night(day, today))))

  Fs.restart(Sim.below(9))  // The power fails, and some or all of what wasn't synced is lost.

  // Finish each night as README.md says to.
  var days = List<Scorecard>()
  for day in 1..=3 {
    today = if io.exists("day-{day}.json") { read("day-{day}.json") } else { usual_day() }
    days.push(today)
    expect nightly(day, today) == window_of(days, day)
  }

  for i, (day, today) in runs {
    if windows[i] is some(window) {
      expect days[day - 1] == today and window == window_of(days, day)
    }
  }
}
