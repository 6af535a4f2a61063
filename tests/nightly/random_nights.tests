// Generated histories that repeat nights, remove old files and make disk calls fail.
import io
import system { FakeDisk }
import ./helpers {
  Cases, Finished, cases_on, most_calls, run_first_nights, saved_files, try_night, window_of,
}
import ./step { nightly }

with Fs, Disk, FileInfo, FileControl = FakeDisk.new()

// Which night to run, when some have been finished.
table Night | ahead: Int {
  just_left | -30
  oldest    | -29
  previous  | -1
  latest    | 0
  next      | 1
  too_early | 2
}

type DiskCall = Int where 0 <= it <= most_calls
type OldFiles = days | windows
data Run { removed_first: OldFiles?, night: Night, cases: Cases, failing_call: DiskCall? }
type Runs = List<Run> where it.size <= 12

// Removes files that README.md says later nights don't need.
fn OldFiles.remove(self, finished: Int) {
  (kind, last) = match self {
    :days => ("day", finished - 30)
    :windows => ("window", finished - 1)
  }

  for day in 1..=last { _ = Fs.files.swap_remove("{kind}-{day}.json") }
}

fn has_files_for(day: Int) -> Bool {
  (day <= 1 or io.exists("window-{day - 1}.json"))
    and (day <= 30 or io.exists("day-{day - 30}.json"))
}

test "every window holds its last 30 days as first saved, however nights are repeated or fail" (
  start: Finished,
  runs: Runs,
) {
  set_time_limit(120s)
  var days = run_first_nights(start), finished: Int = start
  for run in runs {
    if run.removed_first is some(files) { files.remove(finished) }
    day = max(1, finished + run.night.ahead)
    today = run.cases.on(day)
    before = saved_files()

    // A day that was saved has to be the same, and a file of its night has to show that.
    is_on_file = io.exists("day-{day}.json") or io.exists("window-{day}.json")
    may_run = day <= finished + 1
      and has_files_for(day)
      and (day > days.size or (days[day - 1] == today and is_on_file))

    if run.failing_call is some(call) { Fs.failing_calls = [call] }
    window = try_night(day, today).window()
    Fs.failing_calls = []

    if not may_run {
      expect window is none and saved_files() == before
      continue
    }

    // A run that fails may have saved the day, or both files.
    if day > days.size and io.exists("day-{day}.json") { days.push(today) }
    if day > finished and io.exists("window-{day}.json") { finished = day }
    if window is not none or run.failing_call is none { expect window == window_of(days, day) }
  }

  // Some mistakes only show when their day leaves the window.
  last = days.size + 30
  while days.size < last { days.push(cases_on(days.size + 1)) }
  for day in finished + 1..=last { expect nightly(day, days[day - 1]) == window_of(days, day) }
}
