// A copy of README.md's nightly step, for the other files here to run on a fake disk.
//
// Everything below the imports must match README.md letter for letter, apart from `pub` and
// README.md's `main`. test/nightly.sh fails if it doesn't, so change both together.
import io
import json
import scorecard { Scorecard }

type DayIsFinal { day: Int }

DayIsFinal is Shown {
  fn text(self) -> LogLine { "day {@day} is final, and was saved with other cases" }
}

pub fn read(file: Path) -> Scorecard { json.decode<Scorecard>(io.read(file)) }

// Whether this night, or a later one, has saved its window.
fn has_reached(day: Int) -> Bool {
  io.list_names(".").any(
    name => name.strip_prefix("window-")?.strip_suffix(".json")?.to_int() is some(n) and n >= day
  )
}

// Days are numbered from 1.
pub fn nightly(day: Int, today: Scorecard) -> Scorecard {
  // Runs take turns. One that returns, fails or is killed lets the next in.
  _turn = io.lock("nightly.lock")

  is_saved = io.exists("day-{day}.json")
  if is_saved and read("day-{day}.json") != today { fail DayIsFinal { day } }

  var window = copy today
  if day > 1 { window.merge(read("window-{day - 1}.json")) }
  if day > 30 { window.take_out(read("day-{day - 30}.json")) }

  // If the day's file has been removed, only its window can show that these cases are the same.
  if not is_saved and has_reached(day) and read("window-{day}.json") != window {
    fail DayIsFinal { day }
  }

  // The day is saved first, so that no window holds a day that could still change.
  io.save("day-{day}.json", json.encode(today))
  io.save("window-{day}.json", json.encode(window))
  window
}
