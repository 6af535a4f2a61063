// The days that the nightly step is tested with, and ways to run it and look at what it saved.
import scorecard { Scorecard }
import system { FakeDisk }
import ../cards { card_with }
import ../samples { Prediction }
import ./step { nightly }

with Fs, Disk, FileInfo, FileControl = FakeDisk.new()

// Most tests' days have just these two cases, and some have a late positive too.
pub fn usual_day() -> Scorecard { card_with(10, [0.95], [0.05]) }
pub fn late_day(late: F64 = 0.95) -> Scorecard { card_with(10, [0.95, late], [0.05]) }

// These differ from day to day, so that a window shows which days it holds.
pub fn cases_on(day: Int) -> Scorecard { card_with(10, [F64(day) / 100.0], [1.0 / F64(day)]) }

pub fn first_days(count: Size) -> List<Scorecard> { List.filled_by(count, i => cases_on(i + 1)) }

// What a generated run brings for its day.
pub type Cases = same | late(Prediction) | empty

pub fn Cases.on(self, day: Int) -> Scorecard {
  var card = cases_on(day)
  match self {
    :same => {}
    :late(prediction) => card.add(prediction.value(), true)
    :empty => return Scorecard(10)
  }

  card
}

// How many nights a generated history starts with. It's enough for the window to have filled.
pub type Finished = Int where 0 <= it <= 33

// A night makes fewer calls to the disk than this.
pub const most_calls = 60

// What a window should hold, rebuilt from each day as it was first saved.
pub fn window_of(days: [Scorecard], night: Int) -> Scorecard {
  var window = Scorecard(10)
  for day in days[max(0, night - 30)..night] { window.merge(day) }
  window
}

pub fn totals(window: Scorecard) -> (Int, Int) { (window.positives, window.negatives) }

pub fn saved_files() -> Map<Text, List<u8>> {
  var files = copy Fs.files
  files.retain((name, _) => name.ends_with(".json"))
  files
}

// Runs these nights with the usual cases, in a window that holds no others.
pub fn run_usual_nights(first: Int, last: Int) {
  for day in first..=last {
    expect totals(nightly(day, usual_day())) == (min(day, 30), min(day, 30))
  }
}

// Runs nights that each have cases of their own, and returns their days.
pub fn run_first_nights(count: Size) -> List<Scorecard> {
  days = first_days(count)
  for i, today in days { _ = nightly(i + 1, today) }
  days
}

pub type Outcome = succeeded(Scorecard) | failed(Text)

// Runs a night that may fail.
pub fn try_night(day: Int, today: Scorecard) -> Outcome {
  window = nightly(day, today) catch error { return :failed("{error}") }
  :succeeded(window)
}

pub fn Outcome.window(self) -> Scorecard? {
  if self is :succeeded(window) { window } else { none }
}

pub fn Outcome.says_final(self, day: Int) -> Bool {
  self == :failed("day {day} is final, and was saved with other cases")
}
