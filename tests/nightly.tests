// README.md's nightly step for a 30-day window.
import io
import json
import scorecard { Scorecard }
import system { FakeDisk }
import ./samples { card_with }

with Fs, Disk, FileInfo, FileControl = FakeDisk.new()

fn read(file: Path) -> Scorecard { json.decode<Scorecard>(io.read(file)) }

// Days are numbered from 1. No file is both read and written, so a night can safely be run again.
fn nightly(day: Int, today: Scorecard) -> Scorecard {
  var window = copy today
  if day > 1 { window.merge(read("window-{day - 1}.json")) }
  if day > 30 { window.take_out(read("day-{day - 30}.json")) }

  io.save("day-{day}.json", json.encode(today))
  io.save("window-{day}.json", json.encode(window))
  window
}

fn cases_on(day: Int) -> Scorecard { card_with(10, [F64(day) / 100.0], [1.0 / F64(day)]) }

test "the nightly step keeps just the last 30 days, even if a night is run twice" {
  for day in 1..=65 {
    var rebuilt = Scorecard(10)
    for recent in max(1, day - 29)..=day { rebuilt.merge(cases_on(recent)) }
    for _ in 0..2 { expect nightly(day, cases_on(day)) == rebuilt }
  }
}
