import system { FakeLog, FakeStdout }

test "the demo's bounds hold the score that theory gives" {
  set_time_limit(120s)
  var stdout = FakeStdout.new()
  code = with Console = edit stdout, Log = FakeLog.new() { main() }
  report = stdout.out.utf8_lossy()
  expect code == 0

  // For two normal curves whose means are two deviations apart, it's 0.921.
  expect report.contains("The ranking score is between 0.895 and 0.937.")
  expect report.contains("It's cheapest to flag from 0.8, at a cost of 355546.")
}
