import system { FakeLog, FakeStdout }

test "the demo's bounds hold the score that theory gives, and it shows the floor and groups" {
  set_time_limit(120s)
  var stdout = FakeStdout.new()
  code = with Console = edit stdout, Log = FakeLog.new() { main() }
  report = stdout.out.utf8_lossy()
  expect code == 0

  // For two normal curves whose means are two deviations apart, it's 0.921.
  expect report.contains("The ranking score is between 0.895 and 0.937.")
  expect report.contains("It's cheapest to flag from 0.8, at a cost of 355546.")
  expect report.contains("The cost floor is 278404, in the bin from 0.8 to 0.9.")

  // Crowded edges give closer bounds, and a cost that's nearer the floor.
  expect report.contains("The ranking score is between 0.919 and 0.923.")
  expect report.contains("It's cheapest to flag from 0.83, at a cost of 353744.")
  expect report.contains("The cost floor is 345556, in the bin from 0.82 to 0.83.")

  // The highest of ten groups has about a tenth of the messages.
  expect report.contains("0.951    197756      97.9%      95.4%")
}
