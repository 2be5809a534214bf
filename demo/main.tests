import system { FakeLog, FakeStdout }

test "filling the gaps recovers the mean that dropping them misses" {
  var stdout = FakeStdout.new()
  code = with Console = edit stdout, Log = FakeLog.new() { main() }
  expect code == 0
  printed = stdout.out.utf8_lossy()
  expect printed.lines()[..6] == [
    "Mean pay if everyone had answered: 42.8",
    "Dropping the gaps: 39.2",
    "Filling them: 42.3 (95% interval 41.1 to 43.5)",
    "The gaps caused 18% of the variance.",
    "commute was left unfilled, with 3 donors for 597 gaps.",
    "In table 0, row 0 borrowed a pay of 41 from row 126.",
  ]
}
