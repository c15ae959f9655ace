import system { FakeLog, FakeStdout }

test "the demo has one short shelf, a default, one refusal, a chain of moves and a finished pivot table" {
  var stdout = FakeStdout.new()
  code = with Console = edit stdout, Log = FakeLog.new() { main() }
  printed = stdout.out.utf8_lossy()
  expect code == 0 and printed.count("Refused") == 1
  expect printed.count("Missing") == 1
  expect printed.contains("Missing: columns needs 1 more category or date")
  expect printed.contains("Switch to a line chart\n  - Add Year of Order date to columns")
  expect printed.contains(
    "Move City from columns to color\n  - Move Average of Margin from color to size"
  )
  expect printed.ends_with("Count of Segment by Country, City, Year of Order date\n\n")
}
