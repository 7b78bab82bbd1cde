import system { FakeLog, FakeStdout }

test "the week ends as small as it began, and remembers every day's limits" {
  var stdout = FakeStdout.new()
  code = with Console = edit stdout, Log = FakeLog.new() { main() }
  expect code == 0

  // The least is from day 5's 3,300 steps of 1 s, and the most from day 1's 2,100 steps of 3 s.
  expect stdout.out.utf8_lossy().lines().last_items(3) == [
    "Day 5: 3301 events and 6606 constraints became 4 events and 6 constraints.",
    "  The finale is 3300 to 6300 s after curtain up.",
    "A show of 50 minutes is impossible.",
  ]
}
