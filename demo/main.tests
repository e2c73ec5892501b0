import system { FakeLog, FakeStdout }

test "the demo follows the server's slowdown, and ranks the songs" {
  var stdout = FakeStdout.new()
  code = with Console = edit stdout, Log = FakeLog.new() { main() }
  expect code == 0
  expect stdout.out.utf8_lossy().lines() == [
    "at 60s: 20 ms (weight 143), 9.9 a second",
    "at 70s: 50 ms (weight 144), 10.0 a second",
    "at 120s: 79 ms (weight 145), 10.0 a second",
    "at 180s: 79 ms (weight 2), 0.2 a second",
    "faded songs dropped: 1",
    "1. New Favourite (3.47)",
    "2. Road Trip Song (2.00)",
    "3. Last Month's Craze (1.25)",
  ]
}
