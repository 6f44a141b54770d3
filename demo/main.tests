import system { FakeLog, FakeStdout }

test "Airport ends up with Harbor's promoted step, and without its orphan" {
  var stdout = FakeStdout.new()
  code = with Console = edit stdout, Log = FakeLog.new() { main() }
  expect code == 0
  expect stdout.out.utf8_lossy().trim_end().lines().last_items(5) == [
    "  Airport:",
    "  1. Count the till                           (from Company)",
    "  2. Put the cash in the safe                 (from Company)",
    "  3. Lock the door                            (from Company)",
    "  4. Set the alarm                            (from Company)",
  ]
}
