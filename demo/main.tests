import system { FakeLog, FakeStdout }

test "the saved correction survives the power cut, and the torn one is dropped" {
  set_time_limit(120s)
  var stdout = FakeStdout.new()
  code = with Console = edit stdout, Log = FakeLog.new() { main() }
  expect code == 0
  expect stdout.out.utf8_lossy().lines().last_items(3) == [
    "  2027000001 has 301, and is ranked 735",
    "  2027000002 has 250, and is ranked 8647",
    "  Every count is right, and all 60000 applicants appear once.",
  ]
}
