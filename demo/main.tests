import system { FakeLog, FakeStdout }

test "the demo finds the three clients that changed" {
  set_time_limit(120s)
  var stdout = FakeStdout.new()
  code = with Console = edit stdout, Log = FakeLog.new() { main() }
  expect code == 0
  expect stdout.out.utf8_lossy().lines() == [
    "Rising",
    "  203.0.113.7       8,963",
    "  198.51.100.23     2,467",
    "Falling",
    "  192.0.2.44       -4,032",
    "0 buckets were too crowded to read",
  ]
}
