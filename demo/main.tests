import system { FakeLog, FakeStdout }

test "the demo gets past the dead end" {
  set_time_limit(120s)
  var stdout = FakeStdout.new()
  code = with Console = edit stdout, Log = FakeLog.new() { main() }
  output = stdout.out.utf8_lossy()
  expect code == 0
  expect output.contains("gets stuck at 68458 m") and output.contains("finds 61606 m")
}
