import system { FakeLog, FakeStdout }

test "the demo gets past the dead end, and shows alternatives" {
  set_time_limit(120s)
  var stdout = FakeStdout.new()
  code = with Console = edit stdout, Log = FakeLog.new() { main() }
  output = stdout.out.utf8_lossy()
  expect code == 0
  expect output.contains("gets stuck at 68458 m") and output.contains("finds 61606 m")
  expect output.count("An alternative takes") == 3
  expect output.contains(
    "takes 1045 m more, and changes 10 roads:\n"
      + "  it takes 2-17 10-19 15-55 16-22 18-37 22-43 25-45 27-28 29-30 33-42\n"
      + "  and drops 2-27 10-16 15-37 17-28 18-55 19-22 22-45 25-43 29-42 30-33\n"
  )
}
