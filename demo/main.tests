import system { FakeLog, FakeStdout }

test "the backup is seen to pause, stall and complete" {
  var stdout = FakeStdout.new()
  code = with Console = edit stdout, Log = FakeLog.new() { main() }
  expect code == 0

  output = stdout.out.utf8_lossy()
  expect output.contains(" 40s  34%  paused\n 50s  39%  40s to 76s left\n")
  expect output.contains("100s  57%  stalled for 34s\n")
  expect output.ends_with("174s 100%  complete\n")
}
