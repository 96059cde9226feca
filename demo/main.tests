import system { FakeLog, FakeStdout }

test "the train gets through its tunnel without a stall" {
  var stdout = FakeStdout.new()
  code = with Console = edit stdout, Log = FakeLog.new() { main() }
  expect code == 0

  printed = stdout.out.utf8_lossy()
  expect printed.lines().size == 31 and printed.count("waited") == 1
  expect printed.contains(" 41.0s     11     240p    7.3s  abandoned 1080p\n")
}
