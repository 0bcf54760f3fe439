import system { FakeLog, FakeStdout }

test "the demo shows three full batches and a short one" {
  var stdout = FakeStdout.new()
  code = with Console = edit stdout, Log = FakeLog.new() { main() }
  printed = stdout.out.utf8_lossy()
  expect code == 0 and printed.lines().size == 4 * 7 + 1
  expect printed.contains("Four letters\n  Short: made ")
}
