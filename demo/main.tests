import system { FakeLog, FakeStdout }

test "the demo shows the count of each shape" {
  var stdout = FakeStdout.new()
  code = with Console = edit stdout, Log = FakeLog.new() { main() }
  expect code == 0
  printed = stdout.out.utf8_lossy()
  counts = printed.lines().filter(line => line.contains("groups:")).map(line => line.cut(':').0)
  expect counts == ["3 groups", "2 groups", "3 groups"]
}
