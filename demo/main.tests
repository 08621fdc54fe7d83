import system { FakeLog, FakeStdout }

test "the database follows the requests while the cache is down" {
  var stdout = FakeStdout.new()
  code = with Console = edit stdout, Log = FakeLog.new() { main() }
  expect code == 0
  lines = stdout.out.utf8_lossy()
  expect lines.contains("79: start  requests moving with database load")
  expect lines.contains("120: stop   requests moving with database load, after 41 minutes")
  expect lines.contains("100: constant: replicas\n100: incomplete: temperature\n")
}
