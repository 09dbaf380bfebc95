import system { FakeLog, FakeStdout }

test "the demo prints boundaries, needless stops and a timeline" {
  set_time_limit(120s)
  var stdout = FakeStdout.new()
  code = with Console = edit stdout, Log = FakeLog.new() { main() }
  text = stdout.out.utf8_lossy()
  expect code == 0
  expect text.contains("at 80.00 km/h, a gap of 11.04 m passes, and 11.03 m hits at 1.0 km/h")
  expect text.contains("needless hard stops, 0 undecided")
  expect text.contains("warning, asking for 9.00 m/s^2")
}
