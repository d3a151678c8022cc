import system { FakeLog, FakeStdout }

test "the demo prints the gauge at each level" {
  var stdout = FakeStdout.new()
  code = with Console = edit stdout, Log = FakeLog.new() { main() }
  expect code == 0
  expect stdout.out.utf8_lossy().contains("{gauge.picture(each(90, 50, 10))}")
}
