import system { FakeLog, FakeStdout }

test "the README's meeting is found as it says" {
  var stdout = FakeStdout.new()
  code = with Console = edit stdout, Log = FakeLog.new() { main() }
  expect code == 0
  expect stdout.out.utf8_lossy().lines() == ["13 to 15: Ann, Bo, Cy", "10 to 12: Ann, Bo"]
}
