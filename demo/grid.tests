import system { FakeLog, FakeStdout }

test "the README's meeting on a grid is found as it says" {
  var stdout = FakeStdout.new()
  code = with Console = edit stdout, Log = FakeLog.new() { main() }
  expect code == 0
  expect stdout.out.utf8_lossy().lines() == ["90 to 195", "240 to 285"]
}
