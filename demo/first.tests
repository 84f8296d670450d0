import system { FakeLog, FakeStdout }

test "the README's first example prints what it says" {
  var stdout = FakeStdout.new()
  code = with Console = edit stdout, Log = FakeLog.new() { main() }
  expect code == 0
  expect stdout.out.utf8_lossy().lines()
    == ["3 from 11 to 12, by items [0, 1]", "Room from 8 to 11", "Room from 14 to 18"]
}
