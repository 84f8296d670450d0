import system { FakeLog, FakeStdout }

test "the demo reports on the call center's day" {
  var stdout = FakeStdout.new()
  code = with Console = edit stdout, Log = FakeLog.new() { main() }
  expect code == 0
  expect stdout.out.utf8_lossy().lines() == [
    "09:00-09:30 |#",
    "09:30-10:15 |###",
    "10:15-10:30 |####",
    "10:30-10:45 |###",
    "10:45-11:00 |##",
    "11:00-12:30 |###",
    "12:30-14:00 |",
    "Peak of 4 at 10:15-10:30: Ann, Bo, the machine",
    "90 minutes with 0 in use",
    "30 minutes with 1 in use",
    "15 minutes with 2 in use",
    "150 minutes with 3 in use",
    "15 minutes with 4 in use",
    "Over capacity by 1 at 12:00-12:30",
    "Room for half an hour on two lines at 09:00-09:30",
    "Room for half an hour on two lines at 12:30-14:00",
    "Two agents are free at 09:00-09:30",
    "Two agents are free at 10:30-14:00",
  ]
}
