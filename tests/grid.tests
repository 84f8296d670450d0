import atonce { Amount, Capacity, Item, Load, Meeting, MeetingOption, Venue }
import ./shorthand { between, item, option }

fn with_ann(length: Amount, grid: Amount) -> Meeting {
  Meeting { required: Set.of(["Ann"]), length, grid }
}

test "meetings start on the grid, and one of 0 or 1 is the same as none" {
  (calendar, window) = (Load.of([item("Ann", 0, 67), item("Ann", 200, 240)]), between(0, 300))
  any_time = [option(67, 200, ["Ann"]), option(240, 300, ["Ann"])]

  expect calendar.meeting_options(with_ann(45, grid: 30), window)
    == [option(90, 195, ["Ann"]), option(240, 285, ["Ann"])]
  expect calendar.meeting_options(with_ann(45, grid: each(0, 1)), window) == any_time
  expect calendar.meeting_options(Meeting { required: Set.of(["Ann"]), length: 45 }, window)
    == any_time
}

test "a limit counts only the options that are on the grid" {
  (calendar, window) = (Load.of([item("Ann", 0, 10), item("Bo", 55, 120)]), between(0, 120))
  any_time = Meeting { optional: Set.of(["Ann", "Bo"]), length: 45 }
  half_hourly = Meeting { ..any_time, grid: 30 }

  expect calendar.meeting_options(any_time, window, limit: 1) == [option(10, 55, ["Ann", "Bo"])]
  expect calendar.meeting_options(half_hourly, window)
    == [option(0, 45, ["Bo"]), option(30, 105, ["Ann"])]
  expect calendar.meeting_options(half_hourly, window, limit: 1) == [option(0, 45, ["Bo"])]
}

test "someone who could only attend off the grid doesn't end an option" {
  calendar = Load.of([item("Bo", 0, 10), item("Bo", 55, 120)])
  meeting = Meeting { ..with_ann(45, grid: 30), optional: Set.of(["Bo"]) }
  expect calendar.meeting_options(meeting, between(0, 120)) == [option(0, 105, ["Ann"])]
}

test "the grid is counted from 0 in both directions, and not from the window's start" {
  meeting = with_ann(15, grid: 30)
  expect Load.of([]).meeting_options(meeting, between(-100, -5)) == [option(-90, -15, ["Ann"])]
  expect Load.of([]).meeting_options(meeting, between(-29, 14)) == []
}

test "a meeting on a grid keeps within working hours and its venue's capacity" {
  hours = Load.of([item("Ann", 545, 720)])
  (bookings, capacity) = (Load.of([Item { start: 630, end: 640 }]), Capacity.fixed(1))
  expect Load.of([]).meeting_options(with_ann(30, grid: 30), between(0, 1_440), hours, Venue {
    bookings,
    capacity,
  }) == [option(570, 630, ["Ann"]), option(660, 720, ["Ann"])]
}

test "the widest window can have a fine grid or the largest" {
  (lowest, highest) = (Int.min_value(), Int.max_value())
  ever = between(lowest, highest)

  expect Load.of([]).meeting_options(with_ann(1, grid: 2), ever)
    == [option(lowest, highest, ["Ann"])]
  expect Load.of([]).meeting_options(with_ann(1, grid: highest), ever)
    == [option(-highest, 1, ["Ann"])]
}

// One option from 0 to 45 would offer 15 to 30, when the meeting can't be held. See NOTES.md.
test "an option never runs across a clash between two starts on the grid" {
  (meeting, window, empty) = (with_ann(15, grid: 30), between(0, 45), Load.of([]))
  (clash, hours) =
    (Load.of([item("Ann", 15, 30)]), Load.of([item("Ann", 0, 15), item("Ann", 30, 45)]))
  venue = Venue { bookings: clash, capacity: Capacity.fixed(1) }
  apart = [option(0, 15, ["Ann"]), option(30, 45, ["Ann"])]

  expect clash.meeting_options(meeting, window) == apart
  expect clash.meeting_options(Meeting { optional: meeting.required, length: 15, grid: 30 }, window)
    == apart
  expect empty.meeting_options(meeting, window, hours) == apart
  expect empty.meeting_options(meeting, window, venue: venue) == apart
}

test "each option that a clash between two starts makes counts toward a limit" {
  (calendar, window) = (Load.of([item("Ann", 30, 60), item("Bo", 120, 150)]), between(0, 180))
  meeting = Meeting { optional: Set.of(["Ann", "Bo"]), length: 30, grid: 60 }
  both: List<MeetingOption> = [option(0, 30, ["Ann", "Bo"]), option(60, 90, ["Ann", "Bo"])]

  expect calendar.meeting_options(meeting, window) == both + [option(120, 150, ["Ann"])]
  expect calendar.meeting_options(meeting, window, limit: 2) == both
}

test "what happens between two starts to someone who isn't listed makes no difference" {
  calendar = Load.of([item("Bo", 0, 15), item("Bo", 30, 45), item("Cy", 15, 30)])
  meeting = Meeting { ..with_ann(15, grid: 30), optional: Set.of(["Bo"]) }
  expect calendar.meeting_options(meeting, between(0, 45)) == [option(0, 45, ["Ann"])]
}
