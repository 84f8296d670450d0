import atonce { Capacity, CapacityChange, Item, Load, Meeting, MeetingOption, Venue }
import ./shorthand { between, item, option }

test "the same people have to be free for the whole meeting, and enough of them" {
  calendar = Load.of([item("Ann", 9, 10), item("Bo", 10, 11)])
  (chat, window) = (Meeting { optional: Set.of(["Ann", "Bo"]), length: 2 }, between(9, 12))

  expect calendar.meeting_options(chat, window) == [option(10, 12, ["Ann"])]
  expect calendar.meeting_options(Meeting { ..chat, needed: 0 }, window)
    == [option(10, 12, ["Ann"]), option(9, 11, [])]
  expect calendar.meeting_options(Meeting { ..chat, needed: 3 }, window) == []
}

fn diary() -> Load {
  Load.of([item("Ann", 9, 10), item("Cy", 10, 12), item("Bo", 12, 13)])
}

fn review() -> Meeting {
  Meeting { required: Set.of(["Ann"]), optional: Set.of(["Cy", "Ann", "Bo"]), length: 2 }
}

fn review_options() -> List<MeetingOption> {
  [
    option(13, 16, ["Ann", "Cy", "Bo"]),
    option(10, 12, ["Ann", "Bo"]),
    option(12, 14, ["Ann", "Cy"]),
    option(11, 13, ["Ann"]),
  ]
}

test "the best attended come first and then the earliest, and a limit keeps the first few" {
  (window, all) = (between(8, 16), review_options())
  expect diary().meeting_options(review(), window) == all
  expect diary().meeting_options(Meeting { ..review(), needed: 2 }, window) == all[..3]

  limit = each(0..=5)
  expect diary().meeting_options(review(), window, limit: limit) == all.first_items(limit)
}

test "a venue has to have room throughout, as it would for a booking with no owner" {
  (bookings, window, all) = (Load.of([item("Ann", 13, 14)]), between(8, 16), review_options())
  (closing, double) =
    (Capacity.changing(1, [CapacityChange { from: 15, level: 0 }]), Capacity.fixed(2))

  expect diary().meeting_options(review(), window, venue: Venue { bookings, capacity: closing })
    == [option(10, 12, ["Ann", "Bo"]), option(11, 13, ["Ann"])]
  expect diary().meeting_options(review(), window, venue: Venue { bookings, capacity: double })
    == all
  expect diary()
      .meeting_options(review(), window, venue: Venue { bookings, capacity: double, weight: 2 })
    == [option(14, 16, ["Ann", "Cy", "Bo"]), option(10, 12, ["Ann", "Bo"]), option(11, 13, ["Ann"])]
}

test "a venue's capacity can follow shifts" {
  shifts = Load.of([Item { start: 8, end: 12 }, Item { start: 10, end: 16 }])
  (bookings, capacity) = (Load.of([Item { start: 9, end: 11 }]), Capacity.from_load(shifts))
  (calendar, day, venue) = (Load.of([]), between(0, 24), Venue { bookings, capacity })
  meeting = Meeting { required: Set.of(["Ann"]), length: 2 }

  expect calendar.meeting_options(meeting, day, venue: venue) == [option(10, 16, ["Ann"])]
  expect calendar.meeting_options(Meeting { ..meeting, grid: 4 }, day, venue: venue)
    == [option(12, 14, ["Ann"])]
  expect calendar.meeting_options(meeting, day, venue: Venue { ..venue, weight: 2 }) == []
}

test "a meeting with no weight still keeps out of an overloaded venue" {
  (bookings, capacity) = (Load.of([item("Ann", 3, 4)]), Capacity.fixed(0))
  (meeting, venue) = (Meeting { length: 2, needed: 0 }, Venue { bookings, capacity, weight: 0 })
  expect diary().meeting_options(meeting, between(0, 8), venue: venue)
    == [option(0, 3, []), option(4, 8, [])]
}

test "with working hours, someone has to be on their own shifts throughout" {
  hours = Load.of([
    item("Ann", 9, 12),
    Item { ..item("Ann", 12, 15), weight: 0 },
    item("Bo", 11, 17),
    Item { start: 0, end: 24 },
  ])
  (calendar, day) = (Load.of([Item { ..item("Ann", 13, 14), weight: 0 }]), between(0, 24))
  meeting = Meeting { required: Set.of(["Bo", "Ann"]), length: 2 }
  misspelled = Meeting { ..meeting, required: Set.of(["bo", "Ann"]) }

  expect calendar.meeting_options(meeting, day, hours) == [option(11, 13, ["Bo", "Ann"])]
  expect calendar.meeting_options(misspelled, day, hours) == []
  expect calendar.meeting_options(misspelled, day)
    == [option(0, 13, ["bo", "Ann"]), option(14, 24, ["bo", "Ann"])]
}

test "an empty name is always free, but never working" {
  (meeting, day) = (Meeting { required: Set.of([""]), length: 2 }, between(0, 24))
  unowned = Load.of([Item { start: 0, end: 24 }])

  expect unowned.meeting_options(meeting, day) == [option(0, 24, [""])]
  expect unowned.meeting_options(meeting, day, hours: unowned) == []
}

test "hours with no shifts aren't the same as no hours" {
  expect diary().meeting_options(review(), between(8, 16), hours: Load.of([])) == []
}

test "a length of 0 is the same as 1, and an option ends where its people change" {
  calendar = Load.of([item("Ann", 0, 5), item("Bo", 5, 10)])
  (optional, window) = (Set<Text>.of(["Ann", "Bo"]), between(0, 10))

  expect calendar.meeting_options(Meeting { optional, length: each(0, 1) }, window)
    == [option(0, 5, ["Bo"]), option(5, 10, ["Ann"])]
  expect calendar.meeting_options(Meeting { optional, length: each(6, 11) }, window) == []
}

test "the longest meeting can be asked for in the widest window" {
  (lowest, highest) = (Int.min_value(), Int.max_value())
  (epic, ever) = (Meeting { required: Set.of(["Ann"]), length: highest }, between(lowest, highest))

  expect Load.of([]).meeting_options(epic, ever) == [option(lowest, highest, ["Ann"])]
  expect Load.of([item("Ann", -1, 0)]).meeting_options(epic, ever)
    == [option(lowest, -1, ["Ann"]), option(0, highest, ["Ann"])]
  expect Load.of([item("Ann", -2, 1)]).meeting_options(epic, ever) == []
}

test "with nobody invited, the whole window will do if nobody is needed" {
  expect diary().meeting_options(Meeting { length: 2 }, between(8, 16)) == []
  expect diary().meeting_options(Meeting { length: 2, needed: 0 }, between(8, 16))
    == [option(8, 16, [])]
  expect diary().meeting_options(Meeting { length: 0, needed: 0 }, between(8, 8)) == []
}
