import atonce { Item, Load, Meeting, MeetingOption, Peak }
import ./inputs { Drawn, Small, Tick }
import ./model
import ./shorthand { between }

fn peak(start: Int, end: Int, level: Int, take contributors: List<Size>) -> Peak {
  Peak { start, end, level, contributors }
}

test "every stretch at the highest level is a peak, with its own contributors" {
  load = Load.of([Item { start: 0, end: 9 }, Item { start: 6, end: 7 }, Item { start: 2, end: 4 }])
  expect load.highest_level() == 2
  expect load.peaks() == [peak(2, 4, 2, [0, 2]), peak(6, 7, 2, [0, 1])]
  expect load.peaks(limit: 1) == [peak(2, 4, 2, [0, 2])]
  expect load.peaks(between(4, 6)) == [peak(4, 6, 1, [0])]
}

test "a limit that's larger than any list leaves nothing out" {
  load = Load.of([Item { start: 0, end: 1 }, Item { start: 2, end: 3 }])
  limit = each(3, Int.max_value())
  expect load.peaks(limit: limit) == [peak(0, 1, 1, [0]), peak(2, 3, 1, [1])]
}

test "a handover isn't a peak of two" {
  load = Load.of([Item { start: 0, end: 5 }, Item { start: 5, end: 9 }, Item { start: 5, end: 5 }])
  expect load.peaks() == [peak(0, 9, 1, [0, 1])]
}

test "an item that's hidden by its owner's heavier one contributes, if it's in the window" {
  load = Load.of([
    Item { start: 0, end: 4, weight: 3, owner: "Ann" },
    Item { start: 1, end: 3, owner: "Ann" },
    Item { start: 4, end: 8, weight: 3, owner: "Bo" },
  ])

  expect load.peaks() == [peak(0, 8, 3, [0, 1, 2])]
  expect load.peaks(between(3, 6)) == [peak(3, 6, 3, [0, 2])]
}

test "an item that only touches a peak, or has no weight, doesn't contribute to it" {
  load = Load.of([
    Item { start: 0, end: 3 },
    Item { start: 3, end: 5, weight: 4 },
    Item { start: 5, end: 6 },
    Item { start: 0, end: 6, weight: 0 },
  ])

  expect load.peaks() == [peak(3, 5, 4, [1])]
}

test "an item with no weight keeps its position, and still makes its owner busy" {
  load = Load.of([
    Item { start: 0, end: 10, weight: 0, owner: "Ann" },
    Item { start: 2, end: 4, owner: "Bo" },
    Item { start: 6, end: 8, owner: "Ann" },
  ])

  expect load.peaks() == [peak(2, 4, 1, [1]), peak(6, 8, 1, [2])]
  expect load.contributors(between(4, 6)) == []
  expect load.free_throughout(Set.of(["Ann", "Bo"]), between(4, 6)).keys() == ["Bo"]

  meeting = Meeting { required: Set.of(["Ann"]), length: 2 }
  expect load.meeting_options(meeting, between(0, 14))
    == [MeetingOption { start: 10, end: 14, attendees: ["Ann"] }]
}

test "a window in which nothing happens has no peaks" {
  expect Load.of([]).peaks() == []
  expect Load.of([Item { start: 0, end: 3 }]).peaks(between(3, 9)) == []
}

test "peaks match the model" (drawn: List<Drawn>, a: Tick, b: Tick, limit: Small) {
  (items, window) = (inputs.items_of(drawn), between(a, b))
  expected = model.peaks(items, window)
  load = Load.of(items)
  expect load.highest_level(window) == model.highest_level(items, window)
  expect load.peaks(window) == expected
  expect load.peaks(window, limit) == expected.first_items(limit)
  expect load.contributors(window) == model.contributors(items, window)
}

test "without a window, peaks are those of the whole extent" (drawn: List<Drawn>, limit: Small) {
  items = inputs.items_of(drawn)
  expected = model.peaks(items, model.extent(items))
  load = Load.of(items)
  expect load.highest_level() == model.highest_level(items, model.extent(items))
  expect load.peaks() == expected
  expect load.peaks(limit: limit) == expected.first_items(limit)
}
