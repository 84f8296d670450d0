import atonce { Booking, Capacity, Item, Load, Overload }
import ./shorthand { between, step }

test "an owner's overlapping spans count once, and other people's add to them" {
  load = Load.of([
    Item { start: 0, end: 6, owner: "ann" },
    Item { start: 2, end: 8, owner: "ann" },
    Item { start: 5, end: 7, owner: "bo" },
  ])

  expect load.steps() == [step(0, 5, 1), step(5, 7, 2), step(7, 8, 1)]
}

test "an owner weighs as much as their heaviest active span" {
  load = Load.of([
    Item { start: 2, end: 4, weight: 5, owner: "ann" },
    Item { start: 0, end: 6, weight: 2, owner: "ann" },
  ])

  expect load.steps() == [step(0, 2, 2), step(2, 4, 5), step(4, 6, 2)]
}

test "identical items with no owner each count" {
  item = Item { start: 0, end: 1 }
  expect Load.of([item, item]).level_at(0) == 2
}

test "three cars with no owner overload two spaces" {
  (load, spaces) = (Load.of(List.filled(3, Item { start: 9, end: 12 })), Capacity.fixed(2))
  expect load.level_at(10) == 3
  expect load.overloads(spaces) == [Overload { start: 9, end: 12, excess: 1 }]
  expect load.openings(spaces, Booking { length: 1 }, between(9, 12)) == []
}

test "a space or a stand-in is one owner like any other" {
  load = Load.of([" ", " ", "unknown", "unknown"].map(owner => Item { start: 9, end: 12, owner }))
  expect load.level_at(10) == 2
}

test "a question may use an empty name, which owns nothing" {
  load = Load.of(["Ann", "Bo"].map(owner => Item { start: 9, end: 12, owner }))
  (room, day) = (Capacity.fixed(2), between(8, 14))
  around = [between(8, 9), between(12, 14)]
  expect load.openings(room, Booking { length: 1, owner: "" }, day) == around
  expect load.openings(room, Booking { length: 1 }, day) == around
  expect load.openings(room, Booking { length: 1, owner: "Ann" }, day) == [day]

  people: Set<Text> = Set.of(["Ann", "", "Cy"])
  expect load.free_throughout(people, between(9, 12)).keys() == ["", "Cy"]
  expect load.free_stretches(people, needed: 2, during: day) == [day]
}

test "weight that counts once can't overflow by being given twice" {
  item = Item { start: 0, end: 1, weight: Int.max_value(), owner: "ann" }
  expect Load.of([item, item]).level_at(0) == Int.max_value()
}
