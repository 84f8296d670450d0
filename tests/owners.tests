import atonce { Item, Load }
import ./model { step }

test "an owner's overlapping spans count once, and other people's add to them" {
  load = Load.of([
    Item { start: 0, end: 6, owner: "ann" },
    Item { start: 2, end: 8, owner: "ann" },
    Item { start: 5, end: 7, owner: "bo" },
  ])

  expect load.steps() == [step(0, 5, 1), step(5, 7, 2), step(7, 8, 1)]
}

test "an owner weighs as much as their heaviest active span" {
  load = Load.of([
    Item { start: 2, end: 4, weight: 5, owner: "ann" },
    Item { start: 0, end: 6, weight: 2, owner: "ann" },
  ])

  expect load.steps() == [step(0, 2, 2), step(2, 4, 5), step(4, 6, 2)]
}

test "identical items with no owner each count" {
  item = Item { start: 0, end: 1 }
  expect Load.of([item, item]).level_at(0) == 2
}

test "three cars with blank plates are refused, and not counted as one" {
  car = Item { start: 9, end: 12, owner: "" }
  expect Load.of([car, car, car]) fails _
}

test "weight that counts once can't overflow by being given twice" {
  item = Item { start: 0, end: 1, weight: Int.max_value(), owner: "ann" }
  expect Load.of([item, item]).level_at(0) == Int.max_value()
  expect Load.of([item, Item { ..item, owner: "bo" }]) fails :too_heavy_at(0)
}
