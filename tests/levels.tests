import atonce { Item, LevelTime, Load }
import ./inputs { Drawn, Tick }
import ./model
import ./shorthand { between }

fn row(level: Int, time: u64) -> LevelTime { LevelTime { level, time } }

test "separate stretches at one level add up, and quiet time counts as level 0" {
  load = Load.of([
    Item { start: 0, end: 6 },
    Item { start: 2, end: 3, weight: 4 },
    Item { start: 8, end: 9 },
  ])
  expect load.time_at_each_level() == [row(0, 2), row(1, 6), row(5, 1)]
  expect load.time_at_each_level(between(-10, 2)) == [row(0, 10), row(1, 2)]
  expect load.time_at_each_level(between(2, 2)) == []
}

test "an item with no weight doesn't widen the extent, or add to the quiet time" {
  load = Load.of([
    Item { start: 0, end: 20, weight: 0, owner: "Ann" },
    Item { start: 5, end: 7, weight: 2 },
    Item { start: 9, end: 10 },
  ])
  expect load.extent() == between(5, 10)
  expect load.time_at_each_level() == [row(0, 2), row(1, 1), row(2, 2)]
}

test "a time can be longer than an Int can say" {
  all_time = between(Int.min_value(), Int.max_value())
  expect Load.of([Item { start: 0, end: 1 }]).time_at_each_level(all_time)
    == [row(0, u64.max_value() - 1), row(1, 1)]
}

test "times match the model" (drawn: List<Drawn>, a: Tick, b: Tick) {
  items = inputs.items_of(drawn)
  expect Load.of(items).time_at_each_level(between(a, b)) == model.times(items, between(a, b))
}

test "without a window, only quiet time inside the extent counts" (drawn: List<Drawn>) {
  items = inputs.items_of(drawn)
  expect Load.of(items).time_at_each_level() == model.times(items, model.extent(items))
}
