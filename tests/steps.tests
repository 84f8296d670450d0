import atonce { Item, Load, Span }
import ./inputs { Drawn, Tick }
import ./model
import ./shorthand { between, step }

test "the load is a series of flat steps, with its quiet times" {
  load = Load.of([
    Item { start: 14, end: 15 },
    Item { start: 9, end: 12 },
    Item { start: 10, end: 11, weight: 3 },
  ])
  expect load.steps()
    == [step(9, 10, 1), step(10, 11, 4), step(11, 12, 1), step(12, 14, 0), step(14, 15, 1)]
  expect load.steps(between(7, 10)) == [step(7, 9, 0), step(9, 10, 1)]
  expect load.steps(between(10, 10)) == []
}

test "a span that ends as another begins makes no step of its own" {
  expect Load.of([Item { start: 5, end: 9 }, Item { start: 1, end: 5 }]).steps() == [step(1, 9, 1)]
}

test "items with no length or no weight add nothing" {
  load = Load.of([Item { start: 5, end: 5 }, Item { start: 1, end: 9, weight: 0 }])
  expect load.steps() == [] and load.extent() == Span { start: 0, end: 0 }
  expect Load.of([]).steps(between(1, 3)) == [step(1, 3, 0)]
}

test "times and weights can be as large as an Int" {
  (low, high) = (Int.min_value(), Int.max_value())
  load = Load.of([Item { start: low, end: high, weight: high }])
  expect load.steps() == [step(low, high, high)]
  expect load.level_at(low) == high and load.level_at(high) == 0
}

test "steps match the model" (drawn: List<Drawn>, a: Tick, b: Tick) {
  items = inputs.items_of(drawn)
  load = Load.of(items)
  expect load.steps(between(a, b)) == model.steps(items, between(a, b))
  expect load.level_at(a) == model.level(items, a)
  expect load.extent() == model.extent(items)

  padded = model.steps(items, between(-1, 13))
  expect load.steps() == if padded.size == 1 { [] } else { padded[1..padded.size - 1] }
}
