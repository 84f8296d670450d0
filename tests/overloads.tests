import atonce { Capacity, CapacityChange, Item, Load, Overload }
import ./inputs { Drawn, Limits, Tick }
import ./model
import ./shorthand { between }

fn overload(start: Int, end: Int, excess: Int) -> Overload { Overload { start, end, excess } }

test "a load that's exactly at capacity isn't an overload" {
  load = Load.of([Item { start: 0, end: 5, weight: 2 }, Item { start: 5, end: 9, weight: 2 }])
  expect load.overloads(Capacity.fixed(2)) == []
  expect load.overloads(Capacity.fixed(1)) == [overload(0, 9, 1)]
}

test "a drop in capacity makes an overload, which runs on while its size changes" {
  load = Load.of([Item { start: 0, end: 10, weight: 3 }, Item { start: 5, end: 6, weight: 2 }])
  capacity = Capacity.changing(5, [
    CapacityChange { from: 4, level: 2 },
    CapacityChange { from: 8, level: 3 },
  ])
  expect load.overloads(capacity) == [overload(4, 8, 3)]
  expect load.overloads(capacity, between(6, 20)) == [overload(6, 8, 1)]
}

test "a capacity can be 0 until its first change" {
  capacity = Capacity.changing(0, [CapacityChange { from: 9, level: 2 }])
  expect Load.of([Item { start: 5, end: 12 }]).overloads(capacity) == [overload(5, 9, 1)]
}

test "an overload can be as large and as long as an Int allows" {
  (low, high) = (Int.min_value(), Int.max_value())
  load = Load.of([Item { start: low, end: high, weight: high }])
  expect load.overloads(Capacity.fixed(0)) == [overload(low, high, high)]
}

test "overloads match the model" (drawn: List<Drawn>, limits: Limits, a: Tick, b: Tick) {
  (items, window) = (inputs.items_of(drawn), between(a, b))
  expect Load.of(items).overloads(limits.capacity(), window)
    == model.overloads(items, window, moment => limits.at(moment))
}

test "without a window, every overload is found" (drawn: List<Drawn>, limits: Limits) {
  items = inputs.items_of(drawn)
  expect Load.of(items).overloads(limits.capacity())
    == model.overloads(items, between(-1, 13), moment => limits.at(moment))
}
