// A capacity's levels are private, so they're tested here. The tests in tests/ see what users do.

import ./tests/shorthand { change }

fn levels_of(capacity: Capacity, moments: [Int]) -> List<Int> {
  moments.map(moment => capacity.profile.level_at(moment))
}

test "a change takes effect at its own moment, whatever order the changes come in" {
  capacity = Capacity.changing(1, [change(17, 0), change(9, 5)])
  expect levels_of(capacity, [earliest, 8, 9, 16, 17, latest - 1]) == [1, 1, 5, 5, 0, 0]
}

test "changes can be at the ends of time" {
  capacity = Capacity.changing(1, [change(latest, 3), change(earliest, 2)])
  expect levels_of(capacity, [earliest, latest - 1]) == [2, 2]
}

test "a change may be repeated" {
  expect levels_of(Capacity.changing(1, [change(4, 2), change(4, 2)]), [3, 4]) == [1, 2]
}

test "a capacity can be fixed, or follow people's shifts" {
  expect levels_of(Capacity.fixed(3), [earliest, 0, latest - 1]) == [3, 3, 3]
  shifts = Load.of([Item { start: 0, end: 8 }, Item { start: 4, end: 12 }])
  expect levels_of(Capacity.from_load(shifts), [-1, 0, 4, 8, 12]) == [0, 1, 2, 1, 0]
}
