// A capacity's levels are private, so they're tested here. The tests in tests/ see what users do.

fn change(from: Int, level: Int) -> CapacityChange { CapacityChange { from, level } }

fn levels_of(capacity: Capacity, moments: [Int]) -> List<Int> {
  moments.map(moment => capacity.profile.level_at(moment))
}

test "a change takes effect at its own moment, whatever order the changes come in" {
  capacity = Capacity.changing(1, [change(17, 0), change(9, 5)])
  expect levels_of(capacity, [earliest, 8, 9, 16, 17, latest - 1]) == [1, 1, 5, 5, 0, 0]
}

test "changes can be at the ends of time" {
  capacity = Capacity.changing(1, [change(latest, 3), change(earliest, 2)])
  expect levels_of(capacity, [earliest, latest - 1]) == [2, 2]
}

test "a change may be repeated, but not contradicted" {
  expect levels_of(Capacity.changing(1, [change(4, 2), change(4, 2)]), [3, 4]) == [1, 2]
  expect Capacity.changing(1, [change(4, 2), change(0, 1), change(4, 3)]) fails :conflict_at(4)
  expect Capacity.changing(1, [change(4, -1)]) fails :negative_at(4)
}

test "a contradiction is refused wherever it is in the list, even at the ends of time" {
  moment = each(earliest, 0, latest)
  var changes: List<CapacityChange> = [change(moment, 2), change(7, 1), change(moment, 2)]
  changes.insert(each(0..=3), change(moment, each(1, 3)))
  expect Capacity.changing(each(1, 2), changes) fails :conflict_at(at) and at == moment
}

test "a negative level is refused, even if it would never be in force" {
  expect Capacity.changing(1, [change(0, 2), change(latest, -1)]) fails :negative_at(latest)
}

test "a capacity can be fixed, or follow people's shifts" {
  expect levels_of(Capacity.fixed(3), [earliest, 0, latest - 1]) == [3, 3, 3]
  shifts = Load.of([Item { start: 0, end: 8 }, Item { start: 4, end: 12 }])
  expect levels_of(Capacity.from_load(shifts), [-1, 0, 4, 8, 12]) == [0, 1, 2, 1, 0]
}
