// Each message comes from a real refusal, so these also check the position or moment that it names.

import atonce { Capacity, CapacityChange, Item, Load }
import ./model

fn load_refusal(items: [Item]) -> Text {
  _ = Load.of(items) catch e { return "{e}" }
  "accepted"
}

fn capacity_refusal(changes: [CapacityChange], initial: Int = 1) -> Text {
  _ = Capacity.changing(initial, changes) catch e { return "{e}" }
  "accepted"
}

test "a refused load says what's wrong, and with which item or at which moment" {
  good = Item { start: -7, end: 5 }
  expect load_refusal([good, Item { start: 9, end: 8 }]) == "item 1 ends before it starts"
  expect load_refusal([good, good, Item { ..good, weight: -4 }]) == "item 2 has a negative weight"
  expect load_refusal([good, Item { start: -3, end: 9, weight: Int.max_value() }])
    == "the total weight at -3 doesn't fit in an Int"
}

test "an empty owner is refused by its position, even if the item would count for nothing" {
  items = [
    Item { start: 9, end: 12, owner: "Ann" },
    Item { start: 10, end: 11 },
    Item { start: 14, end: 14, weight: 0, owner: "" },
  ]
  expect load_refusal(items) == "item 2 has an empty owner"
}

test "a refused capacity says what's wrong, and from which moment" {
  good = CapacityChange { from: 4, level: 2 }
  expect capacity_refusal([good, CapacityChange { from: 9, level: -3 }])
    == "the capacity from 9 is negative"
  expect capacity_refusal([good, CapacityChange { ..good, level: 3 }])
    == "there are two different capacities from 4"
}

test "a negative initial capacity is refused, even if it would never be in force" {
  (lowest, reason) = (Int.min_value(), "the initial capacity is negative")
  expect capacity_refusal([CapacityChange { from: 9, level: 2 }], initial: -1) == reason
  expect capacity_refusal([], initial: lowest) == reason
  expect capacity_refusal([CapacityChange { from: lowest, level: 2 }], initial: -1) == reason
  expect capacity_refusal([CapacityChange { from: 9, level: -1 }], initial: 2)
    == "the capacity from 9 is negative"
}

// Most drawn numbers are near 0, so that moments often tie, and many capacities are accepted.
type Near = Int where -1 <= it <= 6
type Number = near(Near) | far(Int)

fn Number.value(self) -> Int {
  match self {
    :near(number) => number
    :far(number) => number
  }
}

test "with any numbers, a capacity is refused for a true reason, or has no fault" (
  initial: Number,
  records: List<(Number, Number)>,
) {
  all = records.map(((from, level)) => CapacityChange { from: from.value(), level: level.value() })

  // A long list nearly always has a fault in it, so a short one is tried too.
  changes = all.first_items(each(2, all.size))
  (answer, faults) =
    (capacity_refusal(changes, initial.value()), model.capacity_faults(initial.value(), changes))
  expect if faults.is_empty() { answer == "accepted" } else { faults.has(answer) }
}
