// The bad input that a caller can catch, and what they're told. misuse.tests has what panics.

import atonce { Capacity, CapacityChange, Item, Load }
import ./inputs { Drawn }
import ./model
import ./scale { DrawnScale, Scale, first_too_heavy }
import ./shorthand { between, change }

fn load_refusal(items: [Item]) -> Text {
  _ = Load.of(items) catch e { return "{e}" }
  "accepted"
}

test "a bad item is refused by its position" {
  good = Item { start: 1, end: 2 }
  expect Load.of([good, Item { start: 2, end: 1 }]) fails :ends_before_start(1)
  expect Load.of([good, good, Item { ..good, weight: -1 }]) fails :negative_weight(2)
  expect "{atonce.LoadError.ends_before_start(1)}" == "item 1 ends before it starts"
}

test "a bad item is refused even if it would count for nothing" {
  expect Load.of([Item { start: 2, end: 1, weight: 0 }]) fails :ends_before_start(0)
  expect Load.of([Item { start: 1, end: 1, weight: -1 }]) fails :negative_weight(0)
}

test "three cars with blank plates are refused, and not counted as one" {
  car = Item { start: 9, end: 12, owner: "" }
  expect Load.of([car, car, car]) fails :empty_owner(at) and at < 3
}

test "a total can't be larger than an Int, whether or not its items have owners" {
  always_there = Item { start: Int.min_value(), end: Int.max_value(), weight: Int.max_value() }
  expect Load.of([always_there, Item { start: 7, end: 8 }]) fails :too_heavy_at(7)

  item = Item { start: 0, end: 1, weight: Int.max_value(), owner: "ann" }
  expect Load.of([item, Item { ..item, owner: "bo" }]) fails :too_heavy_at(0)
}

test "a refused load says what's wrong, and with which item or at which moment" {
  good = Item { start: -7, end: 5 }
  expect load_refusal([good, Item { start: 9, end: 8 }]) == "item 1 ends before it starts"
  expect load_refusal([good, good, Item { ..good, weight: -4 }]) == "item 2 has a negative weight"
  expect load_refusal([good, Item { start: -3, end: 9, weight: Int.max_value() }])
    == "the total weight at -3 doesn't fit in an Int"
}

test "an empty owner is refused by its position, even if the item would count for nothing" {
  items = [
    Item { start: 9, end: 12, owner: "Ann" },
    Item { start: 10, end: 11 },
    Item { start: 14, end: 14, weight: 0, owner: "" },
  ]
  expect load_refusal(items) == "item 2 has an empty owner"
}

test "a load is refused just when a total is too heavy" (
  drawn_scale: DrawnScale,
  drawn: List<Drawn>,
) {
  scale = Scale.new(drawn_scale)
  items = scale.items(drawn)
  if first_too_heavy(items) is some(tick) {
    expect scale.load(items) fails :too_heavy_at(moment) and moment == scale.moments[tick]
  } else {
    expect scale.load(items).highest_level() == model.highest_level(items, between(0, 12))
  }
}

// Names that a record with a missing owner might hold, and some that are easily confused.
const odd_names: List<Text> = ["", " ", "\t", "unknown", "ann", "Ann", "ann "]

type OddName = Int where 0 <= it < odd_names.size
type Name = missing | odd(OddName) | other(Text)

fn Name.owner(self) -> Text? {
  match self {
    :missing => none
    :odd(at) => odd_names[at]
    :other(text) => text
  }
}

type Flaw = backwards | negative

test "with any names, a load is refused for a true reason, or counts each name once" (
  records: List<(Drawn, Name)>,
  flaw: Flaw?,
  place: Size,
) {
  named =
    records.map(((drawn, name)) => Item { ..inputs.items_of([drawn])[0], owner: name.owner() })

  // A long list nearly always has a blank in it, so the rest of it is tried too.
  var items = each(named, named.filter(item => item.owner != ""))
  if flaw is some(kind) and not items.is_empty() {
    edit item = items[place % items.size]
    match kind {
      :backwards => item.end = item.start - 1
      :negative => item.weight = -1
    }
  }

  load = Load.of(items) catch e {
    expect model.faults(items).has("{e}")
    return
  }

  expect model.faults(items) == []
  expect load.steps(between(0, 12)) == model.steps(items, between(0, 12))
}

fn capacity_refusal(changes: [CapacityChange], initial: Int = 1) -> Text {
  _ = Capacity.changing(initial, changes) catch e { return "{e}" }
  "accepted"
}

test "a bad change is refused by its moment" {
  expect Capacity.changing(1, [change(4, 2), change(0, 1), change(4, 3)]) fails :conflict_at(4)
  expect Capacity.changing(1, [change(4, -1)]) fails :negative_at(4)
}

test "a contradiction is refused wherever it is in the list, even at the ends of time" {
  moment = each(Int.min_value(), 0, Int.max_value())
  var changes: List<CapacityChange> = [change(moment, 2), change(7, 1), change(moment, 2)]
  changes.insert(each(0..=3), change(moment, each(1, 3)))
  expect Capacity.changing(each(1, 2), changes) fails :conflict_at(at) and at == moment
}

test "a negative level is refused, even if it would never be in force" {
  latest = Int.max_value()
  expect Capacity.changing(1, [change(0, 2), change(latest, -1)]) fails :negative_at(latest)
}

test "a refused capacity says what's wrong, and from which moment" {
  good = change(4, 2)
  expect capacity_refusal([good, change(9, -3)]) == "the capacity from 9 is negative"
  expect capacity_refusal([good, CapacityChange { ..good, level: 3 }])
    == "there are two different capacities from 4"
}

test "a negative initial capacity is refused, even if it would never be in force" {
  (lowest, reason) = (Int.min_value(), "the initial capacity is negative")
  expect capacity_refusal([change(9, 2)], initial: -1) == reason
  expect capacity_refusal([], initial: lowest) == reason
  expect capacity_refusal([change(lowest, 2)], initial: -1) == reason
  expect capacity_refusal([change(9, -1)], initial: 2) == "the capacity from 9 is negative"
}

// Most drawn numbers are near 0, so that moments often tie, and many capacities are accepted.
type Near = Int where -1 <= it <= 6
type Number = near(Near) | far(Int)

fn Number.value(self) -> Int {
  match self {
    :near(number) => number
    :far(number) => number
  }
}

test "with any numbers, a capacity is refused for a true reason, or has no fault" (
  initial: Number,
  records: List<(Number, Number)>,
) {
  all = records.map(((from, level)) => change(from.value(), level.value()))

  // A long list nearly always has a fault in it, so a short one is tried too.
  changes = all.first_items(each(2, all.size))
  (answer, faults) =
    (capacity_refusal(changes, initial.value()), model.capacity_faults(initial.value(), changes))
  expect if faults.is_empty() { answer == "accepted" } else { faults.has(answer) }
}
