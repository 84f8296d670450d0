import atonce { Booking, Capacity, Item, Load, Overload }
import ./inputs { Drawn }
import ./model
import ./shorthand { between, step }

test "an owner's overlapping spans count once, and other people's add to them" {
  load = Load.of([
    Item { start: 0, end: 6, owner: "ann" },
    Item { start: 2, end: 8, owner: "ann" },
    Item { start: 5, end: 7, owner: "bo" },
  ])

  expect load.steps() == [step(0, 5, 1), step(5, 7, 2), step(7, 8, 1)]
}

test "an owner weighs as much as their heaviest active span" {
  load = Load.of([
    Item { start: 2, end: 4, weight: 5, owner: "ann" },
    Item { start: 0, end: 6, weight: 2, owner: "ann" },
  ])

  expect load.steps() == [step(0, 2, 2), step(2, 4, 5), step(4, 6, 2)]
}

test "identical items with no owner each count" {
  item = Item { start: 0, end: 1 }
  expect Load.of([item, item]).level_at(0) == 2
}

test "three cars with blank plates are refused, and not counted as one" {
  car = Item { start: 9, end: 12, owner: "" }
  expect Load.of([car, car, car]) fails :empty_owner(at) and at < 3
}

test "three cars with no owner overload two spaces" {
  (load, spaces) = (Load.of(List.filled(3, Item { start: 9, end: 12 })), Capacity.fixed(2))
  expect load.level_at(10) == 3
  expect load.overloads(spaces) == [Overload { start: 9, end: 12, excess: 1 }]
  expect load.openings(spaces, Booking { length: 1 }, between(9, 12)) == []
}

test "a space or a stand-in is one owner like any other" {
  load = Load.of([" ", " ", "unknown", "unknown"].map(owner => Item { start: 9, end: 12, owner }))
  expect load.level_at(10) == 2
}

test "a question may use an empty name, which owns nothing" {
  load = Load.of(["Ann", "Bo"].map(owner => Item { start: 9, end: 12, owner }))
  (room, day) = (Capacity.fixed(2), between(8, 14))
  around = [between(8, 9), between(12, 14)]
  expect load.openings(room, Booking { length: 1, owner: "" }, day) == around
  expect load.openings(room, Booking { length: 1 }, day) == around
  expect load.openings(room, Booking { length: 1, owner: "Ann" }, day) == [day]

  people: Set<Text> = Set.of(["Ann", "", "Cy"])
  expect load.free_throughout(people, between(9, 12)).keys() == ["", "Cy"]
  expect load.free_stretches(people, needed: 2, during: day) == [day]
}

test "weight that counts once can't overflow by being given twice" {
  item = Item { start: 0, end: 1, weight: Int.max_value(), owner: "ann" }
  expect Load.of([item, item]).level_at(0) == Int.max_value()
  expect Load.of([item, Item { ..item, owner: "bo" }]) fails :too_heavy_at(0)
}

// Names that a record with a missing owner might hold, and some that are easily confused.
const odd_names: List<Text> = ["", " ", "\t", "unknown", "ann", "Ann", "ann "]

type OddName = Int where 0 <= it < odd_names.size
type Name = missing | odd(OddName) | other(Text)

fn Name.owner(self) -> Text? {
  match self {
    :missing => none
    :odd(at) => odd_names[at]
    :other(text) => text
  }
}

type Flaw = backwards | negative

test "with any names, a load is refused for a true reason, or counts each name once" (
  records: List<(Drawn, Name)>,
  flaw: Flaw?,
  place: Size,
) {
  named =
    records.map(((drawn, name)) => Item { ..inputs.items_of([drawn])[0], owner: name.owner() })

  // A long list nearly always has a blank in it, so the rest of it is tried too.
  var items = each(named, named.filter(item => item.owner != ""))
  if flaw is some(kind) and not items.is_empty() {
    edit item = items[place % items.size]
    match kind {
      :backwards => item.end = item.start - 1
      :negative => item.weight = -1
    }
  }

  load = Load.of(items) catch e {
    expect model.faults(items).has("{e}")
    return
  }

  expect model.faults(items) == []
  expect load.steps(between(0, 12)) == model.steps(items, between(0, 12))
}
