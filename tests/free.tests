import atonce { Item, Load }
import ./inputs { Drawn, Small, Tick }
import ./model
import ./shorthand { between }

const team: Set<Text> = Set.of(["ann", "bo", "cy"])

fn diary() -> Load {
  Load.of([
    Item { start: 0, end: 4, owner: "ann" },
    Item { start: 2, end: 5, owner: "ann", weight: 9 },
    Item { start: 5, end: 8, owner: "bo", weight: 0 },
    Item { start: 0, end: 10, owner: "a stranger" },
    Item { start: 0, end: 10 },
  ])
}

test "only participants count, and each counts as one whatever their items weigh" {
  expect diary().free_stretches(team, 3, between(0, 10)) == [between(8, 10)]
  expect diary().free_stretches(team, 3, between(0, 10), length: 3) == []
}

test "who is free can change during a stretch" {
  expect diary().free_stretches(team, 2, between(0, 10)) == [between(0, 10)]
  expect diary().free_throughout(team, between(0, 10)).keys() == ["cy"]
  expect diary().free_throughout(team, between(5, 10)).keys() == ["ann", "cy"]
}

test "those who are free stay in the order given, whatever order the items are in" {
  rota: Set<Text> = Set.of(["ann", "bo", "cy", "di"])
  (ann, bo) = (Item { start: 0, end: 9, owner: "ann" }, Item { start: 0, end: 9, owner: "bo" })
  expect Load.of([ann]).free_throughout(rota, between(0, 5)).keys() == ["bo", "cy", "di"]
  expect Load.of(each([ann, bo], [bo, ann])).free_throughout(rota, between(0, 5)).keys()
    == ["cy", "di"]
}

test "nobody is busy in a span with no length, or because of an item with none" {
  load =
    Load.of([Item { start: 0, end: 10, owner: "Ann" }, Item { start: 11, end: 11, owner: "Bo" }])
  pair: Set<Text> = Set.of(["Bo", "Ann"])
  expect load.free_throughout(pair, each(between(5, 5), between(10, 12))).keys() == ["Bo", "Ann"]
  expect load.free_stretches(pair, 2, between(0, 12), length: 0) == [between(10, 12)]
}

test "needing nobody always works, and needing more than everyone never does" {
  expect diary().free_stretches(Set(), 0, between(0, 10)) == [between(0, 10)]
  expect diary().free_stretches(team, each(4, Int.max_value()), between(0, 10)) == []
}

test "free stretches match the model" (
  drawn: List<Drawn>,
  invited: List<Small>,
  needed: Small,
  length: Small,
  a: Tick,
  b: Tick,
) {
  (items, window) = (inputs.items_of(drawn), between(a, b))
  people = Set.of(invited.map(number => inputs.owner_of(number) else "has no items"))
  expected = model
    .runs(window, moment => people.count(name => model.is_free(items, name, moment)) >= needed)
    .filter(run => run.end - run.start >= length)

  load = Load.of(items)
  expect load.free_stretches(people, needed, window, length) == expected
  expect load.free_throughout(people, window).keys() == people.keys()
    .filter(name => model.moments(window).all(moment => model.is_free(items, name, moment)))
}
