// Runs every call on large loads, in the shapes that would make a careless version quadratic.

import atonce { Booking, Capacity, CapacityChange, Item, Load, Meeting, Span }

const count = 1_000_000

// What a shape's load has to come to.
data Expected { steps: Size, highest: Int, peaks: Size, contributors: Size }

fn check(name: Str, expected: Expected, item_at: fn(Int) -> Item) {
  // 7919 is a prime, so this gives each item once, but out of order.
  items = List.filled_by(count, i => item_at(i * 7919 % count))
  started = Clock.monotonic()
  load = Load.of(items)
  built = Clock.monotonic()

  peaks = load.peaks()
  found = Expected {
    steps: load.steps().size,
    highest: load.highest_level(),
    peaks: peaks.size,
    contributors: peaks.sum(peak => peak.contributors.size),
  }

  if found != expected { panic("{name}: expected {expected}, but found {found}") }

  // An opening for a booking with no weight is any time that isn't overloaded.
  window = load.extent()
  capacity =
    Capacity.changing(0, List.filled_by(count, i => CapacityChange { from: 2 * i, level: i % 3 }))
  overloads =
    load.overloads(capacity).map(overload => Span { start: overload.start, end: overload.end })
  open = time_in(load.openings(capacity, Booking { length: 1, weight: 0, owner: "0" }, window))
  if time_in(overloads) + open != window.end - window.start {
    panic("{name}: overloads and openings don't fill the window")
  }

  if overloads.any(overload => load.contributors(overload).is_empty()) {
    panic("{name}: nobody is behind an overload")
  }

  times = load.time_at_each_level()
  if Int(times.sum(row => row.time)) != window.end - window.start {
    panic("{name}: the levels' times don't fill the window")
  }

  // Every item has an owner and some weight, so everyone is free just when the level is 0.
  everyone = Set.of(load.items.filter_map(item => item.owner))
  quiet = times.filter(row => row.level == 0).sum(row => row.time)
  if time_in(load.free_stretches(everyone, everyone.size, window)) != Int(quiet) {
    panic("{name}: free time isn't quiet time")
  }

  if not load.free_throughout(everyone, window).is_empty() {
    panic("{name}: someone is never busy")
  }

  meeting = Meeting { optional: everyone, length: 1, needed: 0 }
  [best] = load.meeting_options(meeting, window, limit: 1) else panic("{name}: there's no option")
  free = load.free_throughout(everyone, Span { start: best.start, end: best.end })
  if best.attendees.size != free.size or (quiet > 0 and free.size != everyone.size) {
    panic("{name}: the best option is wrong")
  }

  Console.print("{name}: built in {built - started}, and queried in {Clock.monotonic() - built}")
}

fn time_in(spans: [Span]) -> Int { spans.sum(span => span.end - span.start) }

fn main() {
  check(
    "every item is a peak",
    Expected { steps: 2 * count - 1, highest: 1, peaks: count, contributors: count },
    i => Item { start: 2 * i, end: 2 * i + 1, owner: "{i % 1000}" },
  )
  check(
    "nested, with an owner each",
    Expected { steps: 2 * count - 1, highest: count, peaks: 1, contributors: count },
    i => Item { start: i, end: 2 * count - i, owner: "{i}" },
  )
  check(
    "nested, with one owner",
    Expected { steps: 2 * count - 1, highest: count, peaks: 1, contributors: count },
    i => Item { start: i, end: 2 * count - i, weight: i + 1, owner: "0" },
  )
}
