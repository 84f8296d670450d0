// Asks about narrow windows of a small load and of a large one, which should take about as long.

import atonce { Amount, Booking, Capacity, CapacityChange, Item, Load, Meeting, Span, Venue }
import ./timing { compare, time_of }

const period = 10

// A search of the large load takes a few times as long, and a scan hundreds of times as long.
const most_slowdown = 20

// Every period is the same, so a window of one period has the same answers wherever it is.
type Calendar { periods: Int, load: Load, changing: Capacity, shifts: Capacity }

// One long item that's in every window mustn't make a search look at all that start after it. Items
// with and without weight are indexed apart, so each period has both kinds, whichever the long one
// is. The capacities have room for it, so that its weight changes no overload or opening.
fn Calendar.new(periods: Int, long_weight: Amount) -> Calendar {
  starts = List.filled_by(periods, i => i * period)
  long = Item { start: 0, end: periods * period, weight: long_weight, owner: "away" }
  items = starts.flat_map(start => [
    Item { start, end: start + 6, owner: "{start % 70}" },
    Item { start: start + 2, end: start + 4, weight: 2 },
    Item { start: start + 7, end: start + 9, weight: 0 },
  ])
  changes = starts.flat_map(from => [
    CapacityChange { from, level: 2 + long_weight },
    CapacityChange { from: from + 8, level: long_weight },
  ])
  shifts = starts.map(start => Item { start, end: start + 8, weight: 2 })

  Calendar {
    periods,
    load: Load.of(items + [long]),
    changing: Capacity.changing(0, changes),
    shifts: Capacity.from_load(Load.of(shifts + [long])),
  }
}

// Asks about windows from the first period to the last.
fn are_all_right(copies: [Calendar], is_right: fn(Calendar, Span) -> Bool) -> Bool {
  for query in 0..200 {
    // With just one copy, the optimizer would move a call that has no window out of this loop.
    calendar = copies[query % copies.size]
    start = query % 50 * (calendar.periods - 1) / 49 * period
    if not is_right(calendar, Span { start, end: start + period }) { return false }
  }

  true
}

fn check(small: [Calendar], large: [Calendar], name: Str, is_right: fn(Calendar, Span) -> Bool) {
  quick = time_of(name, () => are_all_right(small, is_right))
  slow = time_of(name, () => are_all_right(large, is_right))
  compare("{name}, on the large load and the small", slow, quick, most_slowdown)
}

fn check_every_query(long_weight: Amount) {
  Console.print("With a long item of weight {long_weight}:")
  small = List.filled(2, Calendar.new(50, long_weight))
  large = List.filled(2, Calendar.new(200_000, long_weight))
  (highest, contributors) = (3 + long_weight, if long_weight > 0 { 3 } else { 2 })
  booking = Booking { length: 2 }

  check(small, large, "extent", (calendar, day) => calendar.load.extent().end >= day.end - 4)
  check(
    small,
    large,
    "level_at",
    (calendar, day) => calendar.load.level_at(day.start + 3) == highest,
  )
  check(small, large, "steps", (calendar, day) => calendar.load.steps(day).size == 4)
  check(
    small,
    large,
    "highest_level",
    (calendar, day) => calendar.load.highest_level(day) == highest,
  )
  check(
    small,
    large,
    "time_at_each_level",
    (calendar, day) => calendar.load.time_at_each_level(day).size == 3,
  )
  check(small, large, "overloads", (calendar, day) => {
    calendar.load.overloads(calendar.changing, day).size == 1
      and calendar.load.overloads(calendar.shifts, day).size == 1
  })

  check(small, large, "openings", (calendar, day) => {
    calendar.load.openings(calendar.changing, booking, day).size == 2
      and calendar.load.openings(calendar.shifts, booking, day).size == 2
  })

  check(small, large, "contributors", (calendar, day) => {
    overload = calendar.load.overloads(calendar.changing, day)[0]
    calendar.load.contributors(Span { start: overload.start, end: overload.end }).size
      == contributors
  })

  check(small, large, "peaks", (calendar, day) => {
    calendar.load.peaks(day).map(peak => peak.contributors.size) == [contributors]
  })

  check(small, large, "openings for an owner", (calendar, day) => {
    calendar.load.openings(calendar.changing, Booking { ..booking, owner: "0" }, day).size == 2
  })

  team = Set.of(List.filled_by(7, i => "{i * period}"))
  check(small, large, "free_throughout", (calendar, day) => {
    calendar.load.free_throughout(team, day).size == team.size - 1
  })

  check(small, large, "free_stretches", (calendar, day) => {
    calendar.load.free_stretches(team, team.size, day) == [Span { ..day, start: day.start + 6 }]
  })

  meeting = Meeting { optional: team, length: 2 }
  check(small, large, "meeting_options", (calendar, day) => {
    calendar.load.meeting_options(meeting, day).map(option => option.attendees.size) == [7, 6]
  })

  // Passing the hours or making the Venue mustn't copy a load or a capacity.
  check(small, large, "meeting_options with hours and a venue", (calendar, day) => {
    venue = Venue { bookings: calendar.load, capacity: calendar.changing }
    options =
      calendar.load.meeting_options(Meeting { ..meeting, needed: 0 }, day, calendar.load, venue)
    options.map(option => option.end - option.start) == [2, 4]
  })
}

// However many short items start after a long one, the last are as quick to ask about as the first.
fn check_late_contributors() {
  (count, asked) = (200_000, 2_000)
  short = List.filled_by(count, i => Item { start: i * period, end: i * period + 6 })
  load = Load.of([Item { start: 0, end: count * period }] + short)

  early = time_of("early contributors", () => are_contributors_right(load, 0, asked))
  late = time_of("late contributors", () => are_contributors_right(load, count - asked, count))
  compare("contributors, near the end and near the start", late, early, most_slowdown)
  if not are_contributors_right(load, 0, count) { panic("a period's contributors are wrong") }
}

fn are_contributors_right(load: Load, first: Int, past: Int) -> Bool {
  for i in first..past {
    span = Span { start: i * period, end: (i + 1) * period }
    if load.contributors(span) != [0, i + 1] { return false }
  }

  true
}

fn main() {
  check_late_contributors()
  check_every_query(long_weight: 0)
  check_every_query(long_weight: 1)
}
