// Finds meetings in large calendars, with no limit on the options. Each is compared with the time
// that its load took to build, so that a slow machine passes too.

import atonce { Capacity, Item, Load, Meeting, Span, Venue }
import random

const minute_ns = 60_000_000_000
const day = 24 * 60
const year = Span { start: 0, end: 365 * day }

// Listing a year's 40 million attendees takes about 20 times as long as building its load. With a
// crowd, asking about each person for each option would be 10 billion questions.
const most_slowdown = 200

fn check(name: Str, items: [Item], count_options: fn(Load) -> Size) {
  started = Clock.monotonic()
  load = Load.of(items)
  built = Clock.monotonic()
  count = count_options(load)
  (building, asking) = (built - started, Clock.monotonic() - built)

  Console.print("{name}: built in {building}, and found {count} options in {asking}")
  if asking > building * most_slowdown { panic("{name}: finding a meeting is too slow") }
}

// Returns the number of options, once it has checked that they're all on the grid, and that a
// sample of them list just those who are free throughout.
fn checked_count(calendar: Load, meeting: Meeting, window: Span = year) -> Size {
  options = calendar.meeting_options(meeting, window)
  for at in 0..options.size by 10_000 {
    option = options[at]
    free = calendar.free_throughout(meeting.optional, Span { start: option.start, end: option.end })
    if option.attendees.join(" ") != free.keys().join(" ") { panic("option {at} is wrong") }
  }

  if options.any(
    option => option.start % meeting.grid != 0 or (option.end - meeting.length) % meeting.grid != 0
  ) {
    panic("an option is off the grid")
  }

  if options.is_empty() { panic("there are no options") }
  options.size
}

fn people(count: Size) -> List<Text> { List.filled_by(count, i => "person.number.{i}@example.com") }

// Items start at any minute, so nearly every start or end makes a new option.
fn check_busy_year() {
  names = people(200)
  var rng = random.new(1)
  items = List.filled_by(200_000, i => {
    start = rng.below(year.end)
    Item { start, end: start + 15 + rng.below(60), owner: names[i % names.size] }
  })

  meeting = Meeting { optional: Set.of(names), length: 60 }
  check("a year", items, calendar => checked_count(calendar, meeting))
  check("a year, on the half hour", items, calendar => checked_count(calendar, Meeting {
    ..meeting,
    grid: 30,
  }))

  // This window has over 10^15 points of its grid.
  fine =
    items.map(item => Item { ..item, start: item.start * minute_ns, end: item.end * minute_ns })
  check("a year in nanoseconds, on a grid of 7", fine, calendar => {
    checked_count(
      calendar,
      Meeting { ..meeting, length: 60 * minute_ns, grid: 7 },
      Span { start: 0, end: year.end * minute_ns },
    )
  })

  hours = Load.of(List.filled_by(365 * names.size, i => {
    start = i / names.size * day + 6 * 60 + i % names.size
    Item { start, end: start + 9 * 60, owner: names[i % names.size] }
  }))

  (bookings, capacity) = (Load.of(items), Capacity.fixed(25))
  check("a year, with hours and a venue", items, calendar => {
    calendar.meeting_options(meeting, year, hours, Venue { bookings, capacity }).size
  })
}

// Each of a crowd is free for one minute, so there are many options and each has one attendee.
fn check_crowd() {
  names = people(100_000)
  items = List.filled_by(2 * names.size, i => {
    (free, owner) = (i / 2, names[i / 2])
    if i % 2 == 0 {
      Item { start: 0, end: free, owner }
    } else {
      Item { start: free + 1, end: year.end, owner }
    }
  })

  meeting = Meeting { optional: Set.of(names), length: 1 }
  check("a crowd", items, calendar => {
    options = calendar.meeting_options(meeting, year)
    if options.size != names.size
        or options.any(option => option.attendees != [names[option.start]]) {
      panic("the crowd's options are wrong")
    }

    options.size
  })
}

fn main() {
  check_busy_year()
  check_crowd()
}
