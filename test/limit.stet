// Asks for the first of very many peaks, and the first of very many options for a meeting. Only
// that one's list should be gathered, so it should take about as long as a call that gathers few or
// none.

import atonce { Item, Load, Meeting, Span }
import ./timing { compare, time_of }

const spaces = 2_000
const visits = 100_000

// A car park fills 100,000 times.
fn check_peaks() {
  staying = List.filled(spaces - 1, Item { start: 0, end: 2 * visits })
  load = Load.of(staying + List.filled_by(visits, i => Item { start: 2 * i, end: 2 * i + 1 }))
  cars = List.filled_by(spaces, i => Size(i))

  steps = time_of("steps", () => load.steps().size == 2 * visits)
  first = time_of("peaks", () => {
    [peak] = load.peaks(limit: 1) else return false
    peak.start == 0 and peak.end == 1 and peak.level == spaces and peak.contributors == cars
  })

  // Finding the first peak takes a few times as long as listing the steps, and gathering every
  // peak's cars takes thousands of times as long.
  compare("the first peak, and the steps", first, steps, most_slowdown: 50)
}

// The first of 2,000 people is busy 100,000 times, and the rest are always free.
fn check_meetings() {
  names = List.filled_by(2_000, i => "{i}")
  calls = List.filled_by(100_000, i => Item { start: 2 * i + 1, end: 2 * i + 2, owner: names[0] })
  calendar = Load.of(calls + [Item { start: 0, end: 1, owner: names[0] }])
  window = Span { start: 0, end: 200_000 }
  (few, all) =
    (time_first_option(calendar, names[..2], window), time_first_option(calendar, names, window))

  // There are as many options either way, so these take about as long. Listing every option's
  // attendees takes over a hundred times as long.
  compare("the first option with 2,000 people, and with 2", all, few, most_slowdown: 20)
}

fn time_first_option(calendar: Load, names: [Text], window: Span) -> Duration {
  meeting = Meeting { optional: Set.of(names), length: 1 }
  time_of("meeting_options", () => {
    [option] = calendar.meeting_options(meeting, window, limit: 1) else return false
    option.start == 2 and option.end == 3 and option.attendees.join(" ") == names.join(" ")
  })
}

fn main() {
  check_peaks()
  check_meetings()
}
