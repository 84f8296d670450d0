// A slow, plain version of the package, which looks at one moment at a time. It shares no logic
// with the real one.

import atonce { Booking, CapacityChange, Item, LevelTime, Meeting, MeetingOption, Overload, Peak }
import atonce { Span, Step }
import ./shorthand { between, step }

pub fn moments(span: Span) -> List<Int> {
  List.filled_by(span.end - span.start, offset => span.start + offset)
}

pub fn level(items: [Item], moment: Int) -> Int { Int(exact_level(items, moment)) }

// The level, even where it's too large for an Int.
pub fn exact_level(items: [Item], moment: Int) -> i128 {
  active = items.filter(item => item.start <= moment < item.end)
  var total = active.filter(item => item.owner is none).sum(item => i128(item.weight))
  for name in Set.of(active.filter_map(item => item.owner)) {
    total += active.filter(item => item.owner == name).map(item => item.weight).max() else 0
  }

  total
}

// Every true reason to refuse one of the items, in the words that a caller sees.
pub fn faults(items: [Item]) -> List<Text> {
  var found = List<Text>()
  for position, item in items {
    if item.end < item.start { found.push("item {position} ends before it starts") }
    if item.weight < 0 { found.push("item {position} has a negative weight") }
    if item.owner == "" { found.push("item {position} has an empty owner") }
  }

  found
}

// Every true reason to refuse a changing capacity, in the words that a caller sees.
pub fn capacity_faults(initial: Int, changes: [CapacityChange]) -> List<Text> {
  var found = List<Text>()
  if initial < 0 { found.push("the initial capacity is negative") }
  for change in changes {
    if change.level < 0 { found.push("the capacity from {change.from} is negative") }
    if changes.any(other => other.from == change.from and other.level != change.level) {
      found.push("there are two different capacities from {change.from}")
    }
  }

  found
}

pub fn steps(items: [Item], window: Span) -> List<Step> {
  moments(window)
    .chunks_by(moment => level(items, moment))
    .map(run => step(run[0], run[0] + run.size, level(items, run[0])))
}

pub fn contributors(items: [Item], span: Span) -> List<Size> {
  var positions = List<Size>()
  for position, item in items {
    if moments(span).any(moment => level([item], moment) > 0) { positions.push(position) }
  }

  positions
}

// From the first moment that has any load to the last. The items have to be within 0 to 12.
pub fn extent(items: [Item]) -> Span {
  loaded = moments(between(0, 12)).filter(moment => level(items, moment) > 0)
  if loaded.is_empty() { between(0, 0) } else { between(loaded[0], loaded[loaded.size - 1] + 1) }
}

pub fn highest_level(items: [Item], window: Span) -> Int {
  moments(window).map(moment => level(items, moment)).max() else 0
}

pub fn peaks(items: [Item], window: Span) -> List<Peak> {
  highest = highest_level(items, window)
  runs(window, moment => highest > 0 and level(items, moment) == highest).map(run => Peak {
    start: run.start,
    end: run.end,
    level: highest,
    contributors: contributors(items, run),
  })
}

pub fn times(items: [Item], window: Span) -> List<LevelTime> {
  moments(window)
    .map(moment => level(items, moment))
    .sorted()
    .chunks_by(reached => reached)
    .map(run => LevelTime { level: run[0], time: u64(run.size) })
}

pub fn overloads(items: [Item], window: Span, limit_at: fn(Int) -> Int) -> List<Overload> {
  runs(window, moment => level(items, moment) > limit_at(moment)).map(run => {
    excesses = moments(run).map(moment => level(items, moment) - limit_at(moment))
    excess = excesses.max() else panic("a run is never empty")
    Overload { start: run.start, end: run.end, excess }
  })
}

// Books the whole window, and looks for where that's within the limit.
pub fn openings(
  items: [Item],
  booking: Booking,
  window: Span,
  limit_at: fn(Int) -> Int,
) -> List<Span> {
  booked = items
    + [Item { start: window.start, end: window.end, weight: booking.weight, owner: booking.owner }]
  runs(window, moment => exact_level(booked, moment) <= limit_at(moment))
    .filter(run => run.end - run.start >= booking.length)
}

// The level of the latest change so far, or the initial one if there's been none.
pub fn capacity_at(initial: Int, changes: [CapacityChange], moment: Int) -> Int {
  so_far = changes.filter(change => change.from <= moment)
  so_far.max_by(change => change.from)?.level else initial
}

// The longest runs of moments that pass a test.
pub fn runs(window: Span, passes: fn(Int) -> Bool) -> List<Span> {
  moments(window)
    .chunks_by(moment => passes(moment))
    .filter(run => passes(run[0]))
    .map(run => between(run[0], run[0] + run.size))
}

pub fn is_free(items: [Item], name: Str, moment: Int) -> Bool {
  not items.any(item => item.owner == name and item.start <= moment < item.end)
}

fn is_available(items: [Item], shifts: List<Item>?, name: Str, span: Span) -> Bool {
  moments(span).all(moment => {
    is_working = if shifts is some(all) { not is_free(all, name, moment) } else { true }
    is_working and is_free(items, name, moment)
  })
}

// Tries each start on the grid in turn. It stretches the last option if that ends with the start
// before, has the same attendees, and would still be safe to book in any part.
pub fn meeting_options(
  items: [Item],
  meeting: Meeting,
  window: Span,
  shifts: List<Item>?,
  has_room: fn(Int) -> Bool,
) -> List<MeetingOption> {
  from meeting

  var invited = List<Str>(), options = List<MeetingOption>()
  for name in meeting.required { invited.push_unique(name) }
  for name in meeting.optional { invited.push_unique(name) }
  grid = max(meeting.grid, 1)
  for start in moments(window).filter(moment => moment % grid == 0) {
    slot = between(start, start + max(meeting.length, 1))
    attendees = invited.filter(name => is_available(items, shifts, name, slot))
    will_do = slot.end <= window.end
      and meeting.required.all(name => attendees.has(name))
      and attendees.size >= meeting.needed
      and moments(slot).all(moment => has_room(moment))
    if not will_do { continue }

    if options.last() is some(last)
        and slot.end - last.end == grid
        and last.attendees == attendees
        and attendees.all(name => is_available(items, shifts, name, between(last.start, slot.end)))
        and moments(between(last.start, slot.end)).all(moment => has_room(moment)) {
      options[options.size - 1].end = slot.end
    } else {
      options.push(MeetingOption { start, end: slot.end, attendees })
    }
  }

  options.sorted_by(option => (-option.attendees.size, option.start))
}
