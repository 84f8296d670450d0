// Compares the package with the model on moments and weights from the whole range of an Int.
//
// The model can only walk a few moments. But nothing changes between one start or end and the next,
// so it works in Ticks, and a Scale turns its questions and answers into real moments.

import atonce { Amount, Booking, Capacity, CapacityChange, Item, LevelTime, Load, Overload, Peak }
import atonce { Meeting, MeetingOption, Span, Venue }
import ./inputs { Drawn, Invitation, Limits, Small, Tick }
import ./model
import ./shorthand { between, step }

// The moment that each Tick stands for, and the amount that each drawn weight or limit does.
type Scale { moments: List<Int>, amounts: [Amount; 8] }

data DrawnScale { moments: [Int; 13], amounts: [Amount; 8] }

// The moments have to rise, so one that was drawn twice gives way to another near 0.
fn Scale.new(drawn: DrawnScale) -> Scale {
  var moments = Set.of(drawn.moments)
  for spare in -6..=6 {
    if moments.size < 13 { moments.add(spare) }
  }

  Scale { moments: moments.keys().sorted(), amounts: drawn.amounts }
}

fn Scale.span(self, start: Int, end: Int) -> Span { between(@moments[start], @moments[end]) }

fn Scale.length(self, start: Int, end: Int) -> u64 { u64(i128(@moments[end]) - @moments[start]) }

fn Scale.load(self, items: [Item]) -> Load {
  Load.of(items.map(item => Item { ..item, start: @moments[item.start], end: @moments[item.end] }))
}

fn Scale.capacity(self, limits: Limits) -> Capacity {
  Capacity.changing(@amounts[limits.initial], limits.changes.map((from, limit) => CapacityChange {
    from: @moments[from],
    level: @amounts[limit],
  }))
}

// Returns items that are in Ticks, but have their real weights.
fn Scale.items(self, drawn: [Drawn]) -> List<Item> {
  inputs.items_of(drawn).map(item => Item { ..item, weight: @amounts[item.weight] })
}

// Leaves out each item that would make a total too heavy, so that there's a load to ask about.
fn Scale.items_that_fit(self, drawn: [Drawn]) -> List<Item> {
  var kept = List<Item>()
  for item in @items(drawn) {
    if first_too_heavy(kept + [item]) is none { kept.push(item) }
  }

  kept
}

fn first_too_heavy(items: [Item]) -> Int? {
  model.moments(between(0, 12)).find_where(tick => model.exact_level(items, tick) > Int.max_value())
}

// Returns a length that's that of a span of Ticks, or just misses it.
fn Scale.length_near(self, a: Tick, b: Tick, nudge: Nudge) -> Amount {
  Int(min(max(i128(@length(min(a, b), max(a, b))) + nudge, 0), i128(Int.max_value())))
}

type Nudge = Int where -1 <= it <= 1

fn Scale.long_enough(self, runs: [Span], length: Amount) -> List<Span> {
  runs
    .filter(run => @length(run.start, run.end) >= u64(length))
    .map(run => @span(run.start, run.end))
}

test "a load is refused just when a total is too heavy" (
  drawn_scale: DrawnScale,
  drawn: List<Drawn>,
) {
  scale = Scale.new(drawn_scale)
  items = scale.items(drawn)
  if first_too_heavy(items) is some(tick) {
    expect scale.load(items) fails :too_heavy_at(moment) and moment == scale.moments[tick]
  } else {
    expect scale.load(items).highest_level() == model.highest_level(items, between(0, 12))
  }
}

test "wide steps, peaks and times match the model" (
  drawn_scale: DrawnScale,
  drawn: List<Drawn>,
  a: Tick,
  b: Tick,
) {
  scale = Scale.new(drawn_scale)
  (items, ticks) = (scale.items_that_fit(drawn), between(a, b))
  (load, window) = (scale.load(items), scale.span(a, b))
  steps = model.steps(items, ticks)

  expect load.level_at(scale.moments[a]) == model.level(items, a)
  expect load.steps(window)
    == steps.map(run => step(scale.moments[run.start], scale.moments[run.end], run.level))
  expect load.peaks(window) == model.peaks(items, ticks)
    .map(peak => Peak { ..peak, start: scale.moments[peak.start], end: scale.moments[peak.end] })
  expect load.contributors(window) == model.contributors(items, ticks)
  expect load.time_at_each_level(window) == model.times(items, ticks).map(row => LevelTime {
    ..row,
    time: steps.filter(run => run.level == row.level).sum(run => scale.length(run.start, run.end)),
  })
}

test "wide overloads and openings match the model" (
  drawn_scale: DrawnScale,
  drawn: List<Drawn>,
  limits: Limits,
  wanted: Drawn,
  nudge: Nudge,
) {
  scale = Scale.new(drawn_scale)
  (items, ticks) = (scale.items_that_fit(drawn), between(wanted.from, wanted.to))
  (load, window) = (scale.load(items), scale.span(wanted.from, wanted.to))
  capacity = scale.capacity(limits)

  overloads = model.overloads(items, ticks, tick => scale.amounts[limits.at(tick)])
  expect load.overloads(capacity, window) == overloads.map(overload => Overload {
    ..overload,
    start: scale.moments[overload.start],
    end: scale.moments[overload.end],
  })

  booking = Booking {
    length: 0,
    weight: scale.amounts[wanted.weight],
    owner: inputs.owner_of(wanted.owner),
  }

  runs = model.openings(items, booking, ticks, tick => scale.amounts[limits.at(tick)])
  for run in runs + [ticks] {
    length = scale.length_near(run.start, run.end, nudge)
    expect load.openings(capacity, Booking { ..booking, length }, window)
      == scale.long_enough(runs, length)
  }
}

test "wide free stretches match the model" (
  drawn_scale: DrawnScale,
  drawn: List<Drawn>,
  needed: Small,
  a: Tick,
  b: Tick,
  nudge: Nudge,
) {
  scale = Scale.new(drawn_scale)
  (items, ticks) = (scale.items_that_fit(drawn), between(a, b))
  (load, window) = (scale.load(items), scale.span(a, b))
  people = Set.of(inputs.names)

  runs = model.runs(ticks, tick => people.count(name => model.is_free(items, name, tick)) >= needed)
  for run in runs + [ticks] {
    length = scale.length_near(run.start, run.end, nudge)
    expect load.free_stretches(people, needed, window, length) == scale.long_enough(runs, length)
  }

  expect load.free_throughout(people, window) == Set.of(
    inputs.names.filter(name => model.moments(ticks).all(tick => model.is_free(items, name, tick)))
  )
}

// The tests above draw weights and lengths from the whole range, and this draws the counts.
test "a count that's asked for can be any amount" (drawn: List<Drawn>, count: Amount) {
  (items, window) = (inputs.items_of(drawn), between(0, 12))
  (load, people) = (Load.of(items), Set.of(inputs.names))
  peaks = model.peaks(items, window)

  expect load.peaks(window, limit: count) == peaks[..min(count, peaks.size)]
  expect load.free_stretches(people, needed: count, during: window)
    == model.runs(window, tick => people.count(name => model.is_free(items, name, tick)) >= count)
}

// A meeting's starts fall between the Ticks unless those are evenly spaced. These fill nearly all
// of time, from one end of it or the other.
fn Scale.even(is_early: Bool, amounts: [Amount; 8]) -> Scale {
  first = i128(Int.min_value()) + if is_early { 0 } else { 3 }
  Scale { moments: List.filled_by(13, tick => Int(first + i128(even_gap) * tick)), amounts }
}

const even_gap = Int.max_value() / 6

test "wide meetings match the model" (
  is_early: Bool,
  amounts: [Amount; 8],
  drawn: List<Drawn>,
  drawn_shifts: List<Drawn>?,
  drawn_bookings: List<Drawn>,
  invitation: Invitation,
  limits: Limits,
  weight: Small?,
) {
  scale = Scale.even(is_early, amounts)
  (items, booked) = (scale.items_that_fit(drawn), scale.items_that_fit(drawn_bookings))
  (shifts, meeting) = (drawn_shifts.map(all => scale.items_that_fit(all)), invitation.meeting())
  options = model.meeting_options(items, meeting, between(0, 12), shifts, tick => {
    taken = weight else return true
    model.exact_level(booked, tick) + amounts[taken] <= amounts[limits.at(tick)]
  })

  // This is the shortest length that always reaches into as many Ticks as the drawn one.
  length = (max(meeting.length, 1) - 1) * even_gap + 1
  (load, hours) = (scale.load(items), shifts.map(all => scale.load(all)))
  (bookings, capacity) = (scale.load(booked), scale.capacity(limits))
  venue = weight.map(taken => Venue { bookings, capacity, weight: amounts[taken] })
  expect load.meeting_options(Meeting { ..meeting, length }, scale.span(0, 12), hours, venue)
    == options.map(option => MeetingOption {
      ..option,
      start: scale.moments[option.start],
      end: scale.moments[option.end],
    })
}
