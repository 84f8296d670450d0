// Compares the package with the model on moments and weights from the whole range of an Int.

import atonce { Amount, Booking, LevelTime, Load, Overload, Peak }
import ./inputs { Drawn, Limits, Small, Tick }
import ./model
import ./scale { DrawnScale, Nudge, Scale }
import ./shorthand { between, step }

test "wide steps, peaks and times match the model" (
  drawn_scale: DrawnScale,
  drawn: List<Drawn>,
  a: Tick,
  b: Tick,
) {
  scale = Scale.new(drawn_scale)
  (items, ticks) = (scale.items_that_fit(drawn), between(a, b))
  (load, window) = (scale.load(items), scale.span(a, b))
  steps = model.steps(items, ticks)

  expect load.level_at(scale.moments[a]) == model.level(items, a)
  expect load.steps(window)
    == steps.map(run => step(scale.moments[run.start], scale.moments[run.end], run.level))
  expect load.peaks(window) == model.peaks(items, ticks)
    .map(peak => Peak { ..peak, start: scale.moments[peak.start], end: scale.moments[peak.end] })
  expect load.contributors(window) == model.contributors(items, ticks)
  expect load.time_at_each_level(window) == model.times(items, ticks).map(row => LevelTime {
    ..row,
    time: steps.filter(run => run.level == row.level).sum(run => scale.length(run.start, run.end)),
  })
}

test "wide overloads and openings match the model" (
  drawn_scale: DrawnScale,
  drawn: List<Drawn>,
  limits: Limits,
  wanted: Drawn,
  nudge: Nudge,
) {
  scale = Scale.new(drawn_scale)
  (items, ticks) = (scale.items_that_fit(drawn), between(wanted.from, wanted.to))
  (load, window) = (scale.load(items), scale.span(wanted.from, wanted.to))
  capacity = scale.capacity(limits)

  overloads = model.overloads(items, ticks, tick => scale.amounts[limits.at(tick)])
  expect load.overloads(capacity, window) == overloads.map(overload => Overload {
    ..overload,
    start: scale.moments[overload.start],
    end: scale.moments[overload.end],
  })

  booking = Booking {
    length: 0,
    weight: scale.amounts[wanted.weight],
    owner: inputs.owner_of(wanted.owner),
  }

  runs = model.openings(items, booking, ticks, tick => scale.amounts[limits.at(tick)])
  for run in runs + [ticks] {
    length = scale.length_near(run.start, run.end, nudge)
    expect load.openings(capacity, Booking { ..booking, length }, window)
      == scale.long_enough(runs, length)
  }
}

test "wide free stretches match the model" (
  drawn_scale: DrawnScale,
  drawn: List<Drawn>,
  needed: Small,
  a: Tick,
  b: Tick,
  nudge: Nudge,
) {
  scale = Scale.new(drawn_scale)
  (items, ticks) = (scale.items_that_fit(drawn), between(a, b))
  (load, window) = (scale.load(items), scale.span(a, b))
  people = Set.of(inputs.names)

  runs = model.runs(ticks, tick => people.count(name => model.is_free(items, name, tick)) >= needed)
  for run in runs + [ticks] {
    length = scale.length_near(run.start, run.end, nudge)
    expect load.free_stretches(people, needed, window, length) == scale.long_enough(runs, length)
  }

  expect load.free_throughout(people, window) == Set.of(
    inputs.names.filter(name => model.moments(ticks).all(tick => model.is_free(items, name, tick)))
  )
}

// The tests above draw weights and lengths from the whole range, and this draws the counts.
test "a count that's asked for can be any amount" (drawn: List<Drawn>, count: Amount) {
  (items, window) = (inputs.items_of(drawn), between(0, 12))
  (load, people) = (Load.of(items), Set.of(inputs.names))
  peaks = model.peaks(items, window)

  expect load.peaks(window, limit: count) == peaks[..min(count, peaks.size)]
  expect load.free_stretches(people, needed: count, during: window)
    == model.runs(window, tick => people.count(name => model.is_free(items, name, tick)) >= count)
}
