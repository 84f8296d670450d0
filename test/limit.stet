// Asks for the first peak of a car park that fills 100,000 times. Only that peak's cars should be
// gathered, so it should take about as long as listing the steps, which gathers none. It compares
// the two, and sets no time of its own, so that a slow machine passes too.

import atonce { Item, Load }

const spaces = 2_000
const visits = 100_000

// Finding the first peak takes a few times as long, and gathering every peak's cars takes
// thousands of times as long.
const most_slowdown = 50

// Keeps the best of a few rounds, since another process may interrupt any one of them.
fn time_of(name: Str, is_right: fn() -> Bool) -> Duration {
  var best = 24h
  for _ in 0..7 {
    started = Clock.monotonic()
    if not is_right() { panic("{name}: the answer is wrong") }
    best = min(best, Clock.monotonic() - started)
  }

  best
}

fn main() {
  staying = List.filled(spaces - 1, Item { start: 0, end: 2 * visits })
  load = Load.of(staying + List.filled_by(visits, i => Item { start: 2 * i, end: 2 * i + 1 }))
  cars = List.filled_by(spaces, i => Size(i))

  steps = time_of("steps", () => load.steps().size == 2 * visits)
  first = time_of("peaks", () => {
    [peak] = load.peaks(limit: 1) else return false
    peak.start == 0 and peak.end == 1 and peak.level == spaces and peak.contributors == cars
  })

  Console.print("{steps} for the steps, and {first} for the first peak")

  // The extra millisecond is for calls that are too quick for the clock to measure.
  if first > steps * most_slowdown + 1ms { panic("peaks gathers contributors past its limit") }
}
