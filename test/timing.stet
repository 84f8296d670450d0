// What the scripts use to check speed. They compare two times, and set none of their own, so that a
// slow machine passes too.

// Returns the best time of a few rounds, since another process may interrupt any one of them.
// Panics if an answer is wrong.
pub fn time_of(name: Str, is_right: fn() -> Bool) -> Duration {
  var best = 24h
  for _ in 0..7 {
    started = Clock.monotonic()
    if not is_right() { fail_check("{name}: the answer is wrong") }
    best = min(best, Clock.monotonic() - started)
  }

  best
}

// Prints both times, and panics if the one that's measured is too many times its baseline.
pub fn compare(name: Str, measured: Duration, baseline: Duration, most_slowdown: Size) {
  Console.print("{name}: {measured}, against {baseline}")

  // The extra millisecond is for calls that are too quick for the clock to measure.
  if measured > baseline * most_slowdown + 1ms { fail_check("{name}: this is too slow") }
}

// An optimized build doesn't print the values in a panic's message, so they're logged first.
fn fail_check(reason: Str) -> never {
  Log.line("{reason}")
  panic("a timed check failed")
}
