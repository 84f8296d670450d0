// Finds the moments at which something of a given length could start.

import ./profile { Builder, Profile }
import ./spans { Span, earliest, latest }
import ./stretches { long_stretches_where }

// Returns a profile that's 1 at each start from which test(a's level, b's level) stays true for a
// whole length, without leaving a window. It's 0 everywhere else.
pub fn starts_where(
  a: Profile,
  b: Profile,
  window: Span,
  length: Int,
  test: pure fn(Int, Int) -> Bool,
) -> Profile {
  require length >= 1
  claim every start: Int { result.at(start) <= 1 }
  claim every start in earliest..latest {
    (result.at(start) == 1)
      == (window.start <= start
        and start + length <= window.end
        and every moment in start..start + length { test(a.at(moment), b.at(moment)) })
  }

  stretches = long_stretches_where(a, b, window, length, test)
  var builder = Builder.new()
  for done, stretch in stretches {
    invariant builder.reached
      == if done == 0 { earliest } else { stretches[done - 1].end - length + 1 }
    invariant every start in earliest..builder.reached {
      builder.at(start) == if fits(stretches, start, length) { 1 } else { 0 }
    }

    builder.hold(0, stretch.start)
    builder.hold(1, stretch.end - length + 1)
  }

  prove every start in window.start..window.end {
    if start + length <= window.end
        and every moment in start..start + length { test(a.at(moment), b.at(moment)) } {
      fits(stretches, start, length)
    }
  } by {
    spec slot = Span { start, end: start + length }
    prove any span in stretches { span.start <= slot.start and slot.end <= span.end }
  }

  builder.finish(0)
}

spec fn fits(stretches: [Span], start: Int, length: Int) -> Bool {
  any stretch in stretches { stretch.start <= start and start + length <= stretch.end }
}
