// Finds the moments at which something of a given length could start.

import ./profile { Builder, Profile }
import ./spans { Span }
import ./stretches { long_stretches_where }

// Returns a profile that's 1 at each start from which test(a's level, b's level) stays true for a
// whole length, without leaving a window. It's 0 everywhere else.
pub fn starts_where(
  a: Profile,
  b: Profile,
  window: Span,
  length: Int,
  test: pure fn(Int, Int) -> Bool,
) -> Profile {
  require length >= 1

  var builder = Builder.new()
  for stretch in long_stretches_where(a, b, window, length, test) {
    builder.hold(0, stretch.start)
    builder.hold(1, stretch.end - length + 1)
  }

  builder.finish(0)
}
