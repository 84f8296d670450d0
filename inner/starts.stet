// Finds the moments at which something of a given length could start.

import ./grid { Grid, point_after, point_before, trim_to_grid }
import ./profile { Builder, Profile }
import ./spans { Span, earliest, latest }
import ./stretches { long_stretches_where }

// Returns a profile that's 1 at each start on a grid from which test(a's level, b's level) stays
// true for a whole length, without leaving a window. Between two points of the grid, it's 1 if the
// test stays true from the first to the end of a length from the second. It's 0 everywhere else.
pub fn starts_where(
  a: Profile,
  b: Profile,
  window: Span,
  length: Int,
  grid: Grid,
  test: pure fn(Int, Int) -> Bool,
) -> Profile {
  require length >= 1
  claim every start: Int { result.at(start) <= 1 }
  claim every start in earliest..latest {
    (result.at(start) == 1)
      == (window.start <= point_before(start, grid)
        and point_after(start, grid) + length <= window.end
        and every moment in point_before(start, grid)..point_after(start, grid) + length {
          test(a.at(moment), b.at(moment))
        })
  }

  stretches = long_stretches_where(a, b, window, length, test)
  var builder = Builder.new()
  for done, stretch in stretches {
    invariant builder.reached <= if done == 0 { earliest } else { stretches[done - 1].end }
    invariant every start in earliest..latest {
      (if start < builder.reached { builder.at(start) } else { 0 })
        == if fits(stretches[..done], start, length, grid) { 1 } else { 0 }
    }

    all = Span { start: stretch.start, end: stretch.end - length + 1 }
    starts = trim_to_grid(all, grid) else continue
    builder.hold(0, starts.start)
    builder.hold(1, starts.end)
  }

  prove every start in earliest..latest {
    if window.start <= point_before(start, grid)
        and point_after(start, grid) + length <= window.end
        and every moment in point_before(start, grid)..point_after(start, grid) + length {
          test(a.at(moment), b.at(moment))
        } {
      fits(stretches, start, length, grid)
    }
  } by {
    spec slot = Span { start: point_before(start, grid), end: point_after(start, grid) + length }
    prove any span in stretches { span.start <= slot.start and slot.end <= span.end }
  }

  builder.finish(0)
}

spec fn fits(stretches: [Span], start: Int, length: Int, grid: Grid) -> Bool {
  any stretch in stretches {
    stretch.start <= point_before(start, grid) and point_after(start, grid) + length <= stretch.end
  }
}
