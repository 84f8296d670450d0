// The moments that are multiples of a number, counted from 0 in both directions.

import ./spans { Span }

pub type Grid = Int where it >= 1

pub spec fn is_on_grid(moment: Int, grid: Grid) -> Bool {
  opaque

  moment % grid == 0
}

// The last point of a grid that isn't after a moment. Like the next, it may not fit in an Int.
pub spec fn point_before(moment: Int, grid: Grid) -> Int {
  opaque

  claim moment - grid < result <= moment and is_on_grid(result, grid)

  moment.floor_div(grid) * grid
}

// The first point of a grid that isn't before a moment.
pub spec fn point_after(moment: Int, grid: Grid) -> Int {
  opaque

  claim moment <= result < moment + grid and is_on_grid(result, grid)

  moment.ceil_div(grid) * grid
}

// The prover uses this wherever it has two points of a grid, so it needn't multiply or divide.
pub proof fn points_are_a_grid_apart(a: Int, b: Int, grid: Grid) {
  about is_on_grid(a, grid), is_on_grid(b, grid)
  claim if is_on_grid(a, grid) and is_on_grid(b, grid) and a < b { a + grid <= b }
}

// Returns the shortest span that has all of a span's points on a grid, or none if there are none.
pub fn trim_to_grid(span: Span, grid: Grid) -> Span? {
  claim (result is none) == (point_after(span.start, grid) >= span.end)
  claim if result is some(part) {
    part.start == point_after(span.start, grid) and part.end - 1 == point_before(span.end - 1, grid)
  }

  if span.start == span.end { return none }

  // The points are compared by their numbers, since one that's outside the span could overflow.
  (first, last) = (span.start.ceil_div(grid), (span.end - 1).floor_div(grid))
  if first > last { none } else { Span { start: first * grid, end: last * grid + 1 } }
}
