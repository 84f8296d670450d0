import ./spans { all_time, earliest, latest }

fn span(start: Int, end: Int) -> Span { Span { start, end } }

test "a span is trimmed to its first and last points, on either side of 0" {
  (start, size, grid) = (each(-7..7), each(0..9), each(1..=4))
  points = List.filled_by(size, offset => start + offset).filter(moment => moment % grid == 0)
  expect trim_to_grid(span(start, start + size), grid)
    == points.last().map(last => span(points[0], last + 1))
}

test "points beyond the ends of time are left out" {
  expect trim_to_grid(all_time, 1) == all_time
  expect trim_to_grid(all_time, latest) == span(-latest, 1)
  expect trim_to_grid(span(1, latest), latest - 1) == span(latest - 1, latest)
  expect trim_to_grid(span(latest - 1, latest), 4) is none
  expect trim_to_grid(span(earliest, earliest + 1), 3) is none
  expect trim_to_grid(span(earliest, earliest), 1) is none
}
