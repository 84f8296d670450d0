import ./skyline { outline }
import ./spans { Step, all_time, earliest, latest }

fn step(start: Int, end: Int) -> Step { Step { start, end, level: 1 } }

// The starts from which a length stays clear of the time that's taken.
fn clear_starts(taken: [Step], window: Span, length: Int, grid: Grid = 1) -> List<Step> {
  starts_where(outline(taken), outline([]), window, length, grid, (level, _) => level == 0)
    .nonzero_steps()
}

test "a start has to leave room for the whole length, before taken time or the window's end" {
  (taken, window) = ([step(3, 4), step(6, 7)], Span { start: 0, end: 12 })
  expect clear_starts(taken, window, 1) == [step(0, 3), step(4, 6), step(7, 12)]
  expect clear_starts(taken, window, 3) == [step(0, 1), step(7, 10)]
  expect clear_starts(taken, window, 6) == []
}

test "starts are trimmed to a grid, and taken time between two of its points keeps them apart" {
  (taken, window) = ([step(3, 4), step(6, 7)], Span { start: -1, end: 16 })
  expect clear_starts(taken, window, 2, grid: 2) == [step(0, 1), step(4, 5), step(8, 15)]
  expect clear_starts(taken, window, 2, grid: 5) == [step(0, 1), step(10, 11)]
  expect clear_starts(taken, window, 1, grid: 4) == [step(0, 1), step(4, 5), step(8, 13)]
}

test "the longest length fits on either side of the middle of time" {
  expect clear_starts([], all_time, latest) == [step(earliest, 1)]
  expect clear_starts([step(-1, 0)], all_time, latest) == [step(earliest, earliest + 1), step(0, 1)]
}
