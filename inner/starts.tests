import ./skyline { outline }
import ./spans { Step, all_time, earliest, latest }

fn block(start: Int, end: Int) -> Step { Step { start, end, level: 1 } }

// The starts from which a length stays clear of some blocks.
fn clear_starts(blocks: [Step], window: Span, length: Int, grid: Grid = 1) -> List<Step> {
  starts_where(outline(blocks), outline([]), window, length, grid, (taken, _) => taken == 0)
    .nonzero_steps()
}

test "a start has to leave room for the whole length, before a block or the window's end" {
  (blocks, window) = ([block(3, 4), block(6, 7)], Span { start: 0, end: 12 })
  expect clear_starts(blocks, window, 1) == [block(0, 3), block(4, 6), block(7, 12)]
  expect clear_starts(blocks, window, 3) == [block(0, 1), block(7, 10)]
  expect clear_starts(blocks, window, 6) == []
}

test "starts are trimmed to a grid, and a block between two of its points keeps them apart" {
  (blocks, window) = ([block(3, 4), block(6, 7)], Span { start: -1, end: 16 })
  expect clear_starts(blocks, window, 2, grid: 2) == [block(0, 1), block(4, 5), block(8, 15)]
  expect clear_starts(blocks, window, 2, grid: 5) == [block(0, 1), block(10, 11)]
  expect clear_starts(blocks, window, 1, grid: 4) == [block(0, 1), block(4, 5), block(8, 13)]
}

test "the longest length fits on either side of the middle of time" {
  expect clear_starts([], all_time, latest) == [block(earliest, 1)]
  expect clear_starts([block(-1, 0)], all_time, latest)
    == [block(earliest, earliest + 1), block(0, 1)]
}
