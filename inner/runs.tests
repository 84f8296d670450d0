import ./skyline { outline }
import ./spans { Step }

fn could_start(times: [(Int, Int)]) -> Profile {
  outline(times.map(((start, end)) => Step { start, end, level: 1 }))
}

pub fn run(start: Int, end: Int, count: Int) -> Run { Run { start, end, count } }

pub fn team() -> List<Profile> {
  [could_start([(0, 4)]), could_start([(4, 8)]), could_start([(2, 6)])]
}

fn roster(allowed: [(Int, Int)], required: Size = 0, needed: Amount = 0) -> Roster {
  Roster { people: team(), required, needed, allowed: could_start(allowed) }
}

test "a run ends where the people change, even if their number doesn't" {
  expect roster([(0, 9)]).ranked_runs(grid: 1)
    == [run(2, 4, 2), run(4, 6, 2), run(0, 2, 1), run(6, 8, 1), run(8, 9, 0)]
}

test "a run has to be allowed, and have everyone who's required and enough in all" {
  expect roster([(0, 3), (5, 9)], needed: 2).ranked_runs(grid: 1) == [run(2, 3, 2), run(5, 6, 2)]
  expect roster([(0, 9)], required: 1).ranked_runs(grid: 1) == [run(2, 4, 2), run(0, 2, 1)]
  expect roster([(0, 9)], required: 2).ranked_runs(grid: 1) == []
}

test "a run is trimmed to a grid, and is left out if it has no point on it" {
  expect roster([(0, 20)]).ranked_runs(grid: 3)
    == [run(3, 4, 2), run(0, 1, 1), run(6, 7, 1), run(9, 19, 0)]
}
