import ./skyline { outline }
import ./spans { Step }

fn available(times: [(Int, Int)]) -> Profile {
  outline(times.map(((start, end)) => Step { start, end, level: 1 }))
}

fn run(start: Int, end: Int, count: Int) -> Run { Run { start, end, count } }

fn team() -> List<Profile> {
  [available([(0, 4)]), available([(4, 8)]), available([(2, 6)])]
}

test "a run ends where the people change, even if their number doesn't" {
  expect ranked_runs(team(), 0, 0, available([(0, 9)]), grid: 1)
    == [run(2, 4, 2), run(4, 6, 2), run(0, 2, 1), run(6, 8, 1), run(8, 9, 0)]
}

test "a run has to be allowed, and have everyone who's required and enough in all" {
  expect ranked_runs(team(), 0, 2, available([(0, 3), (5, 9)]), grid: 1)
    == [run(2, 3, 2), run(5, 6, 2)]
  expect ranked_runs(team(), 1, 0, available([(0, 9)]), grid: 1) == [run(2, 4, 2), run(0, 2, 1)]
  expect ranked_runs(team(), 2, 0, available([(0, 9)]), grid: 1) == []
}

test "a run is trimmed to a grid, and is left out if it has no point on it" {
  expect ranked_runs(team(), 0, 0, available([(0, 20)]), grid: 3)
    == [run(3, 4, 2), run(0, 1, 1), run(6, 7, 1), run(9, 19, 0)]
}

test "names keep their order, whatever order the runs are in" {
  runs = [run(4, 6, 2), run(8, 9, 0), run(0, 2, 1), run(2, 4, 2)]
  expect names_in(runs, team(), ["cy", "ann", "bo"]) == [["ann", "bo"], [], ["cy"], ["cy", "bo"]]
}
