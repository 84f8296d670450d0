import ./runs { run, team }

test "names keep their order, whatever order the runs are in" {
  runs = [run(4, 6, 2), run(8, 9, 0), run(0, 2, 1), run(2, 4, 2)]
  expect names_in(runs, team(), ["cy", "ann", "bo"]) == [["ann", "bo"], [], ["cy"], ["cy", "bo"]]
}
