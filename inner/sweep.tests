import ./spans { Span }

fn step(start: Int, end: Int, level: Int) -> Step { Step { start, end, level } }

test "overlapping steps add up, and equal neighbors become one step" {
  total = add_up([step(4, 9, 2), step(0, 4, 2), step(6, 7, 5)])
  expect total.steps_during(Span { start: -1, end: 8 })
    == [step(-1, 0, 0), step(0, 6, 2), step(6, 7, 7), step(7, 8, 2)]
  expect [-1, 0, 6, 7, 9].map(moment => total.level_at(moment)) == [0, 2, 7, 2, 0]
}

test "no steps make one flat step" { expect add_up([]).steps == [step(earliest, latest, 0)] }

test "only a total that lasts for some time can overflow" {
  expect add_up([step(5, latest, latest), step(earliest, 5, latest)]).steps
    == [step(earliest, latest, latest)]
  expect add_up([step(4, 9, 1), step(0, 5, latest)]) fails Overflow { moment: 4 }
}
