import ./spans { Span }

fn block(start: Int, end: Int, level: Int) -> Step { Step { start, end, level } }

test "overlapping blocks add up, and equal neighbors become one step" {
  total = add_up([block(4, 9, 2), block(0, 4, 2), block(6, 7, 5)])
  expect total.steps_during(Span { start: -1, end: 8 })
    == [block(-1, 0, 0), block(0, 6, 2), block(6, 7, 7), block(7, 8, 2)]
  expect [-1, 0, 6, 7, 9].map(moment => total.level_at(moment)) == [0, 2, 7, 2, 0]
}

test "no blocks make one flat step" { expect add_up([]).steps == [block(earliest, latest, 0)] }

test "only a total that lasts for some time can overflow" {
  expect add_up([block(5, latest, latest), block(earliest, 5, latest)]).steps
    == [block(earliest, latest, latest)]
  expect add_up([block(4, 9, 1), block(0, 5, latest)]) fails Overflow { moment: 4 }
}
