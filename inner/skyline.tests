import ./spans { Span }

fn step(start: Int, end: Int, level: Int) -> Step { Step { start, end, level } }

test "a low step shows again when the high one in front of it ends" {
  steps = [step(2, 4, 5), step(0, 6, 1), step(3, 5, 5), step(8, 9, 2)]
  expect outline(steps).steps_during(Span { start: 0, end: 9 })
    == [step(0, 2, 1), step(2, 5, 5), step(5, 6, 1), step(6, 8, 0), step(8, 9, 2)]
}

test "no steps make one flat step" { expect outline([]).steps == [step(earliest, latest, 0)] }
