import ./spans { Span }

fn block(start: Int, end: Int, level: Int) -> Step { Step { start, end, level } }

test "a low block shows again when the high one in front of it ends" {
  blocks = [block(2, 4, 5), block(0, 6, 1), block(3, 5, 5), block(8, 9, 2)]
  expect outline(blocks).steps_during(Span { start: 0, end: 9 })
    == [block(0, 2, 1), block(2, 5, 5), block(5, 6, 1), block(6, 8, 0), block(8, 9, 2)]
}

test "no blocks make one flat step" { expect outline([]).steps == [block(earliest, latest, 0)] }
