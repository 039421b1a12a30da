fn line(points: [(Int, Int)]) -> Line { points.map(((x, y)) => Point { x, y }) }

test "a wide drawing fills the frame from side to side, halfway down" {
  drawing = [line([(10, 50), (210, 50)]), line([(110, 30), (110, 70)])]
  expect framed(drawing) == [line([(0, 500), (1000, 500)]), line([(500, 400), (500, 600)])]
}

test "a tall drawing fills it from top to bottom, even from off the pad" {
  expect framed([line([(-40, -100), (0, 300)])]) == [line([(450, 0), (550, 1000)])]
}

expect framed([]) == []
expect framed([line([(7, 9)])]) == [line([(500, 500)])]
