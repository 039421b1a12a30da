import ./curve { Vector }

fn segment(x0: F64, y0: F64, x1: F64, y1: F64) -> Curve {
  Curve([Vector { x: x0, y: y0 }, Vector { x: x1, y: y1 }])
}

fn bar(y: F64) -> Curve { segment(0.0, y, 1000.0, y) }

test "strokes are paired whatever their order and direction" {
  post = segment(500.0, 0.0, 500.0, 1000.0)
  expect pair_up([post.reversed(), bar(520.0)], [bar(500.0), post])
    == [Pair { drawn: 1, model: 0 }, Pair { drawn: 0, model: 1 }]
}

test "bars that have all slipped keep their sequence, though one is nearest to its neighbor's" {
  expect pair_up([bar(190.0), bar(480.0)], [bar(0.0), bar(300.0)])
    == [Pair { drawn: 0, model: 0 }, Pair { drawn: 1, model: 1 }]
}

test "of two tries at one stroke, only the closer is paired" {
  expect pair_up([bar(560.0), bar(510.0)], [bar(500.0)]) == [Pair { drawn: 1, model: 0 }]
}

test "a stroke that's nothing like the model's isn't paired" {
  expect pair_up([segment(500.0, 0.0, 500.0, 1000.0)], [bar(500.0)]) == []
  expect pair_up([], [bar(500.0)]) == []
}

test "a curve's points are evenly spaced, however the pen dawdled" {
  path = [0.0, 1.0, 1.0, 2.0, 150.0].map(x => Vector { x })
  for i, point in Curve(path).points { expect point.x.is_near(10.0 * F64(i), 1e-9) }
}
