import ../marking/hand { model_of, named, shifted }
import ../marking/ink { Point }
import ../marking/mark { mark }

fn over(drawing: [Line], id: Str) -> Overlay {
  overlay(drawing, model_of(id), mark(drawing, named(id)))
}

fn is_close(a: Line, b: Line) -> Bool {
  a.size == b.size
    and List
      .filled_by(a.size, i => (a[i].x - b[i].x).abs() + (a[i].y - b[i].y).abs())
      .all(d => d <= 8)
}

test "a missing stroke is shown where it belongs in her drawing" {
  whole: List<Line> =
    model_of("休").map(line => line.map(p => Point { x: p.x * 7 / 10 + 250, y: p.y * 7 / 10 + 40 }))
  shown = over(whole[2..], "休")
  expect shown.drawing == whole[2..]
  for at, line in whole { expect is_close(shown.model[at], line) }
}

test "each part of the model goes under its own part of a drawing that has come apart" {
  whole = model_of("明")
  shown = over(whole[..4] + whole[4..].map(line => shifted(line, 400, 0)), "明")
  for at, line in shown.drawing { expect is_close(shown.model[at], line) }
}

test "a tiny drawing is enlarged, with the model still on it" {
  tiny: List<Line> = model_of("木").map(line => line.map(p => Point { x: p.x / 4, y: p.y / 4 }))
  shown = over(tiny, "木")
  expect bounds(shown.drawing).extent() > 750
  for at, line in shown.drawing { expect is_close(shown.model[at], line) }
}

test "all of both is always on the pad" (drawing: List<Line>) {
  if drawing.is_empty() { return }
  shown = over(drawing, "木")
  box = bounds(shown.drawing + shown.model)
  expect min(box.left, box.top) >= 0 and max(box.right, box.bottom) <= 1000
}
