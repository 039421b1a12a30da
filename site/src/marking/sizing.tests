import ../review/red_pen { blamed, corrections, wrong_headings }
import ./hand { model_of, named, strokes }
import ./ink { Line, Point, bounds }

// Resizes some strokes about a point of their own box, which is so many halves across and down it.
fn resized(
  drawing: [Line],
  chosen: [Size],
  percent: Int,
  across: Int = 1,
  down: Int = 1,
) -> List<Line> {
  box = bounds(chosen.map(at => drawing[at]))
  (x, y) = (box.left + box.width() * across / 2, box.top + box.height() * down / 2)
  List.filled_by(drawing.size, at => {
    if not chosen.has(at) { return drawing[at] }
    drawing[at].map(point => Point {
      x: x + (point.x - x) * percent / 100,
      y: y + (point.y - y) * percent / 100,
    })
  })
}

fn too_small(name: Str) -> Text {
  "The part “{name}” is too small for the rest of the character."
}

test "a field at three fifths of its size is corrected, and one at four fifths isn't" {
  fire = strokes(["9,34 10,55", "44,29 35,45", "26,10 25,48 20,68 7,90", "28,61 40,76"])
  small = strokes(["59,37 60,70", "59,38 84,37 83,71", "72,38 72,67", "60,53 83,52", "60,68 83,68"])
  expect wrong_headings(fire + small, named("畑")) == [:shape]
  expect corrections(fire + small, named("畑")) == [too_small("field")]
  expect blamed(fire + small, named("畑")) == ["field"]
  fair = strokes(["54,32 56,76", "55,33 89,32 86,76", "72,33 72,72", "56,52 87,52", "56,73 86,72"])
  expect corrections(fire + fair, named("畑")) == []
}

fn expect_small(id: Str, part: [Size], percent: Int, name: Str) {
  drawing = resized(model_of(id), part, percent)
  expect wrong_headings(drawing, named(id)) == [:shape]
  expect corrections(drawing, named(id)) == [too_small(name)]
  expect blamed(drawing, named(id)) == [name]
  expect corrections(resized(model_of(id), part, 80), named(id)) == []
}

test "a small field in man counts against the field" {
  expect_small("男", [0, 1, 2, 3, 4], 60, "field")
}

test "a small tree in grove counts against the tree" {
  expect_small("林", [4, 5, 6, 7], 60, "tree")
}

test "a small sun in early counts against the sun" { expect_small("早", [0, 1, 2, 3], 55, "sun") }
