import ../characters/character { Character }
import ../review/red_pen { blamed, corrections, wrong_headings }
import ./hand { named, shifted, strokes }
import ./ink { Line, bounds }

// Moves some strokes by these percentages of the model's longer side.
fn moved(
  drawing: [Line],
  character: Character,
  chosen: [Size],
  right: Int,
  down: Int,
) -> List<Line> {
  side = bounds(character.strokes).extent()
  List.filled_by(drawing.size, at => {
    if chosen.has(at) {
      shifted(drawing[at], side * right / 100, side * down / 100)
    } else {
      drawing[at]
    }
  })
}

fn spread(id: Str, part: Str, right: Int, down: Int) -> List<Line> {
  moved(named(id).strokes, named(id), named(id).strokes_of(part), right, down)
}

test "sun beside moon doesn't pass for bright" {
  drawing = spread("明", "moon", 35, 0)
  expect corrections(drawing, named("明")) == ["The parts “sun” and “moon” are too far apart."]
  expect wrong_headings(drawing, named("明")) == [:shape] and blamed(drawing, named("明")) == []
  expect corrections(spread("明", "moon", 10, 0), named("明")) == []
}

test "a right stroke isn't called too short because its part stands apart" {
  drawing = strokes([
    "22,20 15,38 4,52", "15,40 15,80", "50,37 90,36", "70,20 70,80", "69,38 61,57 48,70",
    "71,38 79,57 92,69",
  ])
  expect corrections(drawing, named("休")) == ["The parts “person” and “tree” are too far apart."]
  expect blamed(drawing, named("休")) == []
  closer = drawing[..2] + drawing[2..].map(line => shifted(line, -240, 0))
  expect corrections(closer, named("休")) == []
}

test "field above power doesn't pass for man, in either order" {
  drawing = spread("男", "power", 0, 35)
  apart = "The parts “field” and “power” are too far apart."
  expect corrections(drawing, named("男")) == [apart]
  expect corrections(drawing[5..] + drawing[..5], named("男")) == [
    "Stroke 6, the turning stroke in “power”, came too early. It goes after stroke 5.",
    "Stroke 7, the left sweep in “power”, came too early. It goes after stroke 5.",
    apart,
  ]
}
