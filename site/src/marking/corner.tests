import ../review/red_pen { corrections, wrong_headings }
import ./hand { model_of, named, strokes }
import ./ink { Line }

// The built-in character, with these in place of one stroke.
fn rewritten(id: Str, at: Int, notation: [Str]) -> List<Line> {
  model_of(id)[..at] + strokes(notation) + model_of(id)[at + 1..]
}

const lifted = "is missing. It turns without lifting the pen."

test "the corner of old, written as two strokes, is corrected as that of mouth is" {
  (top, side) = ("26,57 76,56", "76,56 71,90")
  missing = "Stroke 4, the turning stroke in “mouth”, {lifted}"
  expect corrections(rewritten("古", 3, [top, side]), named("古")) == [
    missing,
    "Your 4th stroke, a horizontal, is extra.",
    "Your 5th stroke, a vertical, is extra.",
  ]
  expect corrections(rewritten("古", 3, [side, top]), named("古")) == [
    missing,
    "Your 4th stroke, a vertical, is extra.",
    "Your 5th stroke, a horizontal, is extra.",
  ]
  expect wrong_headings(rewritten("古", 3, [top, side]), named("古")) == [:strokes]
}

test "so are the corners of bright, child and boulder" {
  for (id, at, pieces, stroke) in [
    ("明", 1, ["11,21 37,20", "37,20 37,72"], "Stroke 2, the turning stroke in “sun”,"),
    ("子", 0, ["25,14 74,12", "74,12 51,34"], "Stroke 1, the turning stroke,"),
    ("岩", 1, ["22,17 22,34", "22,34 77,33"], "Stroke 2, the turning stroke in “mountain”,"),
  ] {
    drawing = rewritten(id, at, pieces)
    told = corrections(drawing, named(id))
    expect told[0] == "{stroke} {lifted}" and told.size == 3
    expect told[1].starts_with("Your {at + 1}") and told[2].starts_with("Your {at + 2}")
    expect wrong_headings(drawing, named(id)) == [:strokes]
  }
}
