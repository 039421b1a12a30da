import ../review/red_pen { blamed, corrections }
import ./hand { model_of, named, shifted, strokes }
import ./ink { Line }

// The built-in character, with one stroke written otherwise.
fn rewritten(id: Str, at: Int, notation: Str) -> List<Line> {
  model_of(id)[..at] + strokes([notation]) + model_of(id)[at + 1..]
}

test "a bar that's a quarter short doesn't put the mouth too far away" {
  (id, at, line) = each(("石", 0, "13,19 68,17"), ("右", 1, "10,31 68,30"), ("計", 8, "72,8 72,72"))
  drawing = rewritten(id, at, line)
  told = corrections(drawing, named(id))
  expect told.size <= 1 and told.all(one => one.starts_with("Stroke {at + 1},"))
  expect not blamed(drawing, named(id)).has("mouth")
}

test "a mouth that really stands apart is still told so" {
  drawing = model_of("石")[..2] + model_of("石")[2..].map(line => shifted(line, 170, 90))
  expect corrections(drawing, named("石"))
    == ["The part “mouth” is too far from the rest of the character."]
}

test "a short stem isn't blamed on the bar that it doesn't reach" {
  drawing = rewritten("中", 3, "50,7 50,64")
  expect corrections(drawing, named("中")) == ["Stroke 4, the vertical, is too short."]
  expect blamed(drawing, named("中")) == []
  expect corrections(rewritten("本", 1, "50,8 50,71"), named("本"))
    == ["Stroke 2, the vertical in “tree”, is too short."]
}
