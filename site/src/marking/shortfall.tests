import ../characters/catalog { built_in }
import ../characters/character { Character }
import ../review/fault { faults }
import ../review/red_pen { blamed, corrections }
import ../study/attempt { Attempt }
import ./curve { Curve }
import ./hand { by_a_tutor, handwritten, model_of, named, portion, replaced, rewritten, shifted }
import ./ink { Line }
import ./mark { mark }

test "a bar that's a quarter short doesn't put the mouth too far away" {
  (id, at, line) = each(("石", 0, "13,19 68,17"), ("右", 1, "10,31 68,30"), ("計", 8, "72,8 72,72"))
  drawing = rewritten(id, at, [line])
  told = corrections(drawing, named(id))
  expect told.size <= 1 and told.all(one => one.starts_with("Stroke {at + 1},"))
  expect not blamed(drawing, named(id)).has("mouth")
}

test "a mouth that really stands apart is still told so" {
  drawing = model_of("石")[..2] + model_of("石")[2..].map(line => shifted(line, 170, 90))
  expect corrections(drawing, named("石"))
    == ["The part “mouth” is too far from the rest of the character."]
}

test "a short stem isn't blamed on the bar that it doesn't reach" {
  drawing = rewritten("中", 3, ["50,7 50,64"])
  expect corrections(drawing, named("中")) == ["Stroke 4, the vertical, is too short."]
  expect blamed(drawing, named("中")) == []
  expect corrections(rewritten("本", 1, ["50,8 50,71"]), named("本"))
    == ["Stroke 2, the vertical in “tree”, is too short."]
}

// Only that stroke is corrected, and only its parts are blamed.
fn is_put_down_to(at: Size, drawing: [Line], character: Character) -> Bool {
  attempt = Attempt(drawing, character, false)
  is_fair = faults(attempt.mark).all(fault => match fault {
    :misshapen(found) => found.stroke == at
    :stretched(_) => drawing.size <= 3
    else => false
  })

  is_fair and attempt.faulty_parts.all(name => character.strokes_of(name).has(at))
}

test "whichever plain stroke is short, at either end or both, no other is corrected" {
  set_time_limit(120s)
  percent = each(50, 60, 70, 75, 85)
  var misjudged = List<(Text, Int, Int)>()
  for character in built_in {
    for at, line in character.strokes {
      if not Curve.of_line(line).is_plain() { continue }
      for from in [0, (100 - percent) / 2, 100 - percent] {
        drawing = replaced(character.strokes, at, [portion(line, from, from + percent)])
        if not is_put_down_to(at, drawing, character) { misjudged.push((character.id, at, from)) }
      }
    }
  }

  expect (misjudged.size, misjudged) == (0, [])
}

test "a short stroke gets no other corrected in a shaky hand, or for a tutor's model" {
  set_time_limit(120s)
  var misjudged = List<(Text, Int, Int)>()
  for original in built_in {
    tutors = by_a_tutor(original)
    for at, line in original.strokes {
      if line.size > 2 { continue }
      shaky = handwritten(original.strokes, at)
      for (from, to) in [(0, 55), (0, 75), (35, 100)] {
        hers = replaced(shaky, at, [portion(shaky[at], from, to)])
        theirs = replaced(tutors.strokes, at, [portion(tutors.strokes[at], from, to)])
        if not is_put_down_to(at, hers, original) or not is_put_down_to(at, theirs, tutors) {
          misjudged.push((original.id, at, to - from))
        }
      }
    }
  }

  expect (misjudged.size, misjudged) == (0, [])
}

test "a stroke that's only out of place doesn't get another called short" {
  set_time_limit(120s)
  for character in built_in.filter(one => one.strokes.size > 3) {
    for at, line in character.strokes {
      for (dx, dy) in [(150, 0), (0, -150)] {
        var drawing: List<Line> = copy character.strokes
        drawing[at] = shifted(line, dx, dy)
        found = mark(drawing, character).shape.misshapen
        expect (character.id, at, found.any(one => one.flaw == :too_short))
          == (character.id, at, false)
      }
    }
  }
}

test "a short stroke excuses neither a part that stands apart nor a wrong order or direction" {
  short = rewritten("石", 0, ["13,19 68,17"])
  far = short[..2] + short[2..].map(line => shifted(line, 0, 300))
  expect corrections(far, named("石"))
    .has("The part “mouth” is too far from the rest of the character.")
  expect corrections([short[1], short[0].reversed()] + short[2..], named("石")) == [
    "Stroke 2, the left sweep, came too early. It goes after stroke 1.",
    "Stroke 1, the horizontal, was drawn backward. It runs from left to right.",
    "Stroke 1, the horizontal, is too short.",
  ]
}
