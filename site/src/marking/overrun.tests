import ../characters/catalog { built_in }
import ../characters/character { Character }
import ../review/red_pen { corrections, wrong_headings }
import ./curve { Curve, vectors }
import ./hand { by_a_tutor, handwritten, named, portion, strokes }
import ./ink { Line }

const shell = ["18,12 21,62", "18,13 83,11 80,63", "50,13 50,95", "20,36 81,35", "21,59 80,58"]

test "a vertical that runs out through the bottom is told to stop" {
  expect corrections(strokes(shell), named("田"))
    == ["Stroke 3, the vertical, shouldn’t stick out past stroke 5."]
  expect wrong_headings(strokes(shell), named("田")) == [:shape]
}

test "a stroke that runs on can be backward too" {
  var drawing = strokes(shell)
  drawing[2] = drawing[2].reversed()
  expect corrections(drawing, named("田")) == [
    "Stroke 3, the vertical, was drawn backward. It runs from top to bottom.",
    "Stroke 3, the vertical, shouldn’t stick out past stroke 5.",
  ]
}

test "a stroke that's nothing like its model is still extra" {
  drawing = strokes(["15,30 85,30", "50,10 50,90", "50,30 15,80", "78,8 88,18"])
  expect corrections(drawing, named("木"))
    == ["Stroke 4, the right sweep, is missing.", "Your 4th stroke, a dot, is extra."]
}

// The stroke carries straight on at either end, by these shares of its length.
fn run_on(line: Line, before: F64, after: F64) -> Line {
  curve = Curve.of_line(line)
  [(curve.start() - curve.chord() * before).rounded()]
    + line
    + [(curve.end() + curve.chord() * after).rounded()]
}

fn plain_strokes(character: Character) -> List<Size> {
  List
    .filled_by(character.strokes.size, at => Size(at))
    .filter(at => Curve.of_line(character.strokes[at]).is_plain())
}

test "a straight stroke that runs on is that stroke, in a shaky hand and for a tutor's model" {
  set_time_limit(120s)
  for original in built_in {
    for at, line in original.strokes {
      if line.size > 2 { continue }
      for character in [copy original, by_a_tutor(original)] {
        for (before, after) in [(0.0, 1.0), (1.0, 0.0), (0.5, 0.5), (0.0, 0.6)] {
          var drawing = handwritten(character.strokes, at)
          drawing[at] = run_on(drawing[at], before, after)
          wrong = wrong_headings(drawing, character).filter(aspect => aspect != :shape)
          expect (character.id, at, wrong) == (character.id, at, [])
        }
      }
    }
  }
}

test "a stroke that has doubled is the only one that's corrected" {
  set_time_limit(120s)
  for character in built_in {
    for at in plain_strokes(character) {
      for (before, after) in [(0.0, 1.0), (1.0, 0.0)] {
        var drawing: List<Line> = copy character.strokes
        drawing[at] = run_on(drawing[at], before, after)
        told = corrections(drawing, character)
        expect (character.id, at, told.size) == (character.id, at, 1)
        expect told[0].starts_with("Stroke {at + 1},")
        expect told[0].ends_with("is too long.") or told[0].contains("shouldn’t stick out past")
      }
    }
  }
}

test "a stroke that has doubled is judged for order and direction as usual" {
  set_time_limit(120s)
  for character in built_in {
    for at in plain_strokes(character) {
      var drawing: List<Line> = copy character.strokes
      drawing[at] = run_on(drawing[at], 0.0, 1.0).reversed()
      expect (character.id, wrong_headings(drawing, character))
        == (character.id, [:direction, :shape])
      drawing[at] = drawing[at].reversed()
      drawing.swap(at, (at + 1) % drawing.size)
      expect (character.id, wrong_headings(drawing, character)) == (character.id, [:order, :shape])
    }
  }
}

test "a long stroke that's beside its model, across it, bent or endless is still extra" {
  for line in ["95,13 95,95", "10,90 92,10", "50,13 50,59 95,95", "50,13 50,160"] {
    var drawing = strokes(shell)
    drawing[2] = strokes([line])[0]
    expect (line, corrections(drawing, named("田")).count(told => told.ends_with("is extra.")))
      == (line, 1)
  }
}

test "a long upper bar doesn't excuse a short lower one" {
  for seed in 0..10 {
    expect corrections(handwritten(named("士").strokes, seed), named("土"))
      .has("Stroke 3, the horizontal, should be longer than stroke 1.")
  }
}

test "a stroke that stops halfway is too short, and not missing" {
  drawing = strokes(["20,20 80,18", "27,51 73,49", "9,84 50,83"])
  expect wrong_headings(drawing, named("三")) == [:shape]
  expect corrections(drawing, named("三"))
    == ["Stroke 3, the horizontal, should be longer than stroke 1."]
  expect corrections(
    strokes(["14,33 86,31", "50,8 50,50", "48,34 10,79", "52,34 91,77"]),
    named("木"),
  ) == ["Stroke 2, the vertical, is too short."]
}

test "any half of a plain stroke is that stroke, in a shaky hand and for a tutor's model" {
  set_time_limit(120s)
  var misread = List<(Text, Size, Int)>()
  for original in built_in {
    for at in plain_strokes(original) {
      for character in [copy original, by_a_tutor(original)] {
        for (from, to) in [(0, 53), (47, 100), (27, 73), (0, 66)] {
          var drawing = handwritten(character.strokes, at)
          drawing[at] = portion(drawing[at], from, to)
          if wrong_headings(drawing, character).any(aspect => aspect != :shape) {
            misread.push((character.id, at, from))
          }
        }
      }
    }
  }

  expect (misread.size, misread) == (0, [])
}
