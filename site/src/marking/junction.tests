import ../characters/catalog { built_in }
import ../characters/character { Character }
import ../review/red_pen { blamed, corrections, wrong_headings }
import ./curve { Vector, vectors }
import ./hand { by_a_tutor, character_of, handwritten, named, shifted, strokes }
import ./ink { Line, bounds }
import ./mark { mark }

test "eight doesn't pass for person" {
  eight = strokes(["40,15 35,58 10,86", "60,25 70,62 91,86"])
  expect corrections(eight, named("人")) == ["Stroke 2, the right sweep, should meet stroke 1."]
  expect wrong_headings(eight, named("人")) == [:shape]
  expect blamed(eight, named("人")) == ["person"]
}

test "strokes that nearly meet are a clean copy" {
  expect corrections(strokes(["50,12 48,42 35,68 10,88", "51,44 65,72 91,87"]), named("人")) == []
  expect corrections(strokes(["25,25 25,75", "27,25 75,25 75,75", "27,75 73,75"]), named("口"))
    == []
}

// Points all along a stroke, so that gaps can be measured here without the marker's help.
fn dots(line: Line) -> List<Vector> {
  path = vectors(line)
  var found: List<Vector> = [path[0]]
  for i in 1..path.size {
    count = (path[i] - path[i - 1]).length().to_int_clamped(0, 2000) / 12 + 1
    for step in 1..=count {
      found.push(path[i - 1] + (path[i] - path[i - 1]) * (F64(step) / F64(count)))
    }
  }

  found
}

// The white between some points and a stroke, as a share of the drawing's longer side.
fn white(from: [Vector], to: Size, drawing: [Line]) -> F64 {
  others = dots(drawing[to])
  var least = F64.infinity()
  for a in from {
    for b in others { least = min(least, (a - b).squared()) }
  }

  least.sqrt() / F64(bounds(drawing).extent())
}

// `stroke` begins or ends on `other`.
type Touch { character: Character, stroke: Size, is_at_start: Bool, other: Size }

fn touches() -> List<Touch> {
  var found = List<Touch>()
  for character in built_in + built_in.map(by_a_tutor) {
    for stroke, line in character.strokes {
      for other in 0..character.strokes.size {
        for is_at_start in [true, false] {
          end = vectors(line)[if is_at_start { 0 } else { line.size - 1 }]
          if other != stroke and white([end], other, character.strokes) <= 0.05 {
            found.push(Touch { character, stroke, is_at_start, other })
          }
        }
      }
    }
  }

  found
}

// The first of the ever worse strokes that leaves this much white, in place of the right one.
fn Touch.opened(self, share: F64, worse: [Line]) -> List<Line>? {
  var drawing: List<Line> = @character.strokes
  for line in worse {
    drawing[@stroke] = line
    if white(dots(line), @other, drawing) >= share { return drawing }
  }

  none
}

// The pen stops short of the other stroke, or starts late, by up to half of its way.
fn Touch.cut_short(self, share: F64) -> List<Line>? {
  path = dots(@character.strokes[@stroke]).map(point => point.rounded())
  @opened(share, List.filled_by(path.size / 2, cut => {
    if @is_at_start { path[cut..] } else { path[..path.size - cut] }
  }))
}

// The whole stroke is drawn away from the other, by up to a third of the character.
fn Touch.pulled_away(self, share: F64, dx: Int, dy: Int) -> List<Line>? {
  line = @character.strokes[@stroke]
  @opened(share, List.filled_by(14, step => shifted(line, 20 * step * dx, 20 * step * dy)))
}

fn Touch.name(self) -> Text { "{@character.id} {@stroke + 1} on {@other + 1}" }

fn is_about(correction: Str, stroke: Size) -> Bool {
  correction.starts_with("Stroke {stroke + 1},") or correction.ends_with("stroke {stroke + 1}.")
}

fn gaps(drawing: [Line], character: Character) -> List<Text> {
  corrections(drawing, character).filter(told => told.contains(" should meet stroke "))
}

test "a stroke that stops a fifth short of another is told to meet it, once" {
  set_time_limit(120s)
  var tried = 0
  for touch in touches() {
    drawing = touch.cut_short(0.2) else continue
    told = gaps(drawing, touch.character)
    expect (touch.name(), told.size) == (touch.name(), 1)
    expect told[0].starts_with("Stroke {touch.stroke + 1},")
    expect wrong_headings(drawing, touch.character) == [:shape]
    expect blamed(drawing, touch.character).size
      >= touch.character.parts.count(part => part.strokes.has(touch.stroke))
    tried += 1
  }

  expect tried > 300
}

test "a stroke that's drawn a fifth away from another is never a clean copy" {
  set_time_limit(120s)
  var tried = 0
  for touch in touches() {
    for (dx, dy) in [(1, 0), (-1, 0), (0, 1), (0, -1)] {
      drawing = touch.pulled_away(0.2, dx, dy) else continue
      told = corrections(drawing, touch.character)

      // The dot of 白 is all that isn't its sun, so moving that is moving the parts apart.
      is_named = if touch.character.id == "白" and touch.stroke == 0 {
        told == ["The part “sun” is too far from the rest of the character."]
      } else {
        told.any(one => is_about(one, touch.stroke))
      }

      expect (touch.name(), is_named) == (touch.name(), true)
      tried += 1
    }
  }

  expect tried > 700
}

test "a gap of a twentieth passes" {
  set_time_limit(120s)
  for touch in touches() {
    drawing = touch.cut_short(0.05) else continue
    expect (touch.name(), corrections(drawing, touch.character)) == (touch.name(), [])
  }
}

test "one gap gets one correction, and two get two" {
  corner = strokes(["22,42 25,78", "35,28 80,27 74,76", "25,73 75,72"])
  expect corrections(corner, named("口")).size == 1 and gaps(corner, named("口")).size == 1
  wide = strokes(["30,15 25,58 5,86", "70,25 80,62 98,86"])
  expect corrections(wide, named("人")).size == 1 and gaps(wide, named("人")).size == 1
  bar = strokes(["20,27 25,78", "21,29 80,27 74,76", "37,73 62,72"])
  expect corrections(bar, named("口")) == [
    "Stroke 3, the horizontal, should meet stroke 1.",
    "Stroke 3, the horizontal, should meet stroke 2.",
  ]
}

test "a gap is found at a sharp corner, and where two strokes meet twice" {
  ring = character_of(strokes(["10,10 10,90 90,90", "10,10 90,10 90,90"]))

  expect gaps(strokes(["10,10 10,90 72,90", "10,10 90,10 90,90"]), ring).size == 1
  arrow = character_of(strokes(["10,10 80,50 10,90", "84,50 84,90"]))
  expect gaps(strokes(["10,10 80,50 10,90", "97,50 97,90"]), arrow).size == 1
}

type Shift = Int where -400 <= it <= 400

test "in a shaky hand, no stroke that's moved a fifth away from one that it should meet passes" (
  which: u8,
  stroke: u8,
  dx: Shift,
  dy: Shift,
  seed: u16,
) {
  character = built_in[Int(which) % built_in.size]
  (model, at) = (character.strokes, Int(stroke) % character.strokes.size)
  var drawing = handwritten(model, seed)
  drawing[at] = shifted(drawing[at], dx, dy)
  ends = [vectors(model[at])[0], vectors(model[at])[model[at].size - 1]]
  for other in 0..model.size {
    if white(ends, other, model) <= 0.05 and white(dots(drawing[at]), other, drawing) >= 0.2 {
      expect not mark(drawing, character).looks_right()
    }
  }
}
