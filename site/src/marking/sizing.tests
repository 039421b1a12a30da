import random
import ../characters/catalog { built_in }
import ../characters/character { Character, Part }
import ../review/red_pen { blamed, corrections, wrong_headings }
import ./hand { Compound, by_a_tutor, handwritten, model_of, named, shifted, strokes, without }
import ./ink { Line, Point, bounds }
import ./mark { mark }

// Resizes some strokes about a point of their own box, which is so many halves across and down it.
fn resized(
  drawing: [Line],
  chosen: [Size],
  percent: Int,
  across: Int = 1,
  down: Int = 1,
) -> List<Line> {
  box = bounds(chosen.map(at => drawing[at]))
  (x, y) = (box.left + box.width() * across / 2, box.top + box.height() * down / 2)
  List.filled_by(drawing.size, at => {
    if not chosen.has(at) { return drawing[at] }
    drawing[at].map(point => Point {
      x: x + (point.x - x) * percent / 100,
      y: y + (point.y - y) * percent / 100,
    })
  })
}

fn too_small(name: Str) -> Text {
  "The part “{name}” is too small for the rest of the character."
}

test "a field at three fifths of its size is corrected, and one at four fifths isn't" {
  fire = strokes(["9,34 10,55", "44,29 35,45", "26,10 25,48 20,68 7,90", "28,61 40,76"])
  small = strokes(["59,37 60,70", "59,38 84,37 83,71", "72,38 72,67", "60,53 83,52", "60,68 83,68"])
  expect wrong_headings(fire + small, named("畑")) == [:shape]
  expect corrections(fire + small, named("畑")) == [too_small("field")]
  expect blamed(fire + small, named("畑")) == ["field"]
  fair = strokes(["54,32 56,76", "55,33 89,32 86,76", "72,33 72,72", "56,52 87,52", "56,73 86,72"])
  expect corrections(fire + fair, named("畑")) == []
}

fn expect_small(id: Str, part: [Size], percent: Int, name: Str) {
  drawing = resized(model_of(id), part, percent)
  expect wrong_headings(drawing, named(id)) == [:shape]
  expect corrections(drawing, named(id)) == [too_small(name)]
  expect blamed(drawing, named(id)) == [name]
  expect corrections(resized(model_of(id), part, 80), named(id)) == []
}

test "a small field in man counts against the field" {
  expect_small("男", [0, 1, 2, 3, 4], 60, "field")
}

test "a small tree in grove counts against the tree" {
  expect_small("林", [4, 5, 6, 7], 60, "tree")
}

test "a small sun in early counts against the sun" { expect_small("早", [0, 1, 2, 3], 55, "sun") }

// Every part that's less than its whole character, but for those that the only other stroke cuts
// through.
fn covered_parts() -> List<(Character, Part)> {
  var found = List<(Character, Part)>()
  for character in built_in.filter(one => not "本中未末".contains(one.id)) {
    for part in character.parts {
      if part.strokes.size < character.strokes.size { found.push((character, part)) }
    }
  }

  found
}

expect covered_parts().size == 55

test "any part at three fifths or less gets that one correction, in a tutor's character too" {
  set_time_limit(120s)
  for (original, part) in covered_parts() {
    // A part is blamed along with any that it's in, or that's in it.
    names = original.parts
      .filter(other => other.strokes.any(at => part.strokes.has(at)))
      .map(other => other.name)
    for character in [copy original, by_a_tutor(original)] {
      for percent in [45, 55, 60] {
        drawing = resized(character.strokes, part.strokes, percent)
        expect (character.id, percent, corrections(drawing, character))
          == (character.id, percent, [too_small(part.name)])
        expect blamed(drawing, character) == names
      }
    }
  }
}

test "the limit is seven tenths, and a part at four fifths is a clean copy" {
  set_time_limit(120s)
  for (original, part) in covered_parts() {
    for character in [copy original, by_a_tutor(original)] {
      told = [68, 72, 80].map(percent => {
        corrections(resized(character.strokes, part.strokes, percent), character)
      })

      expect (character.id, told[0].has(too_small(part.name)), told[1].has(too_small(part.name)))
        == (character.id, true, false)
      expect (character.id, told[2]) == (character.id, [])
    }
  }
}

test "a small part is corrected in whichever corner of its place it's written" {
  set_time_limit(120s)
  for (character, part) in covered_parts() {
    if character.strokes.size - part.strokes.size < 2 { continue }
    for (across, down) in [(0, 0), (0, 2), (2, 0), (2, 2)] {
      drawing = resized(character.strokes, part.strokes, 60, across: across, down: down)
      expect (character.id, across, down, corrections(drawing, character))
        == (character.id, across, down, [too_small(part.name)])
    }
  }
}

test "a part at half its size is corrected in a shaky hand, in any order and direction" {
  set_time_limit(120s)
  var rng = random.new(7)
  for (character, part) in covered_parts() {
    for seed in 0..3 {
      var drawing = resized(handwritten(character.strokes, seed), part.strokes, 50)
      expect (character.id, seed, corrections(drawing, character))
        == (character.id, seed, [too_small(part.name)])
      rng.shuffle(edit drawing)
      told = corrections(drawing.map(line => line.reversed()), character)
      expect told.filter(one => not one.contains("came too") and not one.contains("backward"))
        == [too_small(part.name)]
    }
  }
}

test "two small parts of three are both corrected" {
  for character in [named("時"), named("品"), named("森")] {
    for at, second in character.parts {
      for first in character.parts[..at] {
        drawing = resized(resized(character.strokes, first.strokes, 60), second.strokes, 60)
        expect corrections(drawing, character) == [too_small(first.name), too_small(second.name)]
      }
    }
  }
}

test "other mistakes are still corrected beside a small part" {
  small = resized(model_of("明"), [4, 5, 6, 7], 60)
  expect corrections(without(small, 6), named("明"))
    == ["Stroke 7, the horizontal in “moon”, is missing.", too_small("moon")]
  expect corrections(resized(small, [0], 200, down: 0), named("明"))
    == ["Stroke 1, the vertical in “sun”, is too long.", too_small("moon")]
  expect corrections(small[..4] + small[4..].map(line => shifted(line, 500, 0)), named("明"))
    == [too_small("moon"), "The parts “sun” and “moon” are too far apart."]
}

fn is_told_of_size(drawing: [Line], character: Character) -> Bool {
  corrections(drawing, character).any(told => told.contains("too small"))
}

test "one short stroke, or a stretched character, doesn't make a part small" {
  set_time_limit(120s)
  for (character, part) in covered_parts() {
    for at in part.strokes {
      expect (character.id, at, is_told_of_size(resized(character.strokes, [at], 35), character))
        == (character.id, at, false)
    }

    for (wide, tall) in [(2, 1), (1, 2)] {
      drawing: List<Line> =
        character.strokes.map(line => line.map(p => Point { x: wide * p.x, y: tall * p.y }))
      expect (character.id, is_told_of_size(drawing, character)) == (character.id, false)
    }
  }
}

test "a lone stroke, or one part of three, that's too large is corrected itself" {
  expect corrections(resized(model_of("天"), [0], 170), named("天"))
    == ["Stroke 1, the horizontal, is too long."]
  expect blamed(resized(model_of("時"), [4, 5, 6], 150), named("時")) == ["earth"]
}

type Small = Int where 1 <= it <= 68
type Halves = Int where 0 <= it <= 2

// How small a part is written, and toward which side or corner of its place.
type Shrinking { percent: Small, across: Halves, down: Halves, seed: u16 }

fn Shrinking.expect_corrected(self, character: Character, part: Part) {
  steady = resized(character.strokes, part.strokes, @percent, across: @across, down: @down)
  expect not mark(steady, character).looks_right()

  // A shaky hand writes each stroke up to a tenth larger or smaller.
  shaky = resized(
    handwritten(character.strokes, @seed),
    part.strokes,
    @percent * 8 / 10,
    across: @across,
    down: @down,
  )
  expect not mark(shaky, character).looks_right()
}

test "no part under seven tenths is a clean copy, in any character of two parts" (
  compound: Compound,
  is_first: Bool,
  shrinking: Shrinking,
) {
  character = compound.character()
  shrinking.expect_corrected(character, character.parts[Int(not is_first)])
}

test "no built-in part under seven tenths is a clean copy, beside two or more other strokes" (
  which: u8,
  shrinking: Shrinking,
) {
  parts =
    covered_parts().filter(((character, part)) => character.strokes.size - part.strokes.size >= 2)
  (character, part) = parts[Int(which) % parts.size]
  shrinking.expect_corrected(character, part)
}
