// Writes characters as a person might, for the tests.
import random
import ../characters/catalog { built_in }
import ../characters/character { Character }
import ../characters/figure { Figure, drawn, joined }
import ../tutor/tidy { tidied }
import ./curve { Curve, Vector, path_length, vectors }
import ./ink { Line, Point }

pub fn named(id: Str) -> Character {
  built_in.first_where(character => character.id == id) else panic("no such character")
}

// A character that has these strokes, and no parts.
pub fn character_of(lines: [Line]) -> Character {
  Character { id: "new", meaning: "apricot", reading: "anzu", strokes: lines, parts: [] }
}

pub fn model_of(id: Str) -> List<Line> { named(id).strokes }

// Strokes in the notation of the built-in characters.
pub fn strokes(notation: [Str]) -> List<Line> { drawn(notation).strokes }

// The drawing, with these in place of one stroke.
pub fn replaced(lines: [Line], at: Int, others: [Line]) -> List<Line> {
  lines[..at] + others + lines[at + 1..]
}

pub fn without(lines: [Line], at: Int) -> List<Line> { replaced(lines, at, []) }

// A built-in character, with the strokes of `notation` in place of one of its own.
pub fn rewritten(id: Str, at: Int, notation: [Str]) -> List<Line> {
  replaced(model_of(id), at, strokes(notation))
}

// The whole character leans and is a little out of proportion. Each stroke is also a little off in
// its place, its length and its angle, and shakes.
pub fn handwritten(model: [Line], seed: Int) -> List<Line> {
  var rng = random.new(seed)
  width = 1.0 + 0.12 * spread(edit rng)
  lean = 0.06 * spread(edit rng)
  var drawing = List<Line>()
  for line in model {
    path = wobbled(Curve.of_line(line), edit rng)
    drawing.push(
      path.map(point => Vector { x: width * point.x + lean * point.y, y: point.y }.rounded())
    )
  }

  drawing
}

fn wobbled(curve: Curve, edit rng: random.Rng) -> List<Vector> {
  center = curve.center() + Vector { x: spread(edit rng), y: spread(edit rng) } * 22.0
  size = 1.0 + 0.1 * spread(edit rng)
  turn = 0.08 * spread(edit rng)
  var path = List<Vector>()
  for point in curve.points {
    arm = (point - curve.center()) * size
    shake = Vector { x: spread(edit rng), y: spread(edit rng) } * 4.0
    path.push(center + arm + Vector { x: -arm.y, y: arm.x } * turn + shake)
  }

  path
}

fn spread(edit rng: random.Rng) -> F64 { 2.0 * rng.float() - 1.0 }

pub fn shifted(line: Line, dx: Int, dy: Int) -> Line {
  line.map(point => Point { x: point.x + dx, y: point.y + dy })
}

// The part of a stroke between two percentages of its length.
pub fn portion(line: Line, from: Int, to: Int) -> Line {
  path = vectors(line)
  percent = path_length(path) / 100.0
  var kept = List<Vector>(), passed = 0.0
  for i in 1..path.size {
    step = path[i] - path[i - 1]
    (first, last) = (F64(from) * percent - passed, F64(to) * percent - passed)
    passed += step.length()
    if first >= step.length() or last <= 0.0 { continue }
    if kept.is_empty() { kept.push(path[i - 1] + step.with_length(first)) }
    kept.push(path[i - 1] + step.with_length(min(last, step.length())))
  }

  kept.map(point => point.rounded())
}

// The two pieces of a stroke, where the pen is lifted at its first sharp turn.
pub fn at_the_corner(line: Line) -> List<Line> {
  path = vectors(line)
  for at in 1..path.size - 1 {
    (before, after) = (path[at] - path[at - 1], path[at + 1] - path[at])
    if before.inner(after) < 0.75 * before.length() * after.length() {
      return [line[..=at], line[at..]]
    }
  }

  panic("it has no corner")
}

// The character as a tutor would have drawn it, with the same parts.
pub fn by_a_tutor(character: Character) -> Character {
  Character { ..character, strokes: tidied(handwritten(character.strokes, 4)) }
}

pub type Cut = Int where 35 <= it <= 65

// A character that a tutor might add, whose two parts are built-in characters. The first has `cut`
// percent of the room.
pub data Compound { first: u8, second: u8, cut: Cut, is_stacked: Bool }

pub fn Compound.character(self) -> Character {
  simple = built_in.filter(one => one.strokes.size <= 6)
  first = Figure { strokes: simple[Int(@first) % simple.size].strokes }.named("first")
  second = Figure { strokes: simple[Int(@second) % simple.size].strokes }.named("second")
  whole = joined(
    if @is_stacked {
      [first.within(10, 8, 90, @cut - 2), second.within(10, @cut + 2, 90, 92)]
    } else {
      [first.within(8, 10, @cut - 2, 90), second.within(@cut + 2, 10, 92, 90)]
    }
  )

  Character { ..character_of(whole.strokes), parts: whole.parts }
}
