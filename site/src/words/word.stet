// A word to learn: its prompt, and the characters that it's written with.
import ../characters/character { Character }
import ../marking/frame { framed_with_margin }
import ../marking/ink { Line, Point, bounds }
import ./way { Way }

pub const min_characters = 2
pub const max_characters = 4

// A good gap between two models, which are about 800 across.
const model_gap = 180
const model_margin = 40

pub data Word { key id: Text, meaning: Text, reading: Text, characters: List<Character> }
  where min_characters <= characters.size <= max_characters

pub fn Word.stroke_counts(self) -> List<Size> {
  @characters.map(character => character.strokes.size)
}

// The word's model as it should be written on the pad, with even gaps.
pub fn Word.written(self, way: Way) -> List<Line> {
  var lines = List<Line>(), reached = 0
  for character in @characters {
    box = bounds(character.strokes)
    shift = reached - way.start(box)
    (dx, dy) = if way == :across { (shift, 0) } else { (0, shift) }
    for line in character.strokes {
      lines.push(line.map(p => Point { x: p.x + dx, y: p.y + dy }))
    }

    reached = way.end(box) + shift + model_gap
  }

  framed_with_margin(lines, model_margin)
}
