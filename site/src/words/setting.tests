// Writes words for the tests.
import ../marking/hand { model_of }
import ../marking/ink { Line, Point, bounds }
import ./vocabulary { supplied }
import ./way { Way }
import ./word { Word }

pub fn word_named(id: Str) -> Word {
  supplied.first_where(word => word.id == id) else panic("no such word")
}

// These drawings at one scale, in a row of squares that touch and that fill the pad.
pub fn in_squares(drawings: [List<Line>], way: Way) -> List<List<Line>> {
  count = drawings.size
  List.filled_by(count, at => {
    (along, aside) = (1000 * at, 500 * (count - 1))
    (dx, dy) = if way == :across { (along, aside) } else { (aside, along) }
    drawings[at].map(line => line.map(p => Point { x: (p.x + dx) / count, y: (p.y + dy) / count }))
  })
}

pub fn set_pieces(word: Word, way: Way) -> List<List<Line>> {
  in_squares(word.characters.map(character => character.strokes), way)
}

pub fn in_turn(pieces: [List<Line>]) -> List<Line> { pieces.flat_map(piece => piece) }

// A supplied word, with each character's model in a square of its own.
pub fn set(id: Str, way: Way = :across) -> List<Line> { in_turn(set_pieces(word_named(id), way)) }

// A built-in character whose ink begins at `left` and `top`, and has this longer side.
pub fn sized(id: Str, left: Int, top: Int, side: Int) -> List<Line> {
  box = bounds(model_of(id))
  model_of(id).map(line => line.map(p => Point {
    x: left + (p.x - box.left) * side / box.extent(),
    y: top + (p.y - box.top) * side / box.extent(),
  }))
}
