// The worst thing that a correction on a proof can do is to look like some other character.
import ../characters/character { Character }
import ../marking/ink { Line }
import ../marking/mark { mark }

pub fn reads_as(drawing: [Line], asked: Character, library: [Character]) -> Character? {
  library.first_where(other => {
    other.id != asked.id
      and other.strokes.size == drawing.size
      and mark(drawing, other).looks_right()
  })
}
