// All that Check works out from a written character.
import ../characters/character { Character }
import ../marking/frame { Zoom, framed, is_zoomed }
import ../marking/ink { Line }
import ../marking/mark { Mark, mark }
import ./blame { faulty_parts }

pub data Attempt {
  character: Character,
  mark: Mark,
  faulty_parts: List<Text>,
  is_from_memory: Bool,
}

pub fn Attempt.new(drawing: [Line], character: Character, is_from_memory: Bool) -> Attempt {
  claim never panics
  claim terminates
  claim result.character == character and result.is_from_memory == is_from_memory
  claim mark(drawing, character) returns _ and identical(result.mark, mark(drawing, character))
  claim result.faulty_parts == faulty_parts(result.mark, character, framed(drawing))

  found = mark(drawing, character)
  Attempt {
    character,
    mark: found,
    faulty_parts: faulty_parts(found, character, framed(drawing)),
    is_from_memory,
  }
}

// Overall size and position affect nothing that's recorded, down to the parts that are blamed.
pub proof fn size_and_place_are_never_recorded(
  before: [Line],
  after: [Line],
  zoom: Zoom,
  character: Character,
  is_from_memory: Bool,
) {
  require is_zoomed(before, after, zoom)
  claim identical(
    Attempt(before, character, is_from_memory),
    Attempt(after, character, is_from_memory),
  )

  frame.zoom_is_lost(before, after, zoom)
}
