// Finds the parts of a character in which a mistake was made.
import ../characters/character { Character, Part }
import ../marking/curve { Curve }
import ../marking/ink { Line, bounds }
import ../marking/mark { Mark }
import ../review/fault { Fault, faults }
import ../review/overlay { overlay }

pub fn faulty_parts(mark: Mark, character: Character, drawing: [Line]) -> List<Text> {
  claim every part in character.parts {
    if faults(mark).any(fault => is_on_a_stroke_of(part, fault)) { result.has(part.name) }
  }

  claim every part in character.parts {
    if mark.small.has(part) { result.has(part.name) }
  }

  claim every name in result { character.has_part(name) }
  claim if mark.is_perfect() { result.is_empty() }

  // Standing apart isn't a mistake in any part.
  claim if faults(mark).all(fault => fault is :apart(_)) { result.is_empty() }

  found = faults(mark).filter(fault => fault is not :apart(_))
  var names = List<Text>()
  if found.is_empty() { return names }
  for part in character.parts {
    is_whole = part.strokes.size == character.strokes.size
    if is_whole
        or found.any(fault => is_on_a_stroke_of(part, fault))
        or has_stray_stroke(part, mark, character, drawing) {
      names.push_unique(part.name)
    }
  }

  names
}

fn is_on_a_stroke_of(part: Part, fault: Fault) -> Bool {
  fault.strokes().any(at => part.strokes.has(at))
}

// An extra stroke belongs to no part, so it counts against the one that it was drawn in.
fn has_stray_stroke(part: Part, mark: Mark, character: Character, drawing: [Line]) -> Bool {
  if mark.extra.is_empty() { return false }
  shown = overlay(drawing, character.strokes, mark)
  box = bounds(part.strokes.map(at => shown.model[at]))
  mark.extra.any(at => box.holds(Curve.of_line(shown.drawing[at]).center().rounded()))
}
