// Finds the parts of a character in which a mistake was made.
import ../characters/character { Character, Part }
import ../marking/curve { Curve, curves_of }
import ../marking/ink { Line, bounds }
import ../marking/mark { Mark }
import ../marking/retracing { gone_over }
import ../review/fault { Fault, faults, is_found_in }
import ../review/overlay { overlay }

spec fn is_of(mark: Mark, drawing: [Line]) -> Bool {
  (every at in mark.extra { at < drawing.size })
    and every pair in mark.pairs { pair.drawn < drawing.size }
}

// The stroke is missing, out of turn, backward or misshapen, or it's in a part that's too small.
spec fn is_wrong(stroke: Size, mark: Mark) -> Bool {
  mark.missing.has(stroke)
    or mark.misordered.any(slip => slip.stroke == stroke)
    or mark.backward.has(stroke)
    or mark.shape.misshapen.any(found => found.stroke == stroke)
    or mark.shape.small.any(part => part.strokes.has(stroke))
}

// A part that's the whole character answers for every mistake but a gap between its own parts.
spec fn has_mistake(part: Part, mark: Mark, character: Character) -> Bool {
  part.strokes.any(stroke => is_wrong(stroke, mark))
    or (part.strokes.size == character.strokes.size and mark.mistakes() > mark.shape.apart.size)
}

// `drawing` has been framed.
pub fn faulty_parts(mark: Mark, character: Character, drawing: [Line]) -> List<Text> {
  proved require is_of(mark, drawing)
  claim never panics
  claim terminates
  claim every part in character.parts {
    if has_mistake(part, mark, character) { result.has(part.name) }
  }

  // No part is blamed for another's mistake, and no slip is counted twice.
  claim every name in result {
    any part in character.parts {
      part.name == name
        and (has_mistake(part, mark, character)
          or (not mark.extra.is_empty() and has_stray_stroke(part, mark, character, drawing)))
    }
  }

  claim result.all_distinct(name => name)
  claim every name in result { character.has_part(name) }
  claim if mark.is_perfect() { result.is_empty() }

  // Standing apart isn't a mistake in any part.
  claim if faults(mark).all(fault => fault is :apart(_)) { result.is_empty() }

  found = faults(mark).filter(fault => fault is not :apart(_))
  proof faults_are_the_mistakes(mark, faults(mark), found)

  var names = List<Text>()
  if found.is_empty() { return names }
  for at, part in character.parts {
    invariant every seen in character.parts[..at] {
      if has_mistake(seen, mark, character) { names.has(seen.name) }
    }

    is_whole = part.strokes.size == character.strokes.size
    if is_whole
        or found.any(fault => is_on_a_stroke_of(part, fault))
        or has_stray_stroke(part, mark, character, drawing) {
      names.push_unique(part.name)
    }
  }

  names
}

proof fn faults_are_the_mistakes(mark: Mark, all: [Fault], found: [Fault]) {
  require every fault: Fault { all.has(fault) == is_found_in(mark, fault) }
  require found == all.filter(fault => fault is not :apart(_))
  claim found.is_empty() == (mark.mistakes() == mark.shape.apart.size)
  claim every stroke: Size {
    is_wrong(stroke, mark) == found.any(fault => fault.strokes().has(stroke))
  }

  prove every at in mark.missing { found.has(:missing(at)) }
  prove every at in mark.extra { found.has(:extra(at)) }
  prove every slip in mark.misordered { found.has(:misordered(slip)) }
  prove every at in mark.backward { found.has(:backward(at)) }
  prove every misshape in mark.shape.misshapen { found.has(:misshapen(misshape)) }
  prove every part in mark.shape.small { found.has(:small(part)) }
  prove if mark.shape.stretch is some(way) { found.has(:stretched(way)) }
}

fn is_on_a_stroke_of(part: Part, fault: Fault) -> Bool {
  fault.strokes().any(at => part.strokes.has(at))
}

// An extra stroke belongs to no part. It counts as the stroke that it goes over, or else against
// the parts that it was drawn in.
fn has_stray_stroke(part: Part, mark: Mark, character: Character, drawing: [Line]) -> Bool {
  proved require character.parts.has(part), is_of(mark, drawing)
  claim never panics

  if mark.extra.is_empty() { return false }
  shown = overlay(drawing, character.strokes, mark)
  box = bounds(part.strokes.map(at => shown.model[at]))
  curves = curves_of(drawing)
  mark.extra.any(at => match gone_over(curves[at], mark.pairs, curves) {
    some(stroke) => part.strokes.has(stroke)
    none => box.holds(Curve.of_line(shown.drawing[at]).center().rounded())
  })
}
