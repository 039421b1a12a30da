// Spots known parts in a tutor's drawing. These are only suggestions, which the tutor may take.
import ../characters/character { Character, Part }
import ../marking/curve { Curve, Vector, vectors }
import ../marking/ink { Line, bounds }

// The furthest that any stroke may stray, as a share of the part's size.
const most_stray = 0.16

type Sighting { part: Part, stray: F64 }

// Larger parts win, and no stroke is suggested twice, or if it's already in one of `named`.
pub fn suggested_parts(strokes: [Line], named: [Part], library: [Character]) -> List<Part> {
  var sightings = List<Sighting>()
  for character in library {
    for part in character.parts {
      example = part.strokes.map(at => character.strokes[at])
      sightings.append(sightings_of(part.name, example, strokes))
    }
  }

  var taken = Set.of(named.flat_map(part => part.strokes)), found = List<Part>()
  for sighting in sightings.sorted_by(one => (-one.part.strokes.size, one.stray)) {
    if sighting.part.strokes.any(at => taken.has(at)) { continue }
    for at in sighting.part.strokes { taken.add(at) }
    found.push(sighting.part)
  }

  found.sorted_by(part => part.strokes[0])
}

// A part is nearly always written in one go, so only runs of strokes are tried.
fn sightings_of(name: Str, example: [Line], strokes: [Line]) -> List<Sighting> {
  var found = List<Sighting>()
  if example.size < 2 { return found }
  wanted = squared_up(example)
  for first in 0..=strokes.size - example.size {
    stray = worst_stray(squared_up(strokes[first..first + example.size]), wanted)
    if stray <= most_stray {
      part = Part { name, strokes: List.filled_by(example.size, at => first + at) }
      found.push(Sighting { part, stray })
    }
  }

  found
}

// A part is squeezed to fit its character, so it's stretched to a square of side 1 to be compared.
fn squared_up(lines: [Line]) -> List<Curve> {
  box = bounds(lines)
  lines.map(line => Curve(vectors(line).map(point => Vector {
    x: (point.x - F64(box.left)) / F64(max(box.width(), 1)),
    y: (point.y - F64(box.top)) / F64(max(box.height(), 1)),
  })))
}

fn worst_stray(curves: [Curve], wanted: [Curve]) -> F64 {
  var worst = 0.0
  for at, curve in curves {
    var total = 0.0
    for i, point in curve.points { total += (point - wanted[at].points[i]).squared() }
    worst = max(worst, (total / F64(curve.points.size)).sqrt())
  }

  worst
}
