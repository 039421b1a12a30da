// Where a character can come apart: between a part that stands to one side, and all the rest.
import ../characters/character { Part }
import ./crossing { crossing }
import ./curve { Curve, Vector }
import ./flaw { clear_crossing }

// A part that overlaps the rest is to one side if their middles are this far apart, in the frame.
const least_offset = 100.0

const rightward = Vector { x: 1.0 }
const downward = Vector { y: 1.0 }

// A part's strokes, and all the others. Those have a name too if they make a part.
pub data Split { name: Text, strokes: List<Size>, other_name: Text?, others: List<Size> }

pub fn Split.divides(self, a: Size, b: Size) -> Bool { @strokes.has(a) != @strokes.has(b) }

pub spec fn are_under(count: Int, strokes: [Size]) -> Bool {
  every at in strokes { at < count }
}

pub spec fn Split.is_of(self, count: Int) -> Bool {
  are_under(count, @strokes) and are_under(count, @others)
}

// `outward` leads from the others to the part.
pub data Seam { split: Split, outward: Vector }

// It's below zero if the two overlap.
pub fn Seam.white(self, part: [Vector], rest: [Vector]) -> F64 {
  span(part, @outward).near - span(rest, @outward).far
}

// The seams with the most white come first.
pub fn seams(parts: [Part], model: [Curve]) -> List<Seam> {
  claim every seam in result { seam.split.is_of(model.size) }

  var found = List<(F64, Seam)>()
  for split in splits(parts, model.size) {
    invariant every entry in found { entry.1.split.is_of(model.size) }

    if cuts_through(split, model) { continue }
    part = split.strokes.flat_map(at => model[at].points)
    rest = split.others.flat_map(at => model[at].points)
    for outward in [rightward, -rightward, downward, -downward] {
      seam = Seam { split: copy split, outward }
      offset = span(part, outward).middle() - span(rest, outward).middle()
      white = seam.white(part, rest)
      if offset >= least_offset or white > 0.0 { found.push((white, seam)) }
    }
  }

  found.sorted_by(((white, _)) => -white).map(((_, seam)) => seam)
}

// Two parts that make up the character are one split.
fn splits(parts: [Part], count: Size) -> List<Split> {
  claim every split in result { split.is_of(count) }

  all = List.filled_by(count, at => Size(at))
  groups = parts.map(part => all.filter(at => part.strokes.has(at)))
  var found = List<Split>()
  for index, strokes in groups {
    others = all.filter(at => not strokes.has(at))
    if others.is_empty() or groups[..index].has(strokes) or groups[..index].has(others) { continue }
    other_name = groups.find(others).map(at => parts[at].name)
    found.push(Split { name: parts[index].name, strokes, other_name, others })
  }

  found
}

// The tree in 本 isn't beside its bar, wherever their middles are.
fn cuts_through(split: Split, model: [Curve]) -> Bool {
  proved require split.is_of(model.size)

  split.strokes.any(
    a => split.others.any(b => crossing(model[a], model[b]).depth() >= clear_crossing)
  )
}

// Where some points begin and end, going one way.
pub data Span { near: F64, far: F64 }

fn Span.middle(self) -> F64 { (@near + @far) / 2.0 }
fn Span.length(self) -> F64 { @far - @near }

pub fn span(points: [Vector], way: Vector) -> Span {
  var found = Span { near: F64.infinity(), far: -F64.infinity() }
  for point in points {
    found = Span { near: min(found.near, point.inner(way)), far: max(found.far, point.inner(way)) }
  }

  found
}

pub fn longer_side(points: [Vector]) -> F64 {
  max(span(points, rightward).length(), span(points, downward).length())
}
