// Brings the model to the drawing's own size and place, so that the two can be seen together.
import ../marking/curve { Curve, Vector, vectors }
import ../marking/frame { frame_size, framed, framed_with_margin }
import ../marking/ink { Line, bounds, pad_size }
import ../marking/mark { Mark }
import ../marking/seam { Split }

const margin = 110
const least_margin = 20

pub data Overlay { drawing: List<Line>, model: List<Line> }

// The drawing stays where it was written, unless the two would be hard to see there.
pub fn overlay(drawing: [Line], model: [Line], mark: Mark) -> Overlay {
  require not drawing.is_empty()
  claim result.drawing.size == drawing.size and result.model.size == model.size

  both = drawing + laid_over(drawing, model, mark)
  shown = if is_easy_to_see(both) { both } else { framed_with_margin(both, margin) }
  Overlay { drawing: shown[..drawing.size], model: shown[drawing.size..] }
}

// For a character that shares its sheet with others, and so can't be moved.
pub fn overlay_in_place(drawing: [Line], model: [Line], mark: Mark) -> Overlay {
  require not drawing.is_empty()

  Overlay { drawing, model: laid_over(drawing, model, mark) }
}

fn laid_over(drawing: [Line], model: [Line], mark: Mark) -> List<Line> {
  box = bounds(drawing)
  scale = F64(box.extent()) / F64(frame_size)
  center = Vector { x: F64(box.left + box.right), y: F64(box.top + box.bottom) } / 2.0
  frame_center = Vector { x: F64(frame_size), y: F64(frame_size) } / 2.0
  lines = framed(model)
  List.filled_by(lines.size, at => vectors(lines[at]).map(point => {
    (
      center + (mark.shape.placement.undo(point) - shift_of(at, mark) - frame_center) * scale
    ).rounded()
  }))
}

// Each part of the model goes under the drawing's, however far that is from the rest.
fn shift_of(stroke: Size, mark: Mark) -> Vector {
  var total = Vector {}
  for closing in mark.shape.closings {
    if closing.seam.split.strokes.has(stroke) { total += closing.shift }
  }

  total
}

// The shortest way across the white between a part that stands apart and the rest, as they're
// shown.
pub fn Overlay.bridge(self, split: Split, mark: Mark) -> (Vector, Vector) {
  (part, rest) = (@points_of(split.strokes, mark), @points_of(split.others, mark))
  spans = part.flat_map(from => rest.map(to => (from, to)))
  spans.min_by(((from, to)) => (to - from).squared()) else panic("a gap has ink on both sides")
}

fn Overlay.points_of(self, strokes: [Size], mark: Mark) -> List<Vector> {
  strokes.flat_map(at => {
    drawn = mark.pairs.first_where(pair => pair.model == at)?.drawn
    Curve.of_line(if drawn is some(turn) { @drawing[turn] } else { @model[at] }).points
  })
}

fn is_easy_to_see(lines: [Line]) -> Bool {
  box = bounds(lines)
  box.extent() >= pad_size / 2
    and min(box.left, box.top) >= least_margin
    and max(box.right, box.bottom) <= pad_size - least_margin
}
