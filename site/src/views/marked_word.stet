// A word as it comes back. Each character is corrected where she wrote it.
import ../marking/curve { Vector }
import ../marking/ink { Bounds, Line, Point, bounds, pad_size }
import ../review/fault { faults }
import ../review/overlay { Overlay, overlay_in_place }
import ../study/word_attempt { WordAttempt }
import ../words/way { Way }
import ../words/word_fault { WordFault }
import ./marked_sheet { CloseUp, FlowerCircle, MarkedInk, Tags, cleared, tag_spot }

// How far outside a character's ink the word's own marks go.
const clearance = 24
const tag_clearance = 75.0

pub view MarkedWord(attempt: WordAttempt) {
  live shown = overlays(attempt)
  live boxes = attempt.pieces.map(piece => bounds(piece))
  live sheet = sheet_for(@shown)

  <svg
    class="square marked-word"
    viewBox="{@sheet.left} {@sheet.top} {@sheet.width()} {@sheet.height()}"
    role="img"
    aria-label="Your writing, marked"
  >
    for at, one in attempt.attempts key at {
      <g class="piece"><MarkedInk mark={one.mark} shown={@shown[at]} is_fine={true}/></g>
    }
    for at, fault in attempt.own key at {
      <RedPen fault={fault} boxes={@boxes} way={attempt.way}/>
    }
    <Tags spots={cleared(wanted_spots(attempt, @shown, @boxes))}/>
    if attempt.is_perfect() { <FlowerCircle/> }
  </svg>
}

fn overlays(attempt: WordAttempt) -> List<Overlay> {
  List.filled_by(attempt.pieces.size, at => {
    one = attempt.attempts[at]
    overlay_in_place(attempt.pieces[at], one.character.strokes, one.mark)
  })
}

// The pad, and more if a stroke has run off it or a missing one belongs there.
fn sheet_for(shown: [Overlay]) -> Bounds {
  corners: Line = [Point { x: 0, y: 0 }, Point { x: pad_size, y: pad_size }]
  bounds(shown.flat_map(one => one.drawing + one.model) + [corners])
}

// These are in the order of the list of corrections.
fn wanted_spots(attempt: WordAttempt, shown: [Overlay], boxes: [Bounds]) -> List<Vector> {
  var spots = List<Vector>()
  for at, one in attempt.attempts {
    for fault in faults(one.mark) {
      spots.push(tag_spot(fault, one.mark, shown[at]) else beside(boxes[at], attempt.way))
    }
  }

  for fault in attempt.own {
    box = match fault {
      :out_of_turn => boxes[0]
      :too_close(at) | :too_far_apart(at) => gap_after(at, boxes, attempt.way)
      :too_small(at) => boxes[at]
    }

    spots.push(beside(box, attempt.way))
  }

  spots
}

fn gap_after(at: Size, boxes: [Bounds], way: Way) -> Bounds {
  (one, next) = (boxes[at], boxes[at + 1])
  if way == :across {
    Bounds {
      left: one.right,
      right: next.left,
      top: min(one.top, next.top),
      bottom: max(one.bottom, next.bottom),
    }
  } else {
    Bounds {
      left: min(one.left, next.left),
      right: max(one.right, next.right),
      top: one.bottom,
      bottom: next.top,
    }
  }
}

fn center(box: Bounds) -> Vector {
  Vector { x: F64(box.left + box.right), y: F64(box.top + box.bottom) } / 2.0
}

// Just off the line of writing, above it or to its right.
fn beside(box: Bounds, way: Way) -> Vector {
  if way == :across {
    Vector { x: center(box).x, y: F64(box.top) - tag_clearance }
  } else {
    Vector { x: F64(box.right) + tag_clearance, y: center(box).y }
  }
}

// A line between characters that are too close, arrows across a gap that's too wide, and a box
// round one that's too small.
view RedPen(fault: WordFault, boxes: [Bounds], way: Way) {
  match fault {
    :out_of_turn => {}
    :too_close(at) => {
      gap = gap_after(at, boxes, way)
      middle = center(gap).rounded()
      if way == :across {
        <path class="red-pen" d="M {middle.x} {gap.top - clearance} V {gap.bottom + clearance}"/>
      } else {
        <path class="red-pen" d="M {gap.left - clearance} {middle.y} H {gap.right + clearance}"/>
      }
    }
    :too_far_apart(at) => <CloseUp bridge={bridge(gap_after(at, boxes, way), way)}/>
    :too_small(at) => {
      box = boxes[at]
      <rect
        class="red-pen"
        x={box.left - clearance}
        y={box.top - clearance}
        width={box.width() + 2 * clearance}
        height={box.height() + 2 * clearance}
      />
    }
  }
}

fn bridge(gap: Bounds, way: Way) -> (Vector, Vector) {
  half = F64(way.end(gap) - way.start(gap)) / 2.0
  reach = if way == :across { Vector { x: half } } else { Vector { y: half } }
  (center(gap) - reach, center(gap) + reach)
}
