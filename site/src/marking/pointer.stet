// Turns the places that a pointer reports, in the screen's pixels, into a stroke on the pad.
import ./curve { Vector }
import ./ink { Line, Point, bounds, pad_size, reach }

// A finger that's at rest still wanders, by up to two pixels each way. Strokes are compared along
// their length, so that would count as ink, and the smaller the writing the more it would count.
const tremor_pixels = 6.0

// In writing that's smaller than this, the pixels themselves bend the strokes enough to be marked.
const least_pixels = 50.0

// `x` and `y` are measured from the corner of a pad that's `width` by `height` pixels.
pub fn pad_point(x: F64, y: F64, width: F64, height: F64) -> Point {
  (Vector { x: x / width, y: y / height } * F64(pad_size)).rounded()
}

// In the pad's own units, for a pad that's `width` pixels wide.
pub fn tremor_on(width: F64) -> Int {
  (tremor_pixels * F64(pad_size) / width).round().to_int_clamped(0, pad_size)
}

// The smallest size that can be marked, in the same units.
pub fn least_size_on(width: F64) -> Int {
  (least_pixels * F64(pad_size) / width).ceil().to_int_clamped(0, reach)
}

pub fn is_too_small(drawing: [Line], least_size: Int) -> Bool {
  require not drawing.is_empty()

  // Any two points will do, in any strokes, if they're far enough apart across or down.
  claim result == every one in drawing {
    every other in drawing {
      every a in one {
        every b in other { a.x - b.x < least_size and a.y - b.y < least_size }
      }
    }
  }

  bounds(drawing).extent() < least_size
}

// Leaves out the points at which the pen had only trembled since the last one that was kept.
pub fn steadied(line: Line, tremor: Int) -> Line {
  require 0 <= tremor <= pad_size

  // However long the pen rests, it adds no step but the one to where it was lifted.
  claim every i in 1..result.size - 1 { not is_within(tremor, result[i - 1], result[i]) }

  // No ink is made up, none but a tremor is lost, and the stroke keeps its ends.
  claim every point in result { line.has(point) }
  claim every point in line {
    any near in line {
      is_within(tremor, near, point)
        and (result.has(near) or is_within(tremor, near, line[line.size - 1]))
    }
  }

  claim result[0] == line[0] and result[result.size - 1] == line[line.size - 1]

  var kept: Line = [line[0]]
  for at, point in line {
    invariant every seen in line[..at] {
      any near in kept { is_within(tremor, near, seen) }
    }

    invariant at == 0 or is_within(tremor, kept[kept.size - 1], line[at - 1])

    last = kept[kept.size - 1]
    (dx, dy) = (point.x - last.x, point.y - last.y)
    if dx * dx + dy * dy > tremor * tremor { kept.push(point) }
  }

  lifted = line[line.size - 1]
  if kept[kept.size - 1] == lifted { return kept }

  // If the pen came back from the last point, then that was part of its rest too.
  if kept.size > 1 and turns_back(kept[kept.size - 2], kept[kept.size - 1], lifted) { kept.pop() }
  kept.push(lifted)
  kept
}

fn turns_back(from: Point, at: Point, to: Point) -> Bool {
  (at.x - from.x) * (to.x - at.x) + (at.y - from.y) * (to.y - at.y) <= 0
}

spec fn is_within(distance: Int, a: Point, b: Point) -> Bool {
  (b.x - a.x) * (b.x - a.x) + (b.y - a.y) * (b.y - a.y) <= distance * distance
}
