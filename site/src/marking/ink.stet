// What a pen leaves on the pad. The coordinates are whole numbers, so that proofs about them are
// exact. The pad runs from 0 to `pad_size` each way, with y pointing down.
import json { Json }

pub const pad_size = 1000

// A stroke may run well off the pad's edge, and still keeps its shape.
pub const reach = 100_000

pub type Coordinate = Int where -reach <= it <= reach

pub data Point { x: Coordinate, y: Coordinate }
pub Point is Json
pub Point is Ordered

// The points of one stroke, in the order that the pen passed them.
pub type Line = List<Point> where it.size >= 1

pub fn is_on_pad(lines: [Line]) -> Bool {
  lines.all(line => line.all(point => 0 <= point.x <= pad_size and 0 <= point.y <= pad_size))
}

pub data Bounds { left: Coordinate, top: Coordinate, right: Coordinate, bottom: Coordinate }

pub fn Bounds.width(self) -> Int { @right - @left }
pub fn Bounds.height(self) -> Int { @bottom - @top }
pub fn Bounds.extent(self) -> Int { max(@width(), @height()) }

pub fn Bounds.holds(self, point: Point) -> Bool {
  @left <= point.x <= @right and @top <= point.y <= @bottom
}

// The box holds every point, and each of its sides touches one.
pub spec fn is_tight(box: Bounds, lines: [Line]) -> Bool {
  (every line in lines {
    every point in line { box.holds(point) }
  })
    and (any line in lines {
      any point in line { point.x == box.left }
    })
    and (any line in lines {
      any point in line { point.x == box.right }
    })
    and (any line in lines {
      any point in line { point.y == box.top }
    })
    and (any line in lines {
      any point in line { point.y == box.bottom }
    })
}

pub fn bounds(lines: [Line]) -> Bounds {
  require not lines.is_empty()
  claim is_tight(result, lines)

  first = lines[0][0]
  var box = Bounds { left: first.x, top: first.y, right: first.x, bottom: first.y }
  for line in lines {
    for point in line {
      box = Bounds {
        left: min(box.left, point.x),
        top: min(box.top, point.y),
        right: max(box.right, point.x),
        bottom: max(box.bottom, point.y),
      }
    }
  }

  box
}
