// A small notation in which the built-in characters are written, on a grid of 100 by 100.
import ../marking/ink { Line, Point, bounds, pad_size }
import ./character { Part }

const grid_step = pad_size / 100
const steps_in_a_curve = 8

// Some strokes, in their proper order, and the parts that they make.
pub data Figure { strokes: List<Line> = [], parts: List<Part> = [] }

// Each stroke is a row of points, as in "48,34 ~36,62 10,79". The pen goes straight from one to the
// next, except that it bends toward a point that has a "~", and doesn't reach it.
pub fn drawn(strokes: [Str]) -> Figure { Figure { strokes: strokes.map(read_stroke) } }

fn read_stroke(text: Str) -> Line {
  var points = List<Point>(), bend: Point? = none
  for word in text.words() {
    if word.strip_prefix("~") is some(rest) {
      bend = read_point(rest)
    } else if bend.take() is some(toward) {
      points.append(curve(points[points.size - 1], toward, read_point(word)))
    } else {
      points.push(read_point(word))
    }
  }

  points
}

fn read_point(word: Str) -> Point {
  (x, some(y)) = word.cut(',') else panic("a point needs a comma")
  Point { x: read_coordinate(x), y: read_coordinate(y) }
}

fn read_coordinate(text: Str) -> Int {
  grid_step * (text.to_int() else panic("a coordinate isn't a number"))
}

// The points of a quadratic Bézier curve, after its first.
fn curve(from: Point, toward: Point, to: Point) -> List<Point> {
  List.filled_by(steps_in_a_curve, i => Point {
    x: blend(from.x, toward.x, to.x, i + 1),
    y: blend(from.y, toward.y, to.y, i + 1),
  })
}

fn blend(from: Int, toward: Int, to: Int, done: Int) -> Int {
  left = steps_in_a_curve - done
  (left * left * from + 2 * left * done * toward + done * done * to) / steps_in_a_curve.pow(2)
}

// Makes the whole figure a part.
pub fn Figure.named(self, name: Str) -> Figure {
  whole = Part { name, strokes: List.filled_by(@strokes.size, at => at) }
  Figure { strokes: @strokes, parts: [whole] + @parts }
}

// Stretches the figure to fill a box on the grid.
pub fn Figure.within(self, left: Int, top: Int, right: Int, bottom: Int) -> Figure {
  box = bounds(@strokes)
  strokes: List<Line> = @strokes.map(line => line.map(point => Point {
    x: grid_step * left + grid_step * (right - left) * (point.x - box.left) / box.width(),
    y: grid_step * top + grid_step * (bottom - top) * (point.y - box.top) / box.height(),
  }))

  Figure { strokes, parts: @parts }
}

// One figure after another.
pub fn joined(figures: [Figure]) -> Figure {
  var all = Figure {}
  for figure in figures {
    offset = all.strokes.size
    for part in figure.parts {
      all.parts.push(Part { name: part.name, strokes: part.strokes.map(at => at + offset) })
    }

    all.strokes.extend(figure.strokes)
  }

  all
}
