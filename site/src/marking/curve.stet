// A stroke as a fixed number of evenly spaced points, so that any two can be compared point by
// point, however fast or slowly they were drawn.
import ./ink { Line, Point, pad_size, reach }

const curve_size = 16

pub data Vector { x: F64 = 0.0, y: F64 = 0.0 }
pub Vector is vector

pub fn Vector.inner(self, other: Vector) -> F64 { @x * other.x + @y * other.y }
pub fn Vector.squared(self) -> F64 { @inner(self) }
pub fn Vector.length(self) -> F64 { @squared().sqrt() }
pub fn Vector.degrees(self) -> F64 { @y.atan2(@x).to_degrees() }

// A vector of zero has no direction, and stays zero.
pub fn Vector.with_length(self, length: F64) -> Vector {
  if @length() == 0.0 { self } else { self * (length / @length()) }
}

pub fn Vector.kept_on_pad(self, margin: F64) -> Vector {
  limit = F64(pad_size) - margin
  Vector { x: @x.clamp(margin, limit), y: @y.clamp(margin, limit) }
}

pub fn Vector.rounded(self) -> Point {
  Point { x: @x.round().to_int_clamped(-reach, reach), y: @y.round().to_int_clamped(-reach, reach) }
}

pub fn vectors(line: Line) -> List<Vector> {
  claim result.size == line.size

  line.map(point => Vector { x: F64(point.x), y: F64(point.y) })
}

pub spec fn have_points(paths: [List<Vector>]) -> Bool {
  every path in paths { not path.is_empty() }
}

pub fn paths_of(lines: [Line]) -> List<List<Vector>> {
  claim result.size == lines.size and have_points(result)

  lines.map(vectors)
}

pub fn path_length(path: [Vector]) -> F64 {
  var total = 0.0
  for i in 1..path.size { total += (path[i] - path[i - 1]).length() }
  total
}

// From a point to the nearest point of a segment.
pub fn distance(point: Vector, from: Vector, to: Vector) -> F64 {
  step = to - from
  if step.squared() == 0.0 { return (point - from).length() }
  share = ((point - from).inner(step) / step.squared()).clamp(0.0, 1.0)
  (point - from - step * share).length()
}

pub fn path_distance(point: Vector, path: [Vector]) -> F64 {
  require not path.is_empty()

  var least = (point - path[0]).length()
  for i in 1..path.size { least = min(least, distance(point, path[i - 1], path[i])) }
  least
}

pub type Curve { pub readonly points: List<Vector> }
  claim @points.size == curve_size

pub fn Curve.new(path: [Vector]) -> Curve {
  require not path.is_empty()

  spacing = path_length(path) / F64(curve_size - 1)
  var points: List<Vector> = [path[0]], passed = 0.0
  for i in 1..path.size {
    step = path[i] - path[i - 1]
    while points.size < curve_size - 1 and F64(points.size) * spacing < passed + step.length() {
      points.push(path[i - 1] + step * ((F64(points.size) * spacing - passed) / step.length()))
    }

    passed += step.length()
  }

  points.grow_to(curve_size, path[path.size - 1])
  Curve { points }
}

pub fn Curve.of_line(line: Line) -> Curve { Curve(vectors(line)) }

pub fn curves_of(lines: [Line]) -> List<Curve> {
  claim result.size == lines.size

  lines.map(Curve.of_line)
}

pub fn Curve.start(self) -> Vector { @points[0] }
pub fn Curve.end(self) -> Vector { @points[curve_size - 1] }
pub fn Curve.chord(self) -> Vector { @end() - @start() }
pub fn Curve.length(self) -> F64 { path_length(@points) }
pub fn Curve.reversed(self) -> Curve { Curve { points: @points.reversed() } }

pub fn Curve.before_start(self, distance: F64) -> Vector {
  @start() - (@points[2] - @start()).with_length(distance)
}

// Straight or gently curved, with no corner or hook.
pub fn Curve.is_plain(self) -> Bool { @chord().length() >= 0.92 * @length() }

// It has a corner before its last quarter, where that would only be a hook.
pub fn Curve.is_turning(self) -> Bool {
  not @is_plain() and not Curve(@points[..curve_size * 3 / 4]).is_plain()
}

pub fn Curve.is_bar(self) -> Bool { @is_plain() and @chord().x.abs() > 4.0 * @chord().y.abs() }

pub fn Curve.center(self) -> Vector {
  var total = Vector {}
  for point in @points { total += point }
  total / F64(curve_size)
}

// How far the points are from the center, on the whole. A tremor adds to the length, but not to
// this.
pub fn Curve.radius(self) -> F64 {
  center = @center()
  (@points.sum(point => (point - center).squared()) / F64(curve_size)).sqrt()
}

pub fn Curve.moved(self, move: fn(Vector) -> Vector) -> Curve {
  Curve { points: @points.map(move) }
}

// How two curves differ. `place` is the squared distance between their centers. `form` is the mean
// squared distance between their points once the centers coincide, taken from whichever ends suit.
// `form_if_turned` takes it from the other ends.
pub data Difference { place: F64, form: F64, form_if_turned: F64, is_reversed: Bool }

pub fn compare(curve: Curve, model: Curve) -> Difference {
  offset = curve.center() - model.center()
  var forward = 0.0, backward = 0.0
  for i, point in model.points {
    forward += (curve.points[i] - offset - point).squared()
    backward += (curve.points[curve_size - 1 - i] - offset - point).squared()
  }

  Difference {
    place: offset.squared(),
    form: min(forward, backward) / F64(curve_size),
    form_if_turned: max(forward, backward) / F64(curve_size),
    is_reversed: backward < forward,
  }
}
