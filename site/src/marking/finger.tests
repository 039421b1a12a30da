// Writes on a screen that reports whole pixels, for the tests.
import random
import ./curve { Vector, vectors }
import ./ink { Line, pad_size }

// A drawing that would fill the pad is written `size` pixels across, with its corner at `left` and
// `top`. At both ends of each stroke the finger rests for `rest` reports, and wanders by up to
// `wander` pixels each way. It moves by no more than `step` pixels from one report to the next.
pub data Finger {
  size: Int,
  left: Int = 0,
  top: Int = 0,
  rest: Int = 0,
  wander: Int = 1,
  step: F64 = 1.0,
}

// The pixels that are reported for each stroke.
pub fn Finger.reports(self, drawing: [Line], seed: Int) -> List<List<Vector>> {
  var rng = random.new(seed), strokes = List<List<Vector>>()
  corner = Vector { x: F64(@left), y: F64(@top) }
  for line in drawing {
    path = vectors(line).map(point => corner + point * (F64(@size) / F64(pad_size)))
    var places = @resting_at(path[0], edit rng) + [path[0]]
    for i in 1..path.size {
      way = path[i] - path[i - 1]
      count = (way.length() / @step).to_int_clamped(0, 9999) + 1
      for done in 1..=count { places.push(path[i - 1] + way * (F64(done) / F64(count))) }
    }

    places.append(@resting_at(path[path.size - 1], edit rng))
    strokes.push(places.map(place => Vector { x: place.x.round(), y: place.y.round() }))
  }

  strokes
}

fn Finger.resting_at(self, place: Vector, edit rng: random.Rng) -> List<Vector> {
  var places = List<Vector>()
  for _ in 0..@rest {
    (x, y) = (rng.below(2 * @wander + 1) - @wander, rng.below(2 * @wander + 1) - @wander)
    places.push(place + Vector { x: F64(x), y: F64(y) })
  }

  places
}
