// Finds a clear spot near the start of each stroke for its number.
import ../marking/curve { Curve, Vector }
import ../marking/ink { Line }

const offset = 62.0
const number_height = 80.0
const edge = 40.0

pub fn number_spots(strokes: [Line]) -> List<Vector> {
  curves = strokes.map(Curve.of_line)
  ink = curves.flat_map(curve => curve.points)
  var spots = List<Vector>()
  for curve in curves {
    choices = candidates(curve)

    // Once there's room enough, more is no better, and the earliest choice wins.
    best = choices.find_min_by(spot => {
      -min(room(spot, ink) / (0.9 * offset), room(spot, spots) / number_height).clamp(0.0, 1.0)
    })

    spots.push(choices[best else panic("there's always a choice")])
  }

  spots
}

// Just before the start, or else on either side of the stroke, further and further along.
fn candidates(curve: Curve) -> List<Vector> {
  var spots: List<Vector> = [curve.before_start(offset)]
  for at in 1..7 {
    ahead = (curve.points[at + 1] - curve.points[at]).with_length(offset)
    aside = Vector { x: ahead.y, y: -ahead.x }
    spots.extend([curve.points[at] + aside, curve.points[at] - aside])
  }

  spots.map(spot => spot.kept_on_pad(edge))
}

fn room(spot: Vector, others: [Vector]) -> F64 {
  others.map(other => (other - spot).length()).min() else F64.infinity()
}
