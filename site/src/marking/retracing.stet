// Finds the strokes that she has gone over again.
import ./curve { Curve, compare, curves_of, path_distance }
import ./ink { Line }
import ./pairing { Pair }

// One stroke goes over another if their points are this near on the whole, in the frame.
const same_ink = 60.0

// So it does if the shorter runs this near the longer, and has at least `least_share` of its
// length.
const alongside = 80.0
const least_share = 0.45

// The strokes of the model that an extra one goes over. `ink` has been framed.
pub fn retraced(extra: [Size], pairs: [Pair], ink: [Line]) -> List<Size> {
  proved require every at in extra { at < ink.size }
  proved require every pair in pairs { pair.drawn < ink.size }
  claim if extra.is_empty() { result.is_empty() }

  drawn = curves_of(ink)
  extra.filter_map(at => gone_over(drawn[at], pairs, drawn))
}

// The stroke of the model whose ink `extra` repeats.
pub fn gone_over(extra: Curve, pairs: [Pair], drawn: [Curve]) -> Size? {
  proved require every pair in pairs { pair.drawn < drawn.size }

  under = pairs.filter(pair => goes_over(extra, drawn[pair.drawn]))
  under.min_by(pair => separation(extra, drawn[pair.drawn]))?.model
}

fn goes_over(one: Curve, other: Curve) -> Bool {
  if separation(one, other) <= same_ink * same_ink { return true }
  if one.length() <= other.length() { runs_along(one, other) } else { runs_along(other, one) }
}

// The mean squared distance between their points.
fn separation(one: Curve, other: Curve) -> F64 {
  difference = compare(one, other)
  difference.place + difference.form
}

fn runs_along(short: Curve, long: Curve) -> Bool {
  strays = short.points.sum(point => path_distance(point, long.points).powi(2))
  short.length() >= least_share * long.length()
    and strays <= alongside * alongside * F64(short.points.size)
}
