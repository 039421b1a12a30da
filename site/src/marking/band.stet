// Finds the white that a distant part leaves right through a drawing, without pairing its strokes.
import ./curve { Vector }
import ./seam { Seam, are_under, span }

// A part that's away on the slant may still overlap the rest, by this much of the frame.
const most_overlap = 150.0

// The drawn strokes on each side of some white, going outward at a seam.
pub data Band { width: F64, before: List<Size>, beyond: List<Size> }

// Only a band with about as many strokes beyond it as the part has can be the part's.
pub fn widest_band(seam: Seam, paths: [List<Vector>]) -> Band? {
  claim if result is some(band) {
    are_under(paths.size, band.before) and are_under(paths.size, band.beyond)
  }

  spans = paths.map(path => span(path, seam.outward))
  order = List.filled_by(paths.size, at => Size(at)).sorted_by(at => spans[at].near)
  var widest: Band? = none, reached = -F64.infinity()
  for i in 1..order.size {
    reached = max(reached, spans[order[i - 1]].far)
    width = spans[order[i]].near - reached
    is_likely = (order.size - i - seam.split.strokes.size).abs() <= 1
    if is_likely and width > (widest?.width else -most_overlap) {
      widest = Band { width, before: order[..i], beyond: order[i..] }
    }
  }

  widest
}
