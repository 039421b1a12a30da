// Recognizes a straight stroke that lies along its model, and doesn't stop where the model does.
import ./curve { Curve, Vector, distance, path_distance }

// Twice the model's length, with some room for an unsteady hand.
const most_length_ratio = 2.6

// How far an end of the model may be from the drawn stroke, in the frame.
const most_offset = 135.0

// If the stroke runs on, this is how far it is from the model's two ends, as a mean of squares.
pub fn overrun_offset(drawn: Curve, model: Curve) -> F64? {
  (length, model_length) = (drawn.chord().length(), model.chord().length())
  if not (model_length < length <= most_length_ratio * model_length) { return none }
  (start, end) = (try offset_from(drawn, model.start()), try offset_from(drawn, model.end()))
  if drawn.is_plain() and model.is_plain() { (start * start + end * end) / 2.0 } else { none }
}

fn offset_from(drawn: Curve, point: Vector) -> F64? {
  // A plain stroke bulges by under a quarter of its chord, which rules most points out quickly.
  bulge = drawn.chord().length() / 4.0
  if distance(point, drawn.start(), drawn.end()) > most_offset + bulge { return none }
  offset = path_distance(point, drawn.points)
  if offset <= most_offset { offset } else { none }
}
