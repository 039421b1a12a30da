// Recognizes a straight stroke that lies along its model, and doesn't stop where the model does.
import ./curve { Curve, path_distance }

// Twice the model's length, with some room for an unsteady hand.
const most_length_ratio = 2.6

// How far an end of the model may be from the drawn stroke, in the frame.
const most_offset = 135.0

// If the stroke runs on, this is how far it is from the model's two ends, as a mean of squares.
pub fn overrun_offset(drawn: Curve, model: Curve) -> F64? {
  (length, model_length) = (drawn.chord().length(), model.chord().length())
  if not (model_length < length <= most_length_ratio * model_length) { return none }
  (start, end) =
    (path_distance(model.start(), drawn.points), path_distance(model.end(), drawn.points))
  if max(start, end) > most_offset or not (drawn.is_plain() and model.is_plain()) { return none }
  (start * start + end * end) / 2.0
}
