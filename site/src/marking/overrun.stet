// Recognizes a straight stroke that lies along another, and doesn't stop where that does.
import ./curve { Curve, Vector, distance, path_distance }

// Twice the other's length, with some room for an unsteady hand.
const most_length_ratio = 2.6

// How far an end of the shorter stroke may be from the longer, in the frame.
const most_offset = 135.0

// If `long` runs on, this is how far it is from the two ends of `short`, as a mean of squares.
pub fn overrun_offset(long: Curve, short: Curve) -> F64? {
  (length, short_length) = (long.chord().length(), short.chord().length())
  if not (short_length < length <= most_length_ratio * short_length) { return none }
  (start, end) = (try offset_from(long, short.start()), try offset_from(long, short.end()))
  if long.is_plain() and short.is_plain() { (start * start + end * end) / 2.0 } else { none }
}

fn offset_from(long: Curve, point: Vector) -> F64? {
  // A plain stroke bulges by under a quarter of its chord, which rules most points out quickly.
  bulge = long.chord().length() / 4.0
  if distance(point, long.start(), long.end()) > most_offset + bulge { return none }
  offset = path_distance(point, long.points)
  if offset <= most_offset { offset } else { none }
}
