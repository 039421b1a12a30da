// Finds the flaws of shape and proportion in strokes that have been paired. Distances are in the
// frame, where the whole character is 1000 across.
import ./alignment { Placement }
import ./crossing { Crossing, crossing }
import ./curve { Curve, Vector, compare }
import ./junction { Opening }
import ./pairing { Match }

const most_drift = 135.0
const most_length_ratio = 1.42
const unnoticed_length = 150.0
const most_aspect_ratio = 1.45

// A short stroke that has nearly doubled is noticed sooner.
const glaring_ratio = 1.8

// How far a stroke's points may stray once it has its model's center and length. A long stroke gets
// more room than a dot does.
const form_room = 0.11
const least_form_room = 45.0
const most_form_room = 115.0

// The cosine of the angle, 14°, from which a wrong form is put down to its slope.
const aligned = 0.97

// A bar that's this much longer than another in the model has to be the longer one. It isn't
// blamed if the other is too long, and it has `full_length` of its own model.
const telling_ratio = 1.35
const full_length = 0.9

// Strokes cross if all four ends stick out by `clear_crossing`, and don't if one is under `touch`.
pub const clear_crossing = 115.0
const touch = 30.0

pub type Side = left | right | high | low

// A number in a flaw is another stroke of the model.
pub type Flaw =
  | should_meet(Size)
  | wrong_slope
  | wrong_bend
  | should_be_longer_than(Size)
  | should_cross(Size)
  | should_not_cross(Size)
  | too_long
  | too_short
  | too_far(Side)

pub type Stretch = too_wide | too_narrow

pub data Misshape { stroke: Size, flaw: Flaw }

// A stroke gets only its gaps or else its worst flaw, since the others often follow from that.
pub fn misshapen(matches: [Match], openings: [Opening]) -> List<Misshape> {
  claim if not openings.is_empty() { not result.is_empty() }

  gaps = openings.map(open => Misshape { stroke: open.stroke, flaw: :should_meet(open.other) })
  others = matches
    .filter(one => not openings.any(open => open.is_due_to(one.stroke)))
    .filter_map(one => Misshape { stroke: one.stroke, flaw: try worst_flaw(one, matches) })
  (gaps + others).sorted_by(found => found.stroke)
}

fn worst_flaw(one: Match, all: [Match]) -> Flaw? {
  if form_flaw(one) is some(flaw) { return flaw }
  for other in all {
    if other.stroke != one.stroke and clash(one, other) is some(flaw) { return flaw }
  }

  if length_flaw(one) is some(flaw) { return flaw }
  place_flaw(one.drawn.center() - one.model.center())
}

fn form_flaw(one: Match) -> Flaw? {
  (drawn, model) = (one.drawn, one.model)
  if drawn.length() == 0.0 { return none }
  scale = model.length() / drawn.length()
  room = (form_room * model.length()).clamp(least_form_room, most_form_room)
  if compare(drawn.moved(point => point * scale), model).form <= room * room { return none }

  (chord, model_chord) = (drawn.chord(), model.chord())
  is_aligned = chord.inner(model_chord) >= aligned * chord.length() * model_chord.length()
  if is_aligned or not (drawn.is_plain() and model.is_plain()) { :wrong_bend } else { :wrong_slope }
}

fn length_flaw(one: Match) -> Flaw? {
  (drawn, model) = (one.drawn.length(), one.model.length())
  if drawn > model * glaring_ratio and drawn - model > unnoticed_length / 2.0 { return :too_long }
  if (drawn - model).abs() <= unnoticed_length { return none }
  if drawn > model * most_length_ratio { return :too_long }
  if model > drawn * most_length_ratio { :too_short } else { none }
}

fn place_flaw(offset: Vector) -> Flaw? {
  if offset.length() <= most_drift { return none }
  if offset.x.abs() > offset.y.abs() {
    :too_far(if offset.x < 0.0 { :left } else { :right })
  } else {
    :too_far(if offset.y < 0.0 { :high } else { :low })
  }
}

// The small differences that turn one character into another: 土 into 士, or 刀 into 力.
fn clash(one: Match, other: Match) -> Flaw? {
  is_outdone = one.model.length() >= telling_ratio * other.model.length()
    and one.drawn.length() <= other.drawn.length()
  if is_outdone and are_stacked_bars(one.model, other.model) {
    is_others_fault =
      length_flaw(other) is :too_long and one.drawn.length() >= full_length * one.model.length()
    if not is_others_fault { return :should_be_longer_than(other.stroke) }
  }

  // Of two strokes, the one with the shorter end is the one to lengthen.
  (wanted, made) = (crossing(one.model, other.model), crossing(one.drawn, other.drawn))
  if clear_crossing <= wanted.first <= wanted.second and made.depth() < touch {
    return :should_cross(other.stroke)
  }

  if made.depth() >= clear_crossing and wanted.depth() < touch and should_stop(one, other, made) {
    return :should_not_cross(other.stroke)
  }

  none
}

// Of two strokes that shouldn't cross, that's the one that has run on, or else has the shorter end.
fn should_stop(one: Match, other: Match, made: Crossing) -> Bool {
  (growth, other_growth) = (surplus(one), surplus(other))
  if max(growth, other_growth) >= clear_crossing {
    growth >= other_growth
  } else {
    made.first <= made.second
  }
}

fn surplus(one: Match) -> F64 { one.drawn.length() - one.model.length() }

fn are_stacked_bars(long: Curve, short: Curve) -> Bool {
  long.is_bar()
    and short.is_bar()
    and (long.center().x - short.center().x).abs() < long.length() / 4.0
}

// A drawing that had to be squeezed sideways to fit the model was too wide.
pub fn stretch(placement: Placement) -> Stretch? {
  if placement.scale.y > placement.scale.x * most_aspect_ratio { return :too_wide }
  if placement.scale.x > placement.scale.y * most_aspect_ratio { :too_narrow } else { none }
}
