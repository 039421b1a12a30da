// Decides what she's told under Shape, once her strokes have been paired.
import ../characters/character { Character, Part }
import ./alignment { Placement }
import ./corner { Joining, joined_up }
import ./curve { curves_of }
import ./flaw { Misshape, Stretch, misshapen, stretch }
import ./frame { framed }
import ./ink { Line }
import ./junction { openings }
import ./seam { Split }
import ./shortfall { shortfall }
import ./sizing { Sizing }
import ./spacing { Closing, closed_up, parts_apart, widest_excess }

// `placement` lays the drawing on the model once the `small` parts have been enlarged, and
// `closings` have been made.
pub data Shape {
  misshapen: List<Misshape>,
  small: List<Part> = [],
  apart: List<Split> = [],
  stretch: Stretch? = none,
  placement: Placement,
  closings: List<Closing> = [],
}

pub fn Shape.is_right(self) -> Bool {
  @misshapen.is_empty() and @small.is_empty() and @apart.is_empty() and @stretch is none
}

// `model` has been framed. The drawing `is_complete` if no stroke is extra or missing.
pub fn judge_shape(joining: Joining, is_complete: Bool, model: [Line], parts: [Part]) -> Shape {
  proved require joining.sizing.fit.is_of(joining.sizing.ink.size, model.size)
  claim never panics
  claim terminates
  claim result.small == joining.sizing.small
  claim if result.is_right()
      and joining.broken.is_empty()
      and not joining.sizing.fit.pairs.is_empty() {
    is_flawless(joining.sizing, model)
  }

  seen = shape_of(joining.sizing, model, joining.broken)
  if not is_complete or not seen.small.is_empty() { return seen }
  put_down_to_one(seen, joining.sizing, model, parts) else seen
}

// No part was small, no gap was wide, and no stroke has a flaw as it stands.
pub spec fn is_flawless(sizing: Sizing, model: [Line]) -> Bool {
  opaque

  require sizing.fit.is_of(sizing.ink.size, model.size)

  paired = sizing.fit.matches(sizing.ink, curves_of(model))
  sizing.small.is_empty()
    and (every closing in sizing.closings { not (closing.excess > 0.2) })
    and openings(paired, model).is_empty()
    and misshapen(paired, openings(paired, model)) returns _
    and misshapen(paired, openings(paired, model)).is_empty()
    and stretch(sizing.fit.placement) is none
}

// Every fault of shape, taken at face value. `broken` has the strokes that were written in pieces.
fn shape_of(sizing: Sizing, model: [Line], broken: [Size]) -> Shape {
  proved require sizing.fit.is_of(sizing.ink.size, model.size)
  claim result.small == sizing.small
  claim if result.is_right() and broken.is_empty() and not sizing.fit.pairs.is_empty() {
    is_flawless(sizing, model)
  }

  Sizing { small, ink, closings, fit } = sizing
  matches = fit.matches(ink, curves_of(model))
  unmet = openings(matches, model)
  apart = parts_apart(closings, unmet)

  // Strokes that don't meet because their parts are apart have had their correction.
  unexplained = unmet.filter(open => not apart.any(split => split.divides(open.stroke, open.other)))
  flawed = misshapen(matches, unexplained)

  // With no part apart, every opening is corrected as one.
  prove if apart.is_empty() { identical(unexplained, unmet) }

  // Of a broken stroke, she's only told of any gap that its ink really leaves.
  told = flawed.filter(found => found.flaw is :should_meet(_) or not broken.has(found.stroke))

  // A misshapen stroke can drag the placement out of proportion, so that's only trusted without
  // one.
  is_placement_trusted = flawed.is_empty() and not fit.pairs.is_empty()
  Shape {
    misshapen: told,
    small,
    apart,
    stretch: if is_placement_trusted { stretch(fit.placement) } else { none },
    placement: fit.placement,
    closings,
  }
}

// One short stroke can make the right ones look wrong. So if the drawing would look right with that
// stroke at its full length, it's the only one that's corrected.
fn put_down_to_one(seen: Shape, sizing: Sizing, model: [Line], parts: [Part]) -> Shape? {
  proved require sizing.fit.is_of(sizing.ink.size, model.size)

  // It only changes which faults of shape she's told of, and never whether there are any.
  claim if result is some(narrowed) {
    not seen.is_right() and not narrowed.is_right() and narrowed.small.is_empty()
  }

  // Among so few strokes, a short one can't be told from a character that's out of proportion.
  is_stretched = seen.stretch is not none and model.size > 3
  is_whole_corrected = is_stretched or not seen.apart.is_empty()
  if not is_whole_corrected and seen.misshapen.is_empty() { return none }

  short = try shortfall(sizing.ink, sizing.fit, model, parts)
  is_fair = not is_whole_corrected and seen.misshapen.all(found => found.stroke == short.stroke)
  if is_fair or short.made_up.fit.pairs.size < model.size { return none }
  if not shape_of(short.made_up, model, []).is_right() { return none }
  Shape { misshapen: short.flaws, placement: short.placement }
}

// Two strokes that should meet don't, or a part stands apart, as the marker measures them. It's for
// claims.
pub fn has_wide_gap(ink: [Line], character: Character) -> Bool {
  model = framed(character.strokes)
  if widest_excess(ink, model, character.parts) is some(excess) and excess > 0.2 { return true }
  fit = closed_up(ink, model, character.parts).fit
  not openings(fit.matches(ink, curves_of(model)), model).is_empty()
}

// If any pieces were joined, one is left over as an extra stroke. If none was, and no part was
// enlarged, the drawing is judged just as `has_wide_gap` measures it.
pub proof fn a_wide_gap_is_seen(
  ink: [Line],
  character: Character,
  joining: Joining,
  extra: [Size],
) {
  spec model = framed(character.strokes)

  require joined_up(ink, model, character.parts) returns _
  require identical(joining, joined_up(ink, model, character.parts))
  require every at in 0..ink.size {
    extra.has(at) or joining.pairs().any(pair => pair.drawn == at)
  }

  claim if has_wide_gap(ink, character) returns true and extra.is_empty() {
    joining.broken.is_empty() and not is_flawless(joining.sizing, model)
  }

  if not extra.is_empty() { return }
  prove every at in 0..ink.size { joining.origins.has(at) }
}
