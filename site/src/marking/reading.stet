// All that can be told from the ink alone, without knowing which stroke came first.
import ../characters/character { Character, Part }
import ./alignment { Placement }
import ./curve { Curve, curves_of, gap }
import ./fit { Fit }
import ./frame { framed }
import ./ink { Line }
import ./junction { openings }
import ./pairing { Pair, is_one_to_one, left_out }
import ./seam { Split }
import ./shape { Misshape, Stretch, misshapen, stretch }
import ./sizing { Sizing, sized_up }
import ./spacing { Closing, closed_up, widest_excess }

// A stroke is only backward if its form is this much closer to the model's when it's turned round.
const clear_margin = 0.6

pub data Reading {
  pairs: List<Pair>,
  extra: List<Size>,
  missing: List<Size>,
  backward: List<Size>,
  misshapen: List<Misshape>,
  small: List<Part>,
  apart: List<Split>,
  stretch: Stretch?,
  placement: Placement,
  closings: List<Closing>,
}

// A stroke is listed as extra or missing exactly when it's in no pair.
pub spec fn names_the_unpaired(
  pairs: [Pair],
  extra: [Size],
  missing: [Size],
  drawn_count: Int,
  model_count: Int,
) -> Bool {
  (every at: Size {
    extra.has(at) == (at < drawn_count and not pairs.any(p => p.drawn == at))
  })
    and every at: Size {
      missing.has(at) == (at < model_count and not pairs.any(p => p.model == at))
    }
}

// Two strokes that should meet don't, or a part stands apart, as the marker measures them. It's for
// claims.
pub fn has_wide_gap(ink: [Line], character: Character) -> Bool {
  model = framed(character.strokes)
  if widest_excess(ink, model, character.parts) is some(excess) and excess > 0.2 { return true }
  fit = closed_up(ink, model, character.parts).fit
  not openings(fit.matches(ink, curves_of(model)), model).is_empty()
}

// `ink` has been framed, and the character's strokes haven't.
pub fn read_ink(ink: [Line], character: Character) -> Reading {
  claim never panics
  claim terminates
  claim is_one_to_one(result.pairs, ink.size, character.strokes.size)
  claim names_the_unpaired(
    result.pairs, result.extra, result.missing, ink.size, character.strokes.size,
  )
  claim result.extra.all_distinct(at => at) and result.missing.all_distinct(at => at)
  claim result.backward.all_distinct(at => at)
  claim every at in result.backward { result.pairs.any(pair => pair.model == at) }
  claim every part in result.small { character.parts.has(part) }
  claim if sized_up(ink, framed(character.strokes), character.parts) returns sizing {
    result.pairs == sizing.spacing.fit.pairs and result.small == sizing.small
  }

  claim if has_wide_gap(ink, character) returns true {
    result.missing.size + result.misshapen.size + result.small.size + result.apart.size > 0
      or result.stretch is not none
  }

  model = framed(character.strokes)
  targets = curves_of(model)
  Sizing { small, ink: enlarged, spacing } = sized_up(ink, model, character.parts)
  Fit { placement, placed, pairs, .. } = spacing.fit
  matches = spacing.fit.matches(enlarged, targets)
  unmet = openings(matches, model)
  apart = spacing.apart(unmet)

  // Strokes that don't meet because their parts are apart have had their correction.
  unexplained = unmet.filter(open => not apart.any(split => split.divides(open.stroke, open.other)))
  flawed = misshapen(matches, unexplained)

  missing = left_out(model.size, pairs.map(pair => pair.model))
  prove if apart.is_empty() { identical(unexplained, unmet) }
  prove if small.is_empty() { identical(matches, spacing.fit.matches(ink, targets)) }

  // A misshapen stroke can drag the placement out of proportion, so that's only trusted without
  // one.
  is_placement_trusted = flawed.is_empty() and not pairs.is_empty()
  Reading {
    pairs,
    extra: left_out(ink.size, pairs.map(pair => pair.drawn)),
    missing,
    backward: pairs
      .filter(pair => runs_backward(placed[pair.drawn], targets[pair.model]))
      .map(pair => pair.model),
    misshapen: flawed,
    small,
    apart,
    stretch: if is_placement_trusted { stretch(placement) } else { none },
    placement,
    closings: spacing.closings,
  }
}

// A stroke that lies across its model has the wrong shape, and runs neither way along it.
fn runs_backward(drawn: Curve, model: Curve) -> Bool {
  difference = gap(drawn, model)
  difference.is_reversed and difference.form < clear_margin * difference.form_if_turned
}
