// All that can be told from the ink alone, without knowing which stroke came first.
import ../characters/character { Character, Part }
import ./alignment { Placement }
import ./curve { Curve, gap }
import ./fit { Fit }
import ./frame { framed }
import ./ink { Line }
import ./junction { openings }
import ./pairing { Pair, is_one_to_one, left_out }
import ./seam { Split }
import ./shape { Misshape, Stretch, misshapen, stretch }
import ./sizing { Sizing, sized_up }
import ./spacing { Closing }

// A stroke is only backward if its form is this much closer to the model's when it's turned round.
const clear_margin = 0.6

pub data Reading {
  pairs: List<Pair>,
  extra: List<Size>,
  missing: List<Size>,
  backward: List<Size>,
  misshapen: List<Misshape>,
  small: List<Part>,
  apart: List<Split>,
  stretch: Stretch?,
  placement: Placement,
  closings: List<Closing>,
}

// A stroke is listed as extra or missing exactly when it's in no pair.
pub spec fn names_the_unpaired(
  pairs: [Pair],
  extra: [Size],
  missing: [Size],
  drawn_count: Int,
  model_count: Int,
) -> Bool {
  (every at: Size {
    extra.has(at) == (at < drawn_count and not pairs.any(p => p.drawn == at))
  })
    and every at: Size {
      missing.has(at) == (at < model_count and not pairs.any(p => p.model == at))
    }
}

// `ink` has been framed, and the character's strokes haven't.
pub fn read_ink(ink: [Line], character: Character) -> Reading {
  claim never panics
  claim terminates
  claim is_one_to_one(result.pairs, ink.size, character.strokes.size)
  claim names_the_unpaired(
    result.pairs, result.extra, result.missing, ink.size, character.strokes.size,
  )
  claim result.extra.all_distinct(at => at) and result.missing.all_distinct(at => at)
  claim result.backward.all_distinct(at => at)
  claim every at in result.backward { result.pairs.any(pair => pair.model == at) }

  model = framed(character.strokes)
  targets = model.map(Curve.of_line)
  Sizing { small, ink: enlarged, spacing } = sized_up(ink, model, character.parts)
  Fit { placement, placed, pairs, .. } = spacing.fit
  prove every pair in pairs { pair.drawn < placed.size and pair.model < targets.size }
  matches = spacing.fit.matches(enlarged, targets)
  unmet = openings(matches, model)
  apart = spacing.apart(unmet)

  // Strokes that don't meet because their parts are apart have had their correction.
  flawed = misshapen(
    matches,
    unmet.filter(open => not apart.any(split => split.divides(open.stroke, open.other))),
  )

  // A misshapen stroke can drag the placement out of proportion, so that's only trusted without
  // one.
  is_placement_trusted = flawed.is_empty() and not pairs.is_empty()
  Reading {
    pairs,
    extra: left_out(ink.size, pairs.map(pair => pair.drawn)),
    missing: left_out(model.size, pairs.map(pair => pair.model)),
    backward: pairs
      .filter(pair => runs_backward(placed[pair.drawn], targets[pair.model]))
      .map(pair => pair.model),
    misshapen: flawed,
    small,
    apart,
    stretch: if is_placement_trusted { stretch(placement) } else { none },
    placement,
    closings: spacing.closings,
  }
}

// A stroke that lies across its model has the wrong shape, and runs neither way along it.
fn runs_backward(drawn: Curve, model: Curve) -> Bool {
  difference = gap(drawn, model)
  difference.is_reversed and difference.form < clear_margin * difference.form_if_turned
}
