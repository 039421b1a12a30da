// All that can be told from the ink alone, without knowing which stroke came first.
import ../characters/character { Character }
import ./alignment { Placement, align }
import ./curve { Curve, gap, vectors }
import ./frame { framed }
import ./ink { Line }
import ./junction { openings }
import ./pairing { Match, Pair, is_one_to_one, pair_up }
import ./shape { Misshape, Stretch, misshapen, stretch }

// A stroke is only backward if its form is this much closer to the model's when it's turned round.
const clear_margin = 0.6

pub data Reading {
  pairs: List<Pair>,
  extra: List<Size>,
  missing: List<Size>,
  backward: List<Size>,
  misshapen: List<Misshape>,
  stretch: Stretch?,
  placement: Placement,
}

// A stroke is listed as extra or missing exactly when it's in no pair.
pub spec fn names_the_unpaired(
  pairs: [Pair],
  extra: [Size],
  missing: [Size],
  drawn_count: Int,
  model_count: Int,
) -> Bool {
  (every at: Size {
    extra.has(at) == (at < drawn_count and not pairs.any(p => p.drawn == at))
  })
    and every at: Size {
      missing.has(at) == (at < model_count and not pairs.any(p => p.model == at))
    }
}

// `ink` has been framed, and the character's strokes haven't.
pub fn read_ink(ink: [Line], character: Character) -> Reading {
  claim is_one_to_one(result.pairs, ink.size, character.strokes.size)
  claim names_the_unpaired(
    result.pairs, result.extra, result.missing, ink.size, character.strokes.size,
  )

  model = framed(character.strokes)
  targets = model.map(Curve.of_line)
  placement = align(ink.map(Curve.of_line), targets)

  // Stretching moves a stroke's corners along it, so its points are spaced out again afterward.
  placed = ink.map(line => Curve(vectors(line).map(point => placement.apply(point))))
  pairs = pair_up(placed, targets)
  matches = pairs.map(pair => {
    Match(pair.model, vectors(ink[pair.drawn]), placed[pair.drawn], targets[pair.model])
  })

  flawed = misshapen(matches, openings(matches, model))

  // A misshapen stroke can drag the placement out of proportion, so that's only trusted without
  // one.
  is_placement_trusted = flawed.is_empty() and not pairs.is_empty()
  Reading {
    pairs,
    extra: left_out(ink.size, pairs.map(pair => pair.drawn)),
    missing: left_out(model.size, pairs.map(pair => pair.model)),
    backward: pairs
      .filter(pair => runs_backward(placed[pair.drawn], targets[pair.model]))
      .map(pair => pair.model),
    misshapen: flawed,
    stretch: if is_placement_trusted { stretch(placement) } else { none },
    placement,
  }
}

// A stroke that lies across its model has the wrong shape, and runs neither way along it.
fn runs_backward(drawn: Curve, model: Curve) -> Bool {
  difference = gap(drawn, model)
  difference.is_reversed and difference.form < clear_margin * difference.form_if_turned
}

fn left_out(count: Size, used: [Size]) -> List<Size> {
  claim every at: Size { result.has(at) == (at < count and not used.has(at)) }

  var found = List<Size>()
  for at in 0..count {
    if not used.has(at) { found.push(at) }
  }

  found
}
