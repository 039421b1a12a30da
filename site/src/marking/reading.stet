// All that can be told from the ink alone, without knowing which stroke came first.
import ../characters/character { Character, Part }
import ./alignment { Placement }
import ./corner { Joining, joined_up }
import ./curve { Curve, compare, curves_of }
import ./fit { Fit }
import ./flaw { Misshape, Stretch, misshapen, stretch }
import ./frame { framed }
import ./ink { Line }
import ./junction { openings }
import ./pairing { Pair, is_one_to_one, left_out }
import ./seam { Split }
import ./shortfall { shortfall }
import ./sizing { Sizing }
import ./spacing { Closing, closed_up, parts_apart, widest_excess }

// A stroke is only backward if its form is this much closer to the model's when it's turned round.
const clear_margin = 0.6

pub data Reading {
  pairs: List<Pair>,
  extra: List<Size>,
  missing: List<Size>,
  backward: List<Size>,
  misshapen: List<Misshape>,
  small: List<Part>,
  apart: List<Split>,
  stretch: Stretch?,
  placement: Placement,
  closings: List<Closing>,
}

// A stroke is listed as extra or missing exactly when it's in no pair.
pub spec fn names_the_unpaired(
  pairs: [Pair],
  extra: [Size],
  missing: [Size],
  drawn_count: Int,
  model_count: Int,
) -> Bool {
  (every at: Size {
    extra.has(at) == (at < drawn_count and not pairs.any(p => p.drawn == at))
  })
    and every at: Size {
      missing.has(at) == (at < model_count and not pairs.any(p => p.model == at))
    }
}

// Two strokes that should meet don't, or a part stands apart, as the marker measures them. It's for
// claims.
pub fn has_wide_gap(ink: [Line], character: Character) -> Bool {
  model = framed(character.strokes)
  if widest_excess(ink, model, character.parts) is some(excess) and excess > 0.2 { return true }
  fit = closed_up(ink, model, character.parts).fit
  not openings(fit.matches(ink, curves_of(model)), model).is_empty()
}

// Each stroke is in one pair, or else is named once, and only a paired one has a direction.
spec fn Reading.is_of(self, drawn_count: Int, model_count: Int) -> Bool {
  is_one_to_one(@pairs, drawn_count, model_count)
    and names_the_unpaired(@pairs, @extra, @missing, drawn_count, model_count)
    and @extra.all_distinct(at => at)
    and @missing.all_distinct(at => at)
    and @backward.all_distinct(at => at)
    and every at in @backward { @pairs.any(pair => pair.model == at) }
}

fn Reading.looks_right(self) -> Bool {
  @extra.is_empty()
    and @missing.is_empty()
    and @misshapen.is_empty()
    and @small.is_empty()
    and @apart.is_empty()
    and @stretch is none
}

// `ink` has been framed, and the character's strokes haven't.
pub fn read_ink(ink: [Line], character: Character) -> Reading {
  claim never panics
  claim terminates
  claim result.is_of(ink.size, character.strokes.size)
  claim every part in result.small { character.parts.has(part) }
  claim if joined_up(ink, framed(character.strokes), character.parts) returns joining {
    result.pairs == joining.pairs() and result.small == joining.sizing.small
  }

  claim if has_wide_gap(ink, character) returns true { not result.looks_right() }

  model = framed(character.strokes)
  joining = joined_up(ink, model, character.parts)
  joined = read_sized(joining.sizing, model)
  reading = as_written(joined, joining, ink.size, model.size)
  prove if identical(joining.ink, ink) and joined.looks_right() {
    joining.sizing.small.is_empty()
      and identical(joining.sizing.ink, ink)
      and identical(joining.sizing.fit, closed_up(ink, model, character.parts).fit)
  }

  prove if has_wide_gap(ink, character) returns true and identical(joining.ink, ink) {
    not joined.looks_right()
  }

  prove if reading.looks_right() { identical(joining.ink, ink) and joined.looks_right() }
  put_down_to_one(reading, joining.sizing, model, character.parts) else reading
}

// One short stroke can make the right ones look wrong. So if the drawing would look right with that
// stroke at its full length, it's the only one that's corrected.
fn put_down_to_one(reading: Reading, sizing: Sizing, model: [Line], parts: [Part]) -> Reading? {
  proved require sizing.fit.is_of(sizing.ink.size, model.size)

  // It only changes which faults of shape she's told of, and never whether there are any.
  claim if result is some(narrowed) {
    not reading.looks_right()
      and not narrowed.looks_right()
      and (narrowed.pairs, narrowed.extra, narrowed.missing, narrowed.backward, narrowed.small)
        == (reading.pairs, reading.extra, reading.missing, reading.backward, reading.small)
  }

  if reading.extra.size + reading.missing.size + reading.small.size > 0 { return none }

  // Among so few strokes, a short one can't be told from a character that's out of proportion.
  is_stretched = reading.stretch is not none and model.size > 3
  is_whole_corrected = is_stretched or not reading.apart.is_empty()
  if not is_whole_corrected and reading.misshapen.is_empty() { return none }

  short = try shortfall(sizing.ink, sizing.fit, model, parts)
  is_fair = not is_whole_corrected and reading.misshapen.all(found => found.stroke == short.stroke)
  if is_fair or not read_sized(short.made_up, model).looks_right() { return none }
  Reading {
    ..reading,
    misshapen: short.flaws,
    apart: [],
    stretch: none,
    placement: short.placement,
    closings: [],
  }
}

// Of a broken stroke, she's only told that it's missing, and of any gap that its ink really leaves.
fn as_written(joined: Reading, joining: Joining, drawn_count: Size, model_count: Size) -> Reading {
  proved require joining.sizing.fit.is_of(joining.origins.size, model_count)
  proved require is_one_to_one(joining.pairs(), drawn_count, model_count)
  proved require joined.is_of(joining.origins.size, model_count)
  proved require joined.pairs == joining.sizing.fit.pairs
  claim result.is_of(drawn_count, model_count)
  claim if result.looks_right() {
    every at in 0..drawn_count { joining.origins.has(at) }
  }

  claim if result.looks_right() and joining.broken.is_empty() and joining.pairs() == joined.pairs {
    joined.looks_right() or joining.origins.size != drawn_count
  }

  pairs = joining.pairs()
  extra = left_out(drawn_count, pairs.map(pair => pair.drawn))
  missing = left_out(model_count, pairs.map(pair => pair.model))
  prove if pairs == joined.pairs and joining.origins.size == drawn_count {
    (if joined.extra.first() is some(at) { extra.has(at) })
      and if joined.missing.first() is some(at) { missing.has(at) }
  }

  Reading {
    ..joined,
    pairs,
    extra,
    missing,
    backward: joined.backward.filter(at => not joining.broken.has(at)),
    misshapen: joined.misshapen.filter(found => {
      found.flaw is :should_meet(_) or not joining.broken.has(found.stroke)
    }),
  }
}

fn read_sized(sizing: Sizing, model: [Line]) -> Reading {
  proved require sizing.fit.is_of(sizing.ink.size, model.size)
  claim result.is_of(sizing.ink.size, model.size)
  claim result.pairs == sizing.fit.pairs and result.small == sizing.small

  // If it looks right, then no gap was wide, and no stroke has a flaw as it stands.
  spec paired = sizing.fit.matches(sizing.ink, curves_of(model))
  claim if result.looks_right() {
    (every closing in sizing.closings { not (closing.excess > 0.2) })
      and openings(paired, model).is_empty()
      and misshapen(paired, openings(paired, model)).is_empty()
      and (model.is_empty() or stretch(sizing.fit.placement) is none)
  }

  targets = curves_of(model)
  Sizing { small, ink, closings, fit } = sizing
  Fit { placement, placed, pairs, .. } = fit
  matches = fit.matches(ink, targets)
  unmet = openings(matches, model)
  apart = parts_apart(closings, unmet)

  // Strokes that don't meet because their parts are apart have had their correction.
  unexplained = unmet.filter(open => not apart.any(split => split.divides(open.stroke, open.other)))
  flawed = misshapen(matches, unexplained)

  missing = left_out(model.size, pairs.map(pair => pair.model))
  prove if apart.is_empty() { identical(unexplained, unmet) }

  // A misshapen stroke can drag the placement out of proportion, so that's only trusted without
  // one.
  is_placement_trusted = flawed.is_empty() and not pairs.is_empty()
  Reading {
    pairs,
    extra: left_out(ink.size, pairs.map(pair => pair.drawn)),
    missing,
    backward: pairs
      .filter(pair => runs_backward(placed[pair.drawn], targets[pair.model]))
      .map(pair => pair.model),
    misshapen: flawed,
    small,
    apart,
    stretch: if is_placement_trusted { stretch(placement) } else { none },
    placement,
    closings,
  }
}

// A stroke that lies across its model has the wrong shape, and runs neither way along it.
fn runs_backward(drawn: Curve, model: Curve) -> Bool {
  difference = compare(drawn, model)
  difference.is_reversed and difference.form < clear_margin * difference.form_if_turned
}
