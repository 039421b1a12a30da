// Closes the gaps between a drawing's parts, so that its strokes are judged without them.
import ../characters/character { Part }
import ./band { widest_band }
import ./curve { Curve, Vector, path_distance, vectors }
import ./fit { Fit }
import ./ink { Line }
import ./junction { Opening, openings }
import ./pairing { Pair, is_one_to_one }
import ./seam { Seam, Split, longer_side, seams }
import ./shape { misshapen, stretch }

// How much wider than the model's a gap may be, as shares of the closed-up character's longer side.
// One that's between the two is closed up, and not corrected.
const unnoticed_excess = 0.1
const most_excess = 0.2

// Moving the part by `shift` closes a gap that has this `excess`.
pub data Closing { seam: Seam, shift: Vector, excess: F64 }

// `fit` is that of the closed-up drawing.
pub data Spacing { fit: Fit, closings: List<Closing> }

// The parts to correct, each once, though it may be away both across and down. A smaller gap counts
// too if it alone keeps two strokes from meeting, since it's the part that has to move.
pub fn Spacing.apart(self, unmet: [Opening]) -> List<Split> {
  var found = List<Split>()
  for closing in @closings {
    split = closing.seam.split
    is_only_cause = unmet.any(open => open.strays == 0 and split.divides(open.stroke, open.other))
    if closing.excess > most_excess or is_only_cause { found.push_unique(split) }
  }

  found
}

// `ink` and `model` have both been framed.
pub fn closed_up(ink: [Line], model: [Line], parts: [Part]) -> Spacing {
  claim is_one_to_one(result.fit.pairs, ink.size, model.size)

  targets = model.map(Curve.of_line)
  var paths = ink.map(vectors), open = seams(parts, targets)
  var fit = Fit(paths, targets), closings = List<Closing>()
  loop {
    invariant paths.size == ink.size and is_one_to_one(fit.pairs, ink.size, model.size)

    pairs = surest_pairs(fit, open, paths, targets)
    gaps = open.filter_map(seam => paired_gap(seam, pairs, paths, targets))
    widest = gaps.max_by(closing => closing.excess) else break
    closed = with_shift(paths, widest.shift, members(widest.seam.split.strokes, pairs, paths))
    closed_fit = Fit(closed, targets)

    // If closing up fits no better, then some other fault left the gap, and that's corrected.
    if closed_fit.cost >= fit.cost and (widest.excess <= most_excess or has_flaw(fit, ink, model)) {
      break
    }

    (paths, fit) = (closed, closed_fit)
    open.retain(seam => seam != widest.seam)
    closings.push(widest)
  }

  Spacing { fit, closings }
}

fn has_flaw(fit: Fit, ink: [Line], model: [Line]) -> Bool {
  matches = fit.matches(ink, model.map(Curve.of_line))
  not misshapen(matches, openings(matches, model)).is_empty() or stretch(fit.placement) is not none
}

// The strokes on one side of a seam, as they were drawn and in the model.
type Half { drawn: List<Size>, model: List<Size> }

// It's none unless most of each side's strokes were paired.
fn paired_gap(seam: Seam, pairs: [Pair], paths: [List<Vector>], model: [Curve]) -> Closing? {
  part = half_of(pairs.filter(pair => seam.split.strokes.has(pair.model)))
  rest = half_of(pairs.filter(pair => seam.split.others.has(pair.model)))
  if 2 * part.model.size < seam.split.strokes.size or 2 * rest.model.size < seam.split.others.size {
    return none
  }

  gap_between(part, rest, seam, paths, model)
}

fn half_of(pairs: [Pair]) -> Half {
  Half { drawn: pairs.map(pair => pair.drawn), model: pairs.map(pair => pair.model) }
}

// It's none if the gap is about the model's.
fn gap_between(
  part: Half,
  rest: Half,
  seam: Seam,
  paths: [List<Vector>],
  model: [Curve],
) -> Closing? {
  // The gap spoils the drawing's size, so the length of its ink gives the scale.
  ink_length = (part.drawn + rest.drawn).sum(at => Curve(paths[at]).length())
  scale = ink_length / max((part.model + rest.model).sum(at => model[at].length()), 1.0)
  wanted = scale * seam.white(
    part.model.flat_map(at => model[at].points),
    rest.model.flat_map(at => model[at].points),
  )

  part_ink = part.drawn.flat_map(at => paths[at])
  rest_ink = rest.drawn.flat_map(at => paths[at])
  surplus = seam.white(part_ink, rest_ink) - wanted
  shift = seam.outward * -surplus
  excess = surplus / max(longer_side(part_ink.map(point => point + shift) + rest_ink), 1.0)
  if excess > unnoticed_excess { Closing { seam, shift, excess } } else { none }
}

// A very wide gap spoils the pairing, but it leaves a band of white right through the drawing. So
// the strokes are paired again with such bands closed, each at the first seam that it suits.
fn surest_pairs(fit: Fit, open: [Seam], paths: [List<Vector>], model: [Curve]) -> List<Pair> {
  if fit.pairs.size == model.size { return fit.pairs }
  var closed = paths.list(), taken = List<(Vector, List<Size>)>()
  for seam in open {
    band = widest_band(seam, paths) else continue
    if taken.has((seam.outward, band.beyond.sorted())) { continue }
    taken.extend([(seam.outward, band.beyond.sorted()), (-seam.outward, band.before.sorted())])
    part = Half { drawn: band.beyond, model: seam.split.strokes }
    rest = Half { drawn: band.before, model: seam.split.others }
    closing = gap_between(part, rest, seam, closed, model) else continue
    closed = with_shift(closed, closing.shift, band.beyond)
  }

  if closed == paths { return fit.pairs }
  closed_fit = Fit(closed, model)
  if closed_fit.cost < fit.cost { closed_fit.pairs } else { fit.pairs }
}

// The drawn strokes of a part. One that's in no pair goes with the nearest one that is.
pub fn members(part: [Size], pairs: [Pair], paths: [List<Vector>]) -> List<Size> {
  List.filled_by(paths.size, at => Size(at)).filter(at => {
    center = Curve(paths[at]).center()
    nearest = pairs.min_by(pair => (pair.drawn != at, path_distance(center, paths[pair.drawn])))
    nearest is some(pair) and part.has(pair.model)
  })
}

fn with_shift(paths: [List<Vector>], shift: Vector, chosen: [Size]) -> List<List<Vector>> {
  List.filled_by(paths.size, at => {
    if chosen.has(at) { paths[at].map(point => point + shift) } else { paths[at] }
  })
}
