// Closes the gaps between a drawing's parts, so that its strokes are judged without them.
import ../characters/character { Part }
import ./band { widest_band }
import ./curve { Curve, Vector, curves_of, have_points, path_distance, paths_of }
import ./fit { Fit }
import ./flaw { misshapen, stretch }
import ./ink { Line }
import ./junction { Opening, openings }
import ./pairing { Pair, is_cheapest, is_one_to_one }
import ./seam { Seam, Split, are_under, longer_side, seams }

// How much wider than the model's a gap may be, as shares of the closed-up character's longer side.
// One that's between the two is closed up, and not corrected.
const unnoticed_excess = 0.1
const most_excess = 0.2

// Moving the part by `shift` closes a gap that has this `excess`.
pub data Closing { seam: Seam, shift: Vector, excess: F64 }

// `fit` is that of the closed-up drawing.
pub data Spacing { fit: Fit, closings: List<Closing> }

// The parts to correct, each once, though it may be away both across and down. A smaller gap counts
// too if it alone keeps two strokes from meeting, since it's the part that has to move.
pub fn parts_apart(closings: [Closing], unmet: [Opening]) -> List<Split> {
  claim every closing in closings {
    if closing.excess > 0.2 { result.has(closing.seam.split) }
  }

  claim every split in result { closings.any(closing => closing.seam.split == split) }
  claim result.all_distinct(split => split)

  var found = List<Split>()
  for closing in closings {
    split = closing.seam.split
    is_only_cause = unmet.any(open => open.strays == 0 and split.divides(open.stroke, open.other))
    if closing.excess > most_excess or is_only_cause { found.push_unique(split) }
  }

  found
}

// How far the furthest part is measured to stand apart, before any gap is closed. It's for claims.
pub fn widest_excess(ink: [Line], model: [Line], parts: [Part]) -> F64? {
  (paths, targets) = (paths_of(ink), curves_of(model))
  open = seams(parts, targets)
  pairs = surest_pairs(Fit(paths, targets), open, paths, targets)
  (_, widest) = try widest_closing(open, pairs, paths, targets)
  widest.excess
}

// `ink` and `model` have both been framed.
pub fn closed_up(ink: [Line], model: [Line], parts: [Part]) -> Spacing {
  claim never panics
  claim terminates
  claim result.fit.is_of(ink.size, model.size)
  claim is_cheapest(result.fit.pairs, result.fit.placed, curves_of(model))

  // A wide gap is closed up to be corrected, unless the strokes have some other flaw as they stand.
  claim if widest_excess(ink, model, parts) is some(excess) and excess > 0.2 {
    result.closings.any(closing => closing.excess > 0.2)
      or (has_flaw(result.fit, ink, model) returns _ and has_flaw(result.fit, ink, model))
  }

  targets = curves_of(model)
  var paths = paths_of(ink), open = seams(parts, targets)
  var fit = Fit(paths, targets), closings = List<Closing>()
  loop {
    invariant paths.size == ink.size and have_points(paths) and fit.is_of(ink.size, model.size)
    invariant every seam in open { seam.split.is_of(model.size) }
    invariant is_cheapest(fit.pairs, fit.placed, targets)
    invariant if closings.is_empty() {
      identical(paths, paths_of(ink))
        and identical(open, seams(parts, targets))
        and identical(fit, Fit(paths, targets))
    } else {
      if widest_excess(ink, model, parts) is some(excess) { closings[0].excess == excess }
    }

    decreases open.size

    pairs = surest_pairs(fit, open, paths, targets)
    (at, widest) = widest_closing(open, pairs, paths, targets) else break
    closed = with_shift(paths, widest.shift, members(widest.seam.split.strokes, pairs, paths))
    closed_fit = Fit(closed, targets)

    // If closing up fits no better, then some other fault left the gap, and that's corrected.
    if closed_fit.cost >= fit.cost and (widest.excess <= most_excess or has_flaw(fit, ink, model)) {
      break
    }

    (paths, fit) = (closed, closed_fit)
    open.remove(at)
    closings.push(widest)
  }

  Spacing { fit, closings }
}

// The closing, and which of the seams it's at.
fn widest_closing(
  open: [Seam],
  pairs: [Pair],
  paths: [List<Vector>],
  model: [Curve],
) -> (Int, Closing)? {
  proved require have_points(paths), is_one_to_one(pairs, paths.size, model.size)
  claim if result is some((at, _)) { 0 <= at < open.size }
  claim every seam in open {
    if paired_gap(seam, pairs, paths, model) is some(gap) {
      result is some((_, widest)) and widest.excess >= gap.excess
    }
  }

  var gaps = List<(Int, Closing)>()
  for at, seam in open {
    invariant every gap in gaps { 0 <= gap.0 < open.size and gap.1.excess > unnoticed_excess }
    invariant every seen in open[..at] {
      if paired_gap(seen, pairs, paths, model) is some(gap) {
        any entry in gaps { entry.1.excess == gap.excess }
      }
    }

    if paired_gap(seam, pairs, paths, model) is some(closing) { gaps.push((at, closing)) }
  }

  gaps.max_by(((_, closing)) => closing.excess)
}

fn has_flaw(fit: Fit, ink: [Line], model: [Line]) -> Bool {
  proved require fit.is_of(ink.size, model.size)

  matches = fit.matches(ink, curves_of(model))
  not misshapen(matches, openings(matches, model)).is_empty() or stretch(fit.placement) is not none
}

// The strokes on one side of a seam, as they were drawn and in the model.
type Half { drawn: List<Size>, model: List<Size> }

// It's none unless most of each side's strokes were paired.
fn paired_gap(seam: Seam, pairs: [Pair], paths: [List<Vector>], model: [Curve]) -> Closing? {
  proved require have_points(paths), is_one_to_one(pairs, paths.size, model.size)
  claim if result is some(gap) { gap.excess > unnoticed_excess }

  part = half_of(pairs.filter(pair => seam.split.strokes.has(pair.model)))
  rest = half_of(pairs.filter(pair => seam.split.others.has(pair.model)))
  if 2 * part.model.size < seam.split.strokes.size or 2 * rest.model.size < seam.split.others.size {
    return none
  }

  gap_between(part, rest, seam, paths, model)
}

fn half_of(pairs: [Pair]) -> Half {
  Half { drawn: pairs.map(pair => pair.drawn), model: pairs.map(pair => pair.model) }
}

// It's none if the gap is about the model's.
fn gap_between(
  part: Half,
  rest: Half,
  seam: Seam,
  paths: [List<Vector>],
  model: [Curve],
) -> Closing? {
  proved require have_points(paths),
    are_under(paths.size, part.drawn),
    are_under(paths.size, rest.drawn)
  proved require are_under(model.size, part.model), are_under(model.size, rest.model)
  claim if result is some(gap) { gap.excess > unnoticed_excess }

  // The gap spoils the drawing's size, so the length of its ink gives the scale.
  ink_length = (part.drawn + rest.drawn).sum(at => Curve(paths[at]).length())
  scale = ink_length / max((part.model + rest.model).sum(at => model[at].length()), 1.0)
  wanted = scale * seam.white(
    part.model.flat_map(at => model[at].points),
    rest.model.flat_map(at => model[at].points),
  )

  part_ink = part.drawn.flat_map(at => paths[at])
  rest_ink = rest.drawn.flat_map(at => paths[at])
  surplus = seam.white(part_ink, rest_ink) - wanted
  shift = seam.outward * -surplus
  excess = surplus / max(longer_side(part_ink.map(point => point + shift) + rest_ink), 1.0)
  if excess > unnoticed_excess { Closing { seam, shift, excess } } else { none }
}

// A very wide gap spoils the pairing, but it leaves a band of white right through the drawing. So
// the strokes are paired again with such bands closed, each at the first seam that it suits.
fn surest_pairs(fit: Fit, open: [Seam], paths: [List<Vector>], model: [Curve]) -> List<Pair> {
  proved require have_points(paths), fit.is_of(paths.size, model.size)
  proved require every seam in open { seam.split.is_of(model.size) }
  claim is_one_to_one(result, paths.size, model.size)

  if fit.pairs.size == model.size { return fit.pairs }
  var closed = paths.list(), taken = List<(Vector, List<Size>)>()
  for seam in open {
    band = widest_band(seam, paths) else continue
    if taken.has((seam.outward, band.beyond.sorted())) { continue }
    taken.extend([(seam.outward, band.beyond.sorted()), (-seam.outward, band.before.sorted())])
    part = Half { drawn: band.beyond, model: seam.split.strokes }
    rest = Half { drawn: band.before, model: seam.split.others }
    closing = gap_between(part, rest, seam, closed, model) else continue
    closed = with_shift(closed, closing.shift, band.beyond)
  }

  if closed == paths { return fit.pairs }
  closed_fit = Fit(closed, model)
  if closed_fit.cost < fit.cost { closed_fit.pairs } else { fit.pairs }
}

// The drawn strokes of a part. One that's in no pair goes with the nearest one that is.
pub fn members(part: [Size], pairs: [Pair], paths: [List<Vector>]) -> List<Size> {
  proved require have_points(paths), every pair in pairs { pair.drawn < paths.size }
  claim are_under(paths.size, result)
  claim if pairs.all_distinct(pair => pair.drawn) {
    every pair in pairs { result.has(pair.drawn) == part.has(pair.model) }
  }

  var found = List<Size>()
  for at in 0..paths.size {
    invariant are_under(at, found)
    invariant if pairs.all_distinct(pair => pair.drawn) {
      every pair in pairs {
        found.has(pair.drawn) == (pair.drawn < at and part.has(pair.model))
      }
    }

    nearest = pairs.first_where(pair => pair.drawn == at) else nearest_pair(paths[at], pairs, paths)
    if nearest is some(pair) and part.has(pair.model) { found.push(at) }
  }

  found
}

fn nearest_pair(path: [Vector], pairs: [Pair], paths: [List<Vector>]) -> Pair? {
  proved require not path.is_empty(),
    have_points(paths),
    every pair in pairs { pair.drawn < paths.size }

  center = Curve(path).center()
  pairs.min_by(pair => path_distance(center, paths[pair.drawn]))
}

fn with_shift(paths: [List<Vector>], shift: Vector, chosen: [Size]) -> List<List<Vector>> {
  claim result.size == paths.size and if have_points(paths) { have_points(result) }

  List.filled_by(paths.size, at => {
    if chosen.has(at) { paths[at].map(point => point + shift) } else { paths[at] }
  })
}
