// Finds the parts that were written too small, and enlarges them, so that the strokes are judged
// without that fault.
import ../characters/character { Part }
import ./curve { Curve, Vector, curves_of, paths_of, vectors }
import ./fit { Fit }
import ./ink { Line, bounds }
import ./pairing { Pair, is_cheapest, is_one_to_one, left_out }
import ./spacing { Closing, closed_up, members }

// A part is too small if it's written at under `least_share` of the scale of the rest, and none of
// its strokes has `full_share`. If one has, it's the others that are short.
const least_share = 0.7
const full_share = 0.85

// `ink` is the drawing with its `small` parts enlarged. `fit` is that of `ink`, once `closings`
// have closed its gaps.
pub data Sizing { small: List<Part>, ink: List<Line>, closings: List<Closing>, fit: Fit }

// `ink` and `model` have both been framed.
pub fn sized_up(ink: [Line], model: [Line], parts: [Part]) -> Sizing {
  claim never panics
  claim terminates
  claim result.ink.size == ink.size
  claim every part in result.small { parts.has(part) }
  claim if result.small.is_empty() {
    identical(result.ink, ink)
      and closed_up(ink, model, parts) returns _
      and identical(result.closings, closed_up(ink, model, parts).closings)
      and identical(result.fit, closed_up(ink, model, parts).fit)
  }

  claim is_cheapest(result.fit.pairs, result.fit.placed, curves_of(model))
  claim result.fit.is_of(ink.size, model.size)

  spacing = closed_up(ink, model, parts)
  (drawn, targets) = (curves_of(ink), curves_of(model))
  has_gap = not spacing.closings.is_empty()
  for pairs in likely_pairings(spacing.fit.pairs, drawn, targets) {
    found = growths(parts, by_scale(pairs, drawn, targets), has_gap)
    if found.is_empty() { continue }
    var enlarged = ink.list()
    for growth in found {
      enlarged = growth.applied(enlarged, members(growth.part.strokes, pairs, paths_of(ink)))
    }

    // Unless enlarging fits better, and its pairs show the same parts to be small, some other fault
    // made them look so.
    better = closed_up(enlarged, model, parts)
    small = found.map(growth => growth.part)
    confirmed = growths(parts, by_scale(better.fit.pairs, drawn, targets), has_gap)
    if better.fit.cost < spacing.fit.cost and confirmed.map(growth => growth.part) == small {
      return Sizing { small, ink: enlarged, closings: better.closings, fit: better.fit }
    }
  }

  Sizing { small: [], ink, closings: spacing.closings, fit: spacing.fit }
}

// If the model was fitted to a small part, the other strokes may be too large to be paired. So if
// as many are extra as are missing, they're also tried in pairs by size.
fn likely_pairings(pairs: [Pair], drawn: [Curve], model: [Curve]) -> List<List<Pair>> {
  proved require is_one_to_one(pairs, drawn.size, model.size)
  claim every likely in result { is_one_to_one(likely, drawn.size, model.size) }

  if drawn.size != model.size or pairs.size == model.size { return [pairs.list()] }
  extra = left_out(drawn.size, pairs.map(pair => pair.drawn)).sorted_by(at => drawn[at].radius())
  missing = left_out(model.size, pairs.map(pair => pair.model)).sorted_by(at => model[at].radius())
  prove extra.size == drawn.size - pairs.size and missing.size == model.size - pairs.size
  guessed = List.filled_by(extra.size, at => Pair { drawn: extra[at], model: missing[at] })
  [pairs.list(), pairs + guessed]
}

// A stroke of the model, the scale at which it was written, and where its center is in each.
type Written { stroke: Size, scale: F64, drawn: Vector, model: Vector }

// The smallest scale comes first. A speck has none, and is left out.
fn by_scale(pairs: [Pair], drawn: [Curve], model: [Curve]) -> List<Written> {
  proved require is_one_to_one(pairs, drawn.size, model.size)
  claim every one in result { pairs.any(pair => pair.model == one.stroke) }

  found = pairs.filter_map(pair => {
    (line, target) = (drawn[pair.drawn], model[pair.model])
    if min(line.radius(), target.radius()) < 1.0 { return none }
    scale = line.radius() / target.radius()
    Written { stroke: pair.model, scale, drawn: line.center(), model: target.center() }
  })

  found.sorted_by(one => one.scale)
}

// `part` should be `factor` times as large, with its center at `to` in place of `from`.
type Growth { part: Part, factor: F64, from: Vector, to: Vector }

// A part inside a small part grows with it.
fn growths(parts: [Part], written: [Written], has_gap: Bool) -> List<Growth> {
  claim every growth in result {
    parts.has(growth.part) and written.any(one => growth.part.strokes.has(one.stroke))
  }

  var found = List<Growth>()
  for part in parts.sorted_by(part => -part.strokes.size) {
    if found.any(outer => outer.part.strokes.any(at => part.strokes.has(at))) { continue }
    if growth_of(part, parts, written, has_gap) is some(growth) { found.push(growth) }
  }

  found
}

// It's none if the part is large enough.
fn growth_of(part: Part, parts: [Part], written: [Written], has_gap: Bool) -> Growth? {
  claim if result is some(growth) {
    growth.part == part and written.any(one => part.strokes.has(one.stroke))
  }

  own = written.filter(one => part.strokes.has(one.stroke))
  rest = written.filter(one => not part.strokes.has(one.stroke))
  if own.size < 2 { return none }
  larger = yardsticks(rest, parts, has_gap).filter(other => is_small_beside(own, other))
  wanted = try larger.map(other => middle_scale(other)).max()
  offset = center(own, one => one.model) - center(rest, one => one.model)
  Growth {
    part,
    factor: wanted / middle_scale(own),
    from: center(own, one => one.drawn),
    to: center(rest, one => one.drawn) + offset * wanted,
  }
}

// What a part is measured against. A lone stroke, or one part among several, may just be too large
// itself, so it only counts if the parts have shrunk away from each other.
fn yardsticks(rest: [Written], parts: [Part], has_gap: Bool) -> List<List<Written>> {
  if rest.size < (if has_gap { 1 } else { 2 }) { return [] }
  if not has_gap { return [rest.list()] }
  others = parts.map(part => rest.filter(one => part.strokes.has(one.stroke)))
  others.filter(other => other.size >= 2) + [rest.list()]
}

// It has to be small beside most of the others, and not just beside one that has run on.
fn is_small_beside(own: [Written], others: [Written]) -> Bool {
  middle_scale(own) < least_share * middle_scale(others)
    and 2 * others.count(other => own.all(one => one.scale < full_share * other.scale))
      > others.size
}

fn middle_scale(sorted: [Written]) -> F64 {
  (sorted[(sorted.size - 1) / 2].scale + sorted[sorted.size / 2].scale) / 2.0
}

fn center(strokes: [Written], place: fn(Written) -> Vector) -> Vector {
  var total = Vector {}
  for one in strokes { total += place(one) }
  total / F64(strokes.size)
}

// The part grows toward its place, but about some point of its own box. So one that was written far
// from its place is still far from it.
fn Growth.applied(self, ink: [Line], chosen: [Size]) -> List<Line> {
  proved require not chosen.is_empty(), every at in chosen { at < ink.size }
  claim result.size == ink.size

  box = bounds(chosen.map(at => ink[at]))
  ideal = @from + (@from - @to) / (@factor - 1.0)
  pivot = Vector {
    x: ideal.x.clamp(F64(box.left), F64(box.right)),
    y: ideal.y.clamp(F64(box.top), F64(box.bottom)),
  }

  List.filled_by(ink.size, at => {
    if not chosen.has(at) { return ink[at] }
    vectors(ink[at]).map(point => (pivot + (point - pivot) * @factor).rounded())
  })
}
