// Finds the one stroke that stops short, in a drawing whose other strokes agree with the model. The
// model is laid on those others, since the short one would drag it away from them.
import ../characters/character { Part }
import ./alignment { Placement, laid_by }
import ./curve { Curve, Vector, compare, curves_of }
import ./fit { Fit }
import ./flaw { Misshape, misshapen }
import ./frame { framed }
import ./ink { Line }
import ./junction { openings }
import ./overrun { overrun_offset }
import ./pairing { Match }
import ./sizing { Sizing, sized_up }

// A stroke is short if it's written at under `full_share` of the others' scale, and what it lacks
// is `telling_ratio` times as far as any stroke strays.
const full_share = 0.9
const telling_ratio = 2.0

// With the stroke at its full length, the drawing has to cost under this share of what it did.
const most_cost_left = 0.8

// How much it counts against a suspect that it would have to be out of place.
const place_weight = 0.1

// `placement` lays the other strokes on the model, and `flaws` are the stroke's once that's done.
// `made_up` is the sizing of the drawing, had the stroke been its full length.
pub data Shortfall { stroke: Size, placement: Placement, flaws: List<Misshape>, made_up: Sizing }

// `ink` and `model` have both been framed, and `fit` is the best that was found for them.
pub fn shortfall(ink: [Line], fit: Fit, model: [Line], parts: [Part]) -> Shortfall? {
  proved require fit.is_of(ink.size, model.size)
  claim never panics
  claim terminates
  claim if result is some(short) {
    not short.flaws.is_empty()
      and (every found in short.flaws { found.stroke == short.stroke })
      and short.made_up.fit.is_of(short.made_up.ink.size, model.size)
  }

  matches = fit.matches(ink, curves_of(model))
  odd = try matches.filter_map(one => suspect(one, matches)).min_by(one => one.unexplained)
  if not odd.is_short { return none }

  // If that fits little better, then a gap or a stretch only made the stroke look short.
  made_up = sized_up(odd.made_up(matches), model, parts)
  if made_up.fit.cost >= most_cost_left * fit.cost { return none }

  laid = matches.map(one => Match(one.stroke, one.ink, placed(one, odd.placement), one.model))
  var flaws = misshapen(laid, openings(laid, model)).filter(found => found.stroke == odd.stroke)
  if flaws.is_empty() {
    flaws.push(Misshape { stroke: odd.stroke, flaw: :too_short })
  }

  Shortfall { stroke: odd.stroke, placement: odd.placement, flaws, made_up }
}

// Suppose that only `stroke` is wrong, by being short, long or out of place. `unexplained` is what
// that doesn't account for, as a sum of squared distances.
type Suspect { stroke: Size, placement: Placement, unexplained: F64, is_short: Bool }

fn suspect(odd: Match, matches: [Match]) -> Suspect? {
  others = matches.filter(one => one.stroke != odd.stroke)
  placement = try laid_by(others)
  strays = others.map(one => {
    difference = compare(placed(one, placement), one.model)
    difference.place + difference.form
  })

  drawn = placed(odd, placement)
  difference = compare(drawn, odd.model)
  if_short = overrun_offset(odd.model, drawn) else F64.infinity()
  if_long = overrun_offset(drawn, odd.model) else F64.infinity()
  if_moved = difference.form + place_weight * difference.place

  lacking = odd.model.chord().length() - drawn.chord().length()
  Suspect {
    stroke: odd.stroke,
    placement,
    unexplained: strays.sum() + min(if_short, min(if_long, if_moved)),
    is_short: scale(odd) < full_share * others.sum(scale) / F64(others.size)
      and (strays + [if_short]).all(stray => lacking > telling_ratio * stray.sqrt()),
  }
}

fn scale(one: Match) -> F64 { Curve(one.ink).radius() / one.model.radius() }

fn placed(one: Match, placement: Placement) -> Curve {
  Curve(one.ink.map(point => placement.apply(point)))
}

// The drawing, with the suspect at its full length.
fn Suspect.made_up(self, matches: [Match]) -> List<Line> {
  framed(matches.map(one => {
    full = one.model.moved(point => @placement.undo(point))
    path = if one.stroke == @stroke { carried_on(one.ink, full) } else { one.ink }
    path.map(point => point.rounded())
  }))
}

// It goes on from each end as `full` does from its nearest point, so it stays where it was written.
fn carried_on(path: [Vector], full: Curve) -> List<Vector> {
  proved require not path.is_empty()
  claim not result.is_empty()

  before = what_follows(path[0], full.reversed())
  before.reversed() + path + what_follows(path[path.size - 1], full)
}

fn what_follows(end: Vector, full: Curve) -> List<Vector> {
  nearest = full.points.find_min_by(point => (point - end).squared()) else panic("it has points")
  full.points[nearest + 1..].map(point => end + point - full.points[nearest])
}
