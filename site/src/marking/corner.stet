// Finds where the pen was lifted in a stroke that turns, and joins the two pieces, so that the
// shape is judged by the ink that's there.
import ../characters/character { Part }
import ./curve { Curve, Vector, curves_of, vectors }
import ./ink { Line }
import ./junction { most_gap }
import ./pairing { Pair, cost, is_one_to_one, left_out, most_cost }
import ./sizing { Sizing, sized_up }

// Two pieces make a stroke if they cost under `most_joined_cost` as one, and any single stroke
// would cost twice as much and `least_saving` more. These are squared distances in the frame.
const most_joined_cost = 240.0 * 240.0
const least_saving = 70.0 * 70.0

// `ink` is the drawing with its pieces joined, and `sizing` is that of `ink`. `origins` says which
// stroke of the drawing each of those is, or else which is its longer piece. `broken` has the
// model's turning strokes that were written in pieces.
pub data Joining { ink: List<Line>, origins: List<Size>, broken: List<Size>, sizing: Sizing }

// The pairs of the drawing as it was written. Neither piece of a broken stroke is in one, but a
// stroke that has only lost its hook is still that stroke.
pub fn Joining.pairs(self) -> List<Pair> {
  spec joined = @sizing.fit.pairs
  proved require every pair in joined { pair.drawn < @origins.size }
  claim every pair in result {
    @origins.has(pair.drawn) and any same in joined { same.model == pair.model }
  }

  claim every pair in joined {
    @broken.has(pair.model) or any same in result { same.model == pair.model }
  }

  claim if joined.all_distinct(pair => pair.model) { result.all_distinct(pair => pair.model) }
  claim if joined.all_distinct(pair => pair.drawn) and @origins.all_distinct(at => at) {
    result.all_distinct(pair => pair.drawn)
  }

  @sizing.fit.pairs
    .filter(pair => not @broken.has(pair.model))
    .map(pair => Pair { drawn: @origins[pair.drawn], model: pair.model })
}

// `ink` and `model` have both been framed.
pub fn joined_up(ink: [Line], model: [Line], parts: [Part]) -> Joining {
  claim never panics
  claim terminates
  claim sized_up(result.ink, model, parts) returns _
    and identical(result.sizing, sized_up(result.ink, model, parts))
  claim result.origins.size == result.ink.size
  claim is_one_to_one(result.pairs(), ink.size, model.size)

  // Either the drawing is left as it is, or some piece of it is gone.
  claim (identical(result.ink, ink)
      and result.broken.is_empty()
      and result.pairs() == result.sizing.fit.pairs)
    or any at in 0..ink.size { not result.origins.has(at) }

  sizing = sized_up(ink, model, parts)
  targets = curves_of(model)
  joins = likely_joins(ink, sizing.fit.placed, targets)
  if not joins.is_empty() {
    origins = left_out(ink.size, joins.map(join => join.short))
    joined = origins.map(at => joins.first_where(join => join.long == at)?.line else ink[at])

    // Unless joining fits better, the pieces only happened to meet. One may have been standing in
    // for a missing stroke, so a pair that's lost counts for only half.
    better = sized_up(joined, model, parts)
    lost = max(sizing.fit.pairs.size - better.fit.pairs.size, 0)
    if better.fit.cost - F64(lost) * F64(most_cost) / 2.0 < sizing.fit.cost {
      broken = better.fit.pairs
        .filter(pair => {
          targets[pair.model].is_turning() and joins.any(join => join.long == origins[pair.drawn])
        })
        .map(pair => pair.model)
      prove not origins.has(joins[0].short)
      return Joining { ink: joined, origins, broken, sizing: better }
    }
  }

  Joining { ink, origins: List.filled_by(ink.size, at => Size(at)), broken: [], sizing }
}

// The drawn strokes `long` and `short` make `line`, which has this `cost` as the model's `stroke`.
type Join { long: Size, short: Size, line: Line, stroke: Size, cost: F64 }

fn Join.rules_out(self, other: Join) -> Bool {
  @stroke == other.stroke or [@long, @short].any(at => at == other.long or at == other.short)
}

// The pieces may have dragged the placement askew, so the ink is also tried as it lies in the
// frame.
fn likely_joins(ink: [Line], placed: [Curve], model: [Curve]) -> List<Join> {
  proved require placed.size == ink.size
  claim every join in result { join.short < ink.size }

  found = possible_joins(ink, placed, model) + possible_joins(ink, curves_of(ink), model)
  var kept = List<Join>()
  for join in found.sorted_by(join => join.cost) {
    if not kept.any(better => better.rules_out(join)) { kept.push(join) }
  }

  kept
}

// `laid` is `ink` as it lies on the model.
fn possible_joins(ink: [Line], laid: [Curve], model: [Curve]) -> List<Join> {
  proved require laid.size == ink.size
  claim every join in result { join.short < ink.size }

  longest_first = List.filled_by(ink.size, at => Size(at)).sorted_by(at => -laid[at].length())
  var found = List<Join>()
  for rank, short in longest_first {
    for long in longest_first[..rank] {
      whole = Curve(end_to_end(laid[long].points, laid[short].points) else continue)
      stroke = turn_made_by(whole, laid, model) else continue
      path = end_to_end(vectors(ink[long]), vectors(ink[short])) else continue
      line = path.map(point => point.rounded())
      found.push(Join { long, short, line, stroke, cost: cost(whole, model[stroke]) })
    }
  }

  found
}

// The stroke with a corner or a hook that `whole` is, if no single stroke is nearly so like it.
fn turn_made_by(whole: Curve, singles: [Curve], model: [Curve]) -> Size? {
  claim if result is some(stroke) { stroke < model.size }

  model.find_where(target => {
    if target.is_plain() { return false }
    together = cost(whole, target)
    together < most_joined_cost
      and singles.all(one => cost(one, target) > 2.0 * together + least_saving)
  })
}

// One path along both, which runs the way that `long` does. It's none if their ends don't meet.
fn end_to_end(long: [Vector], short: [Vector]) -> List<Vector>? {
  proved require not long.is_empty(), not short.is_empty()
  claim if result is some(path) { not path.is_empty() }

  var joined: List<Vector>? = none, least = most_gap
  for piece in [short.list(), short.reversed()] {
    after = (piece[0] - long[long.size - 1]).length()
    before = (long[0] - piece[piece.size - 1]).length()
    if after < least { (joined, least) = (long + piece, after) }
    if before < least { (joined, least) = (piece + long, before) }
  }

  joined
}
