// Lays a drawing over its model. Matching their boxes isn't enough, since one missing or stray
// stroke changes the box, and would put every other stroke in the wrong place.
import ./curve { Curve, Vector, compare }
import ./pairing { Match, Pair, cost, is_one_to_one, is_overrun, pair_up, total_cost }

const anchors_tried = 4
const guesses_refined = 6
const refinements = 4

// How much further one axis may be scaled than the drawing as a whole.
const most_stretch = 1.6

// The same, if a stroke runs on. Otherwise one bar would be stretched to fit, and the next be taken
// to have run on.
const most_stretch_with_overrun = 1.1

// Stops a drawing with almost no height, such as one bar, from being stretched by its wobble.
const stiffness = 0.05

// A stroke that costs this much has a quarter of a say in the placement. It's a squared distance.
const doubtful_cost = 130.0 * 130.0

// Takes a point of the drawing to where it lies on the model.
pub data Placement { scale: Vector = Vector { x: 1.0, y: 1.0 }, shift: Vector = Vector {} }

pub fn Placement.apply(self, point: Vector) -> Vector {
  Vector { x: point.x * @scale.x, y: point.y * @scale.y } + @shift
}

pub fn Placement.undo(self, point: Vector) -> Vector {
  Vector { x: (point.x - @shift.x) / @scale.x, y: (point.y - @shift.y) / @scale.y }
}

// The placement with this scale that takes `from` to `to`.
fn pinned(scale: Vector, from: Vector, to: Vector) -> Placement {
  Placement { scale, shift: to - Placement { scale }.apply(from) }
}

type Trial { placement: Placement, placed: List<Curve>, pairs: List<Pair>, cost: F64 }

spec fn Trial.is_of(self, drawn: [Curve], model: [Curve]) -> Bool {
  @placed.size == drawn.size and is_one_to_one(@pairs, drawn.size, model.size)
}

fn Trial.new(placement: Placement, drawn: [Curve], model: [Curve]) -> Trial {
  claim result.is_of(drawn, model)

  placed = drawn.map(curve => curve.moved(point => placement.apply(point)))
  pairs = pair_up(placed, model)
  Trial { placement, placed, pairs, cost: total_cost(pairs, placed, model) }
}

pub fn align(drawn: [Curve], model: [Curve]) -> Placement {
  trials = guesses(drawn, model).map(guess => Trial(guess, drawn, model))
  promising = trials.sorted_by(trial => trial.cost)
  refined = promising.first_items(guesses_refined).map(trial => refine(trial, drawn, model))
  best = refined.min_by(trial => trial.cost) else panic("there's always one guess")
  best.placement
}

// Either the two frames agree, or one of the longest drawn strokes is some stroke of the model.
fn guesses(drawn: [Curve], model: [Curve]) -> List<Placement> {
  claim not result.is_empty()

  var found: List<Placement> = [Placement {}]
  longest = drawn.sorted_by(curve => -curve.length())
  for anchor in longest.first_items(anchors_tried) {
    for target in model {
      if anchor.length() == 0.0 or target.length() == 0.0 { continue }
      scale = target.length() / anchor.length()
      found.push(pinned(Vector { x: scale, y: scale }, anchor.center(), target.center()))
    }
  }

  found
}

fn refine(start: Trial, drawn: [Curve], model: [Curve]) -> Trial {
  proved require start.is_of(drawn, model)

  var trial = start
  for _ in 0..refinements {
    has_overrun = trial.pairs.any(pair => is_overrun(trial.placed[pair.drawn], model[pair.model]))
    most = if has_overrun { most_stretch_with_overrun } else { most_stretch }
    trial = Trial(best_fit(pulls(trial, drawn, model), most) else break, drawn, model)
  }

  trial
}

// A point of the drawing, the point of the model that it should lie on, and how much that matters.
type Pull { from: Vector, to: Vector, weight: F64 }

// A stroke that fits badly pulls less, so that the others aren't blamed for it. One that runs on
// doesn't pull at all, since its points don't answer to the model's.
fn pulls(trial: Trial, drawn: [Curve], model: [Curve]) -> List<Pull> {
  proved require trial.is_of(drawn, model)

  var found = List<Pull>()
  for pair in trial.pairs {
    (placed, target) = (trial.placed[pair.drawn], model[pair.model])
    if is_overrun(placed, target) { continue }
    weight = (doubtful_cost / (doubtful_cost + cost(placed, target))).powi(2)
    facing = if compare(placed, target).is_reversed { target.reversed() } else { target }
    for i, from in drawn[pair.drawn].points {
      found.push(Pull { from, to: facing.points[i], weight })
    }
  }

  found
}

// The placement that suits these strokes where they were written, when another is the wrong length.
pub fn laid_by(matches: [Match]) -> Placement? {
  var found = List<Pull>()
  for one in matches {
    for i, from in Curve(one.ink).points {
      found.push(Pull { from, to: one.model.points[i], weight: 1.0 })
    }
  }

  best_fit(found, most_stretch_with_overrun)
}

// Weighted least squares. It's none if the pulls don't settle a size.
fn best_fit(pulls: [Pull], most: F64) -> Placement? {
  if pulls.is_empty() { return none }
  from = average(pulls, pull => pull.from)
  to = average(pulls, pull => pull.to)
  spread = average(pulls, pull => product(pull.from - from, pull.from - from))
  agreement = average(pulls, pull => product(pull.from - from, pull.to - to))
  if spread.x + spread.y < 1.0 or agreement.x + agreement.y < 1.0 { return none }

  overall = (agreement.x + agreement.y) / (spread.x + spread.y)
  tie = stiffness * (spread.x + spread.y)
  scale = Vector {
    x: limited((agreement.x + tie * overall) / (spread.x + tie), overall, most),
    y: limited((agreement.y + tie * overall) / (spread.y + tie), overall, most),
  }

  pinned(scale, from, to)
}

fn limited(scale: F64, overall: F64, most: F64) -> F64 {
  scale.clamp(overall / most, overall * most)
}

fn product(a: Vector, b: Vector) -> Vector { Vector { x: a.x * b.x, y: a.y * b.y } }

fn average(pulls: [Pull], value: fn(Pull) -> Vector) -> Vector {
  var total = Vector {}
  for pull in pulls { total += value(pull) * pull.weight }
  total / pulls.sum(pull => pull.weight)
}
