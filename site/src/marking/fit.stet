// Some strokes, laid over a model and paired with its strokes.
import ./alignment { Placement, align }
import ./curve { Curve, Vector, vectors }
import ./ink { Line }
import ./pairing { Match, Pair, is_cheapest, is_one_to_one, pair_up, total_cost }

pub data Fit { placement: Placement, placed: List<Curve>, pairs: List<Pair>, cost: F64 }

pub fn Fit.new(paths: [List<Vector>], model: [Curve]) -> Fit {
  claim is_one_to_one(result.pairs, paths.size, model.size)
  claim is_cheapest(result.pairs, result.placed, model)

  placement = align(paths.map(path => Curve(path)), model)

  // Stretching moves a stroke's corners along it, so its points are spaced out again afterward.
  placed = paths.map(path => Curve(path.map(point => placement.apply(point))))
  pairs = pair_up(placed, model)
  Fit { placement, placed, pairs, cost: total_cost(pairs, placed, model) }
}

pub fn Fit.matches(self, ink: [Line], model: [Curve]) -> List<Match> {
  @pairs.map(pair => {
    Match(pair.model, vectors(ink[pair.drawn]), @placed[pair.drawn], model[pair.model])
  })
}
