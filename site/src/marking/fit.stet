// Some strokes, laid over a model and paired with its strokes.
import ./alignment { Placement, align }
import ./curve { Curve, Vector, have_points, vectors }
import ./ink { Line }
import ./pairing { Match, Pair, is_cheapest, is_one_to_one, pair_up, total_cost }

pub data Fit { placement: Placement, placed: List<Curve>, pairs: List<Pair>, cost: F64 }

pub spec fn Fit.is_of(self, drawn_count: Int, model_count: Int) -> Bool {
  @placed.size == drawn_count and is_one_to_one(@pairs, drawn_count, model_count)
}

pub fn Fit.new(paths: [List<Vector>], model: [Curve]) -> Fit {
  proved require have_points(paths)
  claim result.is_of(paths.size, model.size)
  claim is_cheapest(result.pairs, result.placed, model)

  placement = align(paths.map(path => Curve(path)), model)

  // Stretching moves a stroke's corners along it, so its points are spaced out again afterward.
  placed = paths.map(path => Curve(path.map(point => placement.apply(point))))
  pairs = pair_up(placed, model)
  Fit { placement, placed, pairs, cost: total_cost(pairs, placed, model) }
}

pub fn Fit.matches(self, ink: [Line], model: [Curve]) -> List<Match> {
  proved require @is_of(ink.size, model.size)
  claim every one in result { one.stroke < model.size }

  @pairs.map(pair => {
    Match(pair.model, vectors(ink[pair.drawn]), @placed[pair.drawn], model[pair.model])
  })
}
