// Decides which drawn stroke is meant for which model stroke, once the two lie over each other.
import ./assignment { cheapest_assignment }
import ./curve { Curve, Vector, gap }
import ./overrun { overrun_offset }

// Two strokes that cost this much aren't paired. It's a squared distance in the frame.
const too_far = 330.0 * 330.0

// A stroke that runs on along its model costs no more than this for it, so that it's still paired.
const overrun_cost = 150.0 * 150.0

// A stroke in the wrong place is likelier than one with the wrong form, so form counts for more.
const form_weight = 3.0

pub data Pair { drawn: Size, model: Size }

// Every pair names two strokes that exist, and no stroke is in two pairs.
pub spec fn is_one_to_one(pairs: [Pair], drawn_count: Int, model_count: Int) -> Bool {
  (every pair in pairs { pair.drawn < drawn_count and pair.model < model_count })
    and every j in 0..pairs.size {
      every i in 0..j {
        pairs[i].drawn != pairs[j].drawn and pairs[i].model != pairs[j].model
      }
    }
}

// A drawn stroke and the one it's meant for, running the same way. `ink` is the stroke where it was
// written, and `drawn` is the same one placed on the model.
pub data Match { stroke: Size, ink: List<Vector>, drawn: Curve, model: Curve }

pub fn Match.new(stroke: Size, ink: [Vector], drawn: Curve, model: Curve) -> Match {
  if gap(drawn, model).is_reversed {
    Match { stroke, ink: ink.reversed(), drawn: drawn.reversed(), model }
  } else {
    Match { stroke, ink, drawn, model }
  }
}

pub fn Match.reversed(self) -> Match {
  Match {
    stroke: @stroke,
    ink: @ink.reversed(),
    drawn: @drawn.reversed(),
    model: @model.reversed(),
  }
}

pub fn cost(drawn: Curve, model: Curve) -> F64 {
  usual = misfit(drawn, model)
  if usual <= overrun_cost { return usual }
  offset = overrun_offset(drawn, model) else return usual
  min(usual, overrun_cost + offset)
}

pub fn is_overrun(drawn: Curve, model: Curve) -> Bool { cost(drawn, model) < misfit(drawn, model) }

fn misfit(drawn: Curve, model: Curve) -> F64 {
  difference = gap(drawn, model)
  min(difference.place + form_weight * difference.form, too_far)
}

// The pairs with the least total cost, in the model's order.
pub fn pair_up(drawn: [Curve], model: [Curve]) -> List<Pair> {
  claim is_one_to_one(result, drawn.size, model.size)

  costs = cost_table(drawn, model)
  proposed = cheapest_assignment(costs)
  var pairs = List<Pair>()
  for column in 0..model.size {
    row = proposed[column]

    // The solver isn't proved, so this doesn't take its word that the row is free.
    is_free = row < drawn.size and not pairs.any(pair => pair.drawn == row)
    if is_free and costs[row][column] < too_far { pairs.push(Pair { drawn: row, model: column }) }
  }

  pairs
}

// The table is made square with strokes that match nothing.
fn cost_table(drawn: [Curve], model: [Curve]) -> List<List<F64>> {
  size = max(drawn.size, model.size)
  List.filled_by(size, row => List.filled_by(size, column => {
    if row < drawn.size and column < model.size { cost(drawn[row], model[column]) } else { too_far }
  }))
}

// What the pairs cost, along with each model stroke that they leave out.
pub fn total_cost(pairs: [Pair], drawn: [Curve], model: [Curve]) -> F64 {
  pairs.sum(pair => cost(drawn[pair.drawn], model[pair.model]))
    + too_far * F64(model.size - pairs.size)
}

pub fn left_out(count: Size, used: [Size]) -> List<Size> {
  claim every at: Size { result.has(at) == (at < count and not used.has(at)) }
  claim result.all_distinct(at => at)

  var found = List<Size>()
  for at in 0..count {
    if not used.has(at) { found.push(at) }
  }

  found
}
