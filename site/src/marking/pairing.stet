// Decides which drawn stroke is meant for which model stroke, once the two lie over each other.
import ./assignment { cheapest_assignment, is_square, saving }
import ./curve { Curve, Vector, compare }
import ./overrun { overrun_offset }

// Two strokes that cost this much aren't paired. It's a squared distance in the frame.
pub const most_cost = 330 * 330
const too_far = F64(most_cost)

// The solver is given whole numbers, so that its sums are exact.
pub type Cost = Int where 0 <= it <= most_cost

// A stroke that runs on along its model costs no more than this for it, so that it's still paired.
const overrun_cost = 150.0 * 150.0

// The same, for one that stops short. It costs nearly the most, or else a drawing that's laid on
// too small would seem to fit.
const shortfall_cost = 280.0 * 280.0

// A stroke in the wrong place is likelier than one with the wrong form, so form counts for more.
const form_weight = 3.0

pub data Pair { drawn: Size, model: Size }

// Every pair names two strokes that exist, and no stroke is in two pairs.
pub spec fn is_one_to_one(pairs: [Pair], drawn_count: Int, model_count: Int) -> Bool {
  (every pair in pairs { pair.drawn < drawn_count and pair.model < model_count })
    and every j in 0..pairs.size {
      every i in 0..j {
        pairs[i].drawn != pairs[j].drawn and pairs[i].model != pairs[j].model
      }
    }
}

// A drawn stroke and the one it's meant for, running the same way. `ink` is the stroke where it was
// written, and `drawn` is the same one placed on the model.
pub type Match {
  pub readonly stroke: Size,
  pub readonly ink: List<Vector>,
  pub readonly drawn: Curve,
  pub readonly model: Curve,
}
  claim not @ink.is_empty()

pub fn Match.new(stroke: Size, ink: [Vector], drawn: Curve, model: Curve) -> Match {
  proved require not ink.is_empty()
  claim result.stroke == stroke

  if compare(drawn, model).is_reversed {
    Match { stroke, ink: ink.reversed(), drawn: drawn.reversed(), model }
  } else {
    Match { stroke, ink, drawn, model }
  }
}

pub fn Match.reversed(self) -> Match {
  Match {
    stroke: @stroke,
    ink: @ink.reversed(),
    drawn: @drawn.reversed(),
    model: @model.reversed(),
  }
}

pub fn cost(drawn: Curve, model: Curve) -> F64 {
  usual = plain_cost(drawn, model)
  if usual <= overrun_cost { return usual }
  if overrun_offset(drawn, model) is some(offset) { return min(usual, overrun_cost + offset) }
  if usual <= shortfall_cost { return usual }

  // A stroke stops short if it's the model that runs on along it.
  offset = overrun_offset(model, drawn) else return usual
  min(usual, shortfall_cost + offset)
}

// The stroke lies along its model, and one of the two runs on well past the other.
pub fn is_overrun(drawn: Curve, model: Curve) -> Bool {
  cost(drawn, model) < plain_cost(drawn, model)
}

// With no allowance for a stroke that runs on or stops short.
fn plain_cost(drawn: Curve, model: Curve) -> F64 {
  difference = compare(drawn, model)
  min(difference.place + form_weight * difference.form, too_far)
}

fn whole_cost(drawn: Curve, model: Curve) -> Cost {
  claim never panics

  cost(drawn, model).to_int_clamped(0, most_cost)
}

// What the pairs cost, along with each model stroke that they leave out, in whole numbers.
spec fn price(pairs: [Pair], drawn: [Curve], model: [Curve]) -> Int {
  require is_one_to_one(pairs, drawn.size, model.size)

  pairs.sum(pair => whole_cost(drawn[pair.drawn], model[pair.model]))
    + most_cost * (model.size - pairs.size)
}

// No other way of pairing the strokes costs less.
pub spec fn is_cheapest(pairs: [Pair], drawn: [Curve], model: [Curve]) -> Bool {
  opaque

  is_one_to_one(pairs, drawn.size, model.size) and every other: List<Pair> {
    if is_one_to_one(other, drawn.size, model.size) {
      price(pairs, drawn, model) <= price(other, drawn, model)
    }
  }
}

// The pairs with the least total cost, in the model's order.
pub fn pair_up(drawn: [Curve], model: [Curve]) -> List<Pair> {
  claim is_one_to_one(result, drawn.size, model.size)
  claim is_cheapest(result, drawn, model)
  claim every pair in result { whole_cost(drawn[pair.drawn], model[pair.model]) < most_cost }

  costs = cost_table(drawn, model)
  cells = cheapest_assignment(costs)
  pairs = cells.filter(cell => costs[cell.drawn][cell.model] < most_cost)

  // The cells that are left out saved nothing, so the pairs save as much as any could.
  prove saving(pairs, costs) == saving(cells, costs)
  proof saving_lowers_the_price(pairs, costs, drawn, model)

  pairs
}

proof fn saving_lowers_the_price(
  pairs: [Pair],
  costs: [List<Cost>],
  drawn: [Curve],
  model: [Curve],
) {
  require is_one_to_one(pairs, drawn.size, model.size), is_table_of(costs, drawn, model)
  claim price(pairs, drawn, model) == most_cost * model.size - saving(pairs, costs)
}

spec fn is_table_of(costs: [List<Cost>], drawn: [Curve], model: [Curve]) -> Bool {
  is_square(costs) and costs.size == max(drawn.size, model.size) and every row in 0..costs.size {
    every column in 0..costs.size {
      costs[row][column]
        == if row < drawn.size and column < model.size {
          whole_cost(drawn[row], model[column])
        } else {
          most_cost
        }
    }
  }
}

// The table is made square with strokes that match nothing.
fn cost_table(drawn: [Curve], model: [Curve]) -> List<List<Cost>> {
  claim is_table_of(result, drawn, model)

  size = max(drawn.size, model.size)
  List.filled_by(size, row => List.filled_by(size, column => {
    if row < drawn.size and column < model.size {
      whole_cost(drawn[row], model[column])
    } else {
      most_cost
    }
  }))
}

// What the pairs cost, along with each model stroke that they leave out.
pub fn total_cost(pairs: [Pair], drawn: [Curve], model: [Curve]) -> F64 {
  proved require is_one_to_one(pairs, drawn.size, model.size)

  pairs.sum(pair => cost(drawn[pair.drawn], model[pair.model]))
    + too_far * F64(model.size - pairs.size)
}

pub fn left_out(count: Size, used: [Size]) -> List<Size> {
  claim every at: Size { result.has(at) == (at < count and not used.has(at)) }
  claim result.all_distinct(at => at)
  claim if used.all_distinct(at => at) { result.size == count - used.count(at => at < count) }

  var found = List<Size>()
  for at in 0..count {
    if not used.has(at) { found.push(at) }
  }

  found
}
