// The Hungarian method: the cheapest way to give each row of a square table its own column.
import ./pairing { Cost, Pair, is_one_to_one, most_cost }

part proofs/assignment

pub spec fn is_square(costs: [List<Cost>]) -> Bool {
  every row in costs { row.size == costs.size }
}

// How much less the cells cost than they could. A pair's `drawn` is a row, and `model` a column.
pub spec fn saving(cells: [Pair], costs: [List<Cost>]) -> Int {
  require is_square(costs),
    every cell in cells { cell.drawn < costs.size and cell.model < costs.size }

  cells.sum(cell => most_cost - costs[cell.drawn][cell.model])
}

// Returns a cell for each column, in their order.
pub fn cheapest_assignment(costs: [List<Cost>]) -> List<Pair> {
  proved require is_square(costs)
  claim never panics
  claim terminates
  claim result.size == costs.size and is_one_to_one(result, costs.size, costs.size)
  claim every column, cell in result { cell.model == column }
  claim every other: List<Pair> {
    if is_one_to_one(other, costs.size, costs.size) {
      saving(other, costs) <= saving(result, costs)
    }
  }

  size = costs.size
  var solver = Solver {
    row_price: List.filled(size, 0),
    column_price: List.filled(size, 0),
    owner: List.filled(size, none),
  }

  for row in 0..size {
    // The rows so far have their cheapest assignment, and the prices show it.
    invariant solver.has_placed(row, costs)

    solver.place(row, costs)
  }

  cells =
    List.filled_by(size, column => Pair { drawn: solver.owner[column] else never, model: column })
  prove every other: List<Pair> {
    if is_one_to_one(other, size, size) { saving(other, costs) <= saving(cells, costs) }
  } by {
    prices_show_it_is_cheapest(solver, cells, other, costs)
  }

  cells
}

type Solver { row_price: List<Int>, column_price: List<Int>, owner: List<Size?> }

// How cheaply the new row can reach a column, and whose owner would have to move there for that.
// `round` is when that way was found, which shows that no route goes in a circle.
type Route { slack: Int, via: Size? = none, is_settled: Bool = false, round: Size = 0 }

// Searches outward from the new row until it reaches a free column.
fn Solver.place(edit self, new_row: Size, costs: [List<Cost>]) {
  proved require new_row < costs.size, @has_placed(new_row, costs)
  claim @has_placed(new_row + 1, costs)

  var routes = List.filled_by(costs.size, column => Route {
    slack: costs[new_row][column] - @column_price[column],
  })

  var round: Size = 0
  loop {
    // Each round settles one more column, and some column is still free.
    invariant @is_searching(new_row, routes, costs)
    invariant round == routes.count(route => route.is_settled)
    decreases costs.size - round

    nearest = routes.find_min_by(route => (route.is_settled, route.slack)) else never
    prove any owner in @owner { owner is none }
    @reprice(new_row, edit routes, routes[nearest].slack, costs)
    if @owner[nearest] is none { return @shift_along(routes, nearest, new_row, costs) }
    round += 1
    @settle(nearest, edit routes, round, new_row, costs)
  }
}

// Takes `step` off the slack of every column that hasn't been reached.
fn Solver.reprice(
  edit self,
  new_row: Size,
  edit routes: List<Route>,
  step: Int,
  costs: [List<Cost>],
) {
  proved require @is_searching(new_row, routes, costs), 0 <= step
  proved require every route in routes { route.is_settled or step <= route.slack }
  claim @is_searching(new_row, routes, costs) and @owner == old @owner
  claim every at, route in old routes { is_lowered(route, routes[at], step) }
  claim routes.count(route => route.is_settled) == (old routes).count(route => route.is_settled)

  spec before = self
  spec old_routes = routes
  @row_price[new_row] += step
  for column in 0..routes.size {
    invariant @is_repriced(before, old_routes, column, new_row, step, costs)

    if routes[column].is_settled and @owner[column] is some(row) {
      @row_price[row] += step
      @column_price[column] -= step
    } else {
      routes[column].slack -= step
    }
  }

  proof repricing_keeps_the_search(before, self, old_routes, routes, new_row, step, costs)
}

// The column has been reached, so the search goes on from its owner.
fn Solver.settle(
  self,
  reached: Size,
  edit routes: List<Route>,
  round: Size,
  new_row: Size,
  costs: [List<Cost>],
) {
  proved require @is_searching(new_row, routes, costs), reached < costs.size
  proved require @owner[reached] is not none,
    routes[reached].slack == 0,
    not routes[reached].is_settled
  proved require every route in routes { route.round < round }
  claim @is_searching(new_row, routes, costs)
  claim every route in routes { route.round <= round }
  claim routes.count(route => route.is_settled) == (old routes).count(route => route.is_settled) + 1

  row = @owner[reached] else never
  routes[reached].is_settled = true
  spec before = routes
  for column, cost in costs[row] {
    invariant routes.size == costs.size
    invariant routes.count(route => route.is_settled) == before.count(route => route.is_settled)
    invariant every at in 0..costs.size {
      if at < column and @slack(row, at, costs) < before[at].slack {
        routes[at].slack == @slack(row, at, costs)
          and routes[at].via == reached
          and routes[at].round == round
          and not routes[at].is_settled
          and not before[at].is_settled
      } else {
        routes[at] == before[at]
      }
    }

    slack = cost - @row_price[row] - @column_price[column]
    if slack < routes[column].slack { routes[column] = Route { slack, via: reached, round } }
  }
}

// Each row along the route moves on by one column, which frees the first for the new row.
fn Solver.shift_along(edit self, routes: [Route], free: Size, new_row: Size, costs: [List<Cost>]) {
  proved require @is_searching(new_row, routes, costs), free < costs.size
  proved require @owner[free] is none, routes[free].slack == 0
  claim @has_placed(new_row + 1, costs)

  spec before = self
  var column = free
  while routes[column].via is some(previous) {
    invariant column < costs.size and routes[column].slack == 0 and @is_priced(new_row, costs)
    invariant every at in 0..costs.size {
      if routes[at].round < routes[column].round { @owner[at] == before.owner[at] }
    }

    // Only the row that has just moved has two columns.
    invariant every a in 0..costs.size {
      every b in 0..costs.size {
        if a != b and a != column and b != column and @owner[a] is not none {
          @owner[a] != @owner[b]
        }
      }
    }

    decreases routes[column].round

    @owner[column] = @owner[previous]
    column = previous
  }

  @owner[column] = new_row
}
