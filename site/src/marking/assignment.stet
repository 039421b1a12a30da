// The Hungarian method: the cheapest way to give each row of a square table its own column.

// Returns the row that gets each column.
pub fn cheapest_assignment(costs: [List<F64>]) -> List<Size> {
  size = costs.size
  var solver = Solver {
    row_price: List.filled(size, 0.0),
    column_price: List.filled(size, 0.0),
    owner: List.filled(size, none),
  }

  for row in 0..size { solver.place(row, costs) }
  solver.owner.map(row => row else panic("a column was left over"))
}

// No cost is ever below the prices of its row and column together, and the costs that have been
// chosen are equal to them. That's what makes the choice the cheapest.
type Solver { row_price: List<F64>, column_price: List<F64>, owner: List<Size?> }

// How cheaply the new row can reach a column, and whose owner would have to move there for that.
type Route { slack: F64 = F64.infinity(), via: Size? = none, is_settled: Bool = false }

// Searches outward from the new row until it reaches a free column.
fn Solver.place(edit self, new_row: Size, costs: [List<F64>]) {
  var routes = List.filled(costs.size, Route {}), row = new_row, via: Size? = none
  loop {
    for column, cost in costs[row] {
      slack = cost - @row_price[row] - @column_price[column]
      if not routes[column].is_settled and slack < routes[column].slack {
        routes[column] = Route { slack, via }
      }
    }

    nearest = routes.find_min_by(route => (route.is_settled, route.slack)) else return
    @reprice(new_row, edit routes, routes[nearest].slack)
    routes[nearest].is_settled = true
    row = @owner[nearest] else return @shift_along(routes, nearest, new_row)
    via = nearest
  }
}

fn Solver.reprice(edit self, new_row: Size, edit routes: List<Route>, step: F64) {
  @row_price[new_row] += step
  for column in 0..routes.size {
    if routes[column].is_settled and @owner[column] is some(row) {
      @row_price[row] += step
      @column_price[column] -= step
    } else {
      routes[column].slack -= step
    }
  }
}

// Each row along the route moves on by one column, which frees the first for the new row.
fn Solver.shift_along(edit self, routes: [Route], free: Size, new_row: Size) {
  var column = free
  while routes[column].via is some(previous) {
    @owner[column] = @owner[previous]
    column = previous
  }

  @owner[column] = new_row
}
