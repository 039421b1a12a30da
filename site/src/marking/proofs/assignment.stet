// What the solver keeps true as it works, and why that makes its answer the cheapest.
part of assignment

spec fn Solver.fits(self, costs: [List<Cost>]) -> Bool {
  is_square(costs)
    and @row_price.size == costs.size
    and @column_price.size == costs.size
    and @owner.size == costs.size
}

spec fn Solver.slack(self, row: Int, column: Int, costs: [List<Cost>]) -> Int {
  require @fits(costs), 0 <= row < costs.size, 0 <= column < costs.size

  costs[row][column] - @row_price[row] - @column_price[column]
}

// No cost is ever below the prices of its row and column together, and the costs that have been
// chosen are equal to them. That's what makes the choice the cheapest.
spec fn Solver.is_priced(self, rows: Int, costs: [List<Cost>]) -> Bool {
  @fits(costs)
    and rows <= costs.size
    and (every price in @row_price { 0 <= price <= most_cost })
    and (every price in @column_price { -most_cost <= price <= 0 })
    and every column, owner in @owner {
      if owner is some(row) {
        row < rows
          and @slack(row, column, costs) == 0
          and every other in 0..costs.size { @slack(row, other, costs) >= 0 }
      } else {
        @column_price[column] == 0
      }
    }
}

spec fn Solver.gives_out(self, rows: Int) -> Bool {
  @owner.count(owner => owner is not none) == rows and every a in 0..@owner.size {
    every b in 0..@owner.size {
      if a != b and @owner[a] is not none { @owner[a] != @owner[b] }
    }
  }
}

// Each of the first rows has a column of its own, and the others have no price yet.
spec fn Solver.has_placed(self, rows: Int, costs: [List<Cost>]) -> Bool {
  0 <= rows
    and @is_priced(rows, costs)
    and @gives_out(rows)
    and every row in rows..costs.size { @row_price[row] == 0 }
}

spec fn Solver.is_searching(self, new_row: Size, routes: [Route], costs: [List<Cost>]) -> Bool {
  new_row < costs.size
    and routes.size == costs.size
    and @is_priced(new_row, costs)
    and @gives_out(new_row)
    and (every row in new_row + 1..costs.size { @row_price[row] == 0 })
    and (every column, route in routes {
      0 <= route.slack <= @slack(new_row, column, costs)
        and if route.is_settled { route.slack == 0 and @owner[column] is not none }
    })
    // Each route is a real one.
    and (every column, route in routes {
      if route.via is some(via) {
        via < costs.size
          and routes[via].is_settled
          and routes[via].round < route.round
          and @owner[via] is some(row)
          and route.slack == @slack(row, column, costs)
      } else {
        route.slack == @slack(new_row, column, costs)
      }
    })
    // No row that has been reached has a cheaper one.
    and every via, owner in @owner {
      if routes[via].is_settled and owner is some(row) {
        every column, route in routes { route.slack <= @slack(row, column, costs) }
      }
    }
}

spec fn is_lowered(before: Route, after: Route, step: Int) -> Bool {
  after.via == before.via
    and after.is_settled == before.is_settled
    and after.round == before.round
    and after.slack == before.slack - (if before.is_settled { 0 } else { step })
}

// The first `done` columns have had their turn in `reprice`.
spec fn Solver.is_repriced(
  self,
  before: Solver,
  routes: [Route],
  done: Int,
  new_row: Size,
  step: Int,
  costs: [List<Cost>],
) -> Bool {
  require before.is_searching(new_row, routes, costs)

  @fits(costs)
    and @owner == before.owner
    and @row_price[new_row] == before.row_price[new_row] + step
    and (every row in 0..costs.size {
      row == new_row or @owner.has(Size(row)) or @row_price[row] == before.row_price[row]
    })
    and every column, owner in @owner {
      change = if column < done and routes[column].is_settled { step } else { 0 }
      @column_price[column] == before.column_price[column] - change
        and if owner is some(row) { @row_price[row] == before.row_price[row] + change }
    }
}

proof fn repricing_keeps_the_search(
  before: Solver,
  after: Solver,
  routes: [Route],
  lowered: [Route],
  new_row: Size,
  step: Int,
  costs: [List<Cost>],
) {
  require before.is_searching(new_row, routes, costs), 0 <= step
  require every route in routes { route.is_settled or step <= route.slack }
  require after.is_repriced(before, routes, costs.size, new_row, step, costs)
  require lowered.size == routes.size,
    every at, route in routes { is_lowered(route, lowered[at], step) }
  claim after.is_searching(new_row, lowered, costs)

  // A free column has no price, which keeps each row's price under its cost there.
  prove any owner in after.owner { owner is none }
  prove every column, owner in after.owner {
    if owner is some(row) {
      after.slack(row, column, costs) == 0
        and every other in 0..costs.size { after.slack(row, other, costs) >= 0 }
    }
  }

  prove every price in after.row_price { 0 <= price <= most_cost }
}

// No cell saves more than its row and column are short of the most, and the chosen ones save all of
// that.
proof fn prices_show_it_is_cheapest(
  solver: Solver,
  cells: [Pair],
  other: [Pair],
  costs: [List<Cost>],
) {
  require solver.has_placed(costs.size, costs), cells.size == costs.size
  require every column, cell in cells {
    cell.model == column and solver.owner[column] == cell.drawn
  }

  require is_one_to_one(other, costs.size, costs.size), is_one_to_one(cells, costs.size, costs.size)
  claim saving(other, costs) <= saving(cells, costs)

  size = costs.size
  pigeonhole_in_range(cells, cell => cell.drawn, 0, size)
  prove every row in 0..size {
    any cell in cells { cell.drawn == row }
  }

  prove every cell in cells {
    every column in 0..size { solver.slack(cell.drawn, column, costs) >= 0 }
  }

  prove every row in 0..size {
    every column in 0..size { solver.slack(row, column, costs) >= 0 }
  }

  prove every cell in cells { solver.slack(cell.drawn, cell.model, costs) == 0 }
  rows = solver.row_price.map(price => most_cost - price)
  columns = solver.column_price.map(price => -price)
  each_counts_once(other, cell => cell.drawn, rows)
  each_counts_once(other, cell => cell.model, columns)
  each_counts_once(cells, cell => cell.drawn, rows)
  each_counts_once(cells, cell => cell.model, columns)
  prove every cell in other { solver.slack(cell.drawn, cell.model, costs) >= 0 }
  prove saving(other, costs)
    <= other.sum(cell => rows[cell.drawn]) + other.sum(cell => columns[cell.model])
  prove saving(cells, costs)
    == cells.sum(cell => rows[cell.drawn]) + cells.sum(cell => columns[cell.model])
}

proof fn each_counts_once(cells: [Pair], place: fn(Pair) -> Int, weights: [Int]) {
  require cells.all_distinct(place), every cell in cells { 0 <= place(cell) < weights.size }
  require every weight in weights { weight >= 0 }
  claim cells.sum(cell => weights[place(cell)]) <= weights.sum()
  claim if every at, weight in weights {
    weight == 0 or any cell in cells { place(cell) == at }
  } {
    cells.sum(cell => weights[place(cell)]) == weights.sum()
  }

  decreases cells.size

  last = cells.last() else return
  (rest, others) = (cells[..cells.size - 1], weights.with_item_at(place(last), 0))
  each_counts_once(rest, place, others)
}
