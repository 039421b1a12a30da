// Tries every assignment.
fn least_total(costs: [List<Cost>], taken: [Int]) -> Int {
  if taken.size == costs.size { return 0 }
  var least = Int.max_value()
  for column, cost in costs[taken.size] {
    if not taken.has(column) {
      least = min(least, cost + least_total(costs, taken + [column]))
    }
  }

  least
}

type Side = Int where 0 <= it <= 5

test "no other assignment is cheaper" (side: Side, numbers: [u8; 25]) {
  costs = List.filled_by(side, row => List.filled_by(side, at => Cost(numbers[row * 5 + at])))
  cells = cheapest_assignment(costs)
  expect cells.map(cell => cell.drawn).sorted() == List.filled_by(side, row => row)
  expect cells.sum(cell => costs[cell.drawn][cell.model]) == least_total(costs, [])
}

test "a row gives up its favorite column if another needs it more" {
  expect cheapest_assignment([[1, 2], [2, 9]]).map(cell => cell.drawn) == [1, 0]
}
