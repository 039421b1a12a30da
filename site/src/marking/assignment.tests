// Tries every assignment.
fn least_total(costs: [List<F64>], taken: [Int]) -> F64 {
  if taken.size == costs.size { return 0.0 }
  var least = F64.infinity()
  for column, cost in costs[taken.size] {
    if not taken.has(column) {
      least = min(least, cost + least_total(costs, taken + [column]))
    }
  }

  least
}

type Side = Int where 0 <= it <= 5

test "no other assignment is cheaper" (side: Side, numbers: [u8; 25]) {
  costs = List.filled_by(side, row => List.filled_by(side, at => F64(numbers[row * 5 + at])))
  rows = cheapest_assignment(costs)
  expect rows.sorted() == List.filled_by(side, row => row)

  var total = 0.0
  for column, row in rows { total += costs[row][column] }
  expect total == least_total(costs, [])
}

test "a row gives up its favorite column if another needs it more" {
  expect cheapest_assignment([[1.0, 2.0], [2.0, 9.0]]) == [1, 0]
}
