// `sequence` has the model's strokes as they were drawn.
fn slips(sequence: [Size]) -> List<(Size, Size)> {
  pairs = List.filled_by(sequence.size, drawn => Pair { drawn, model: sequence[drawn] })
  misordered(pairs.sorted_by(pair => pair.model)).map(slip => (slip.stroke, slip.other))
}

expect slips([]) == []
expect slips([0, 2, 5]) == []

test "of two strokes that are swapped, the one that came early is blamed" {
  expect slips([0, 2, 1, 3]) == [(2, 1)]
}

test "one stroke that's far out of turn is one mistake" {
  expect slips([4, 0, 1, 2, 3]) == [(4, 0)]
  expect slips([1, 2, 3, 4, 0]) == [(0, 4)]
}

test "when two parts are swapped, the shorter is blamed" {
  expect slips([2, 3, 4, 5, 0, 1]).sorted() == [(0, 5), (1, 5)]
}
