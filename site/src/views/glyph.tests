// A browser paints a path's segments, even one of no length, but nothing for a bare move.
test "every stroke is painted, from its first point to its last" (line: Line) {
  (first, last) = (line[0], line[line.size - 1])
  expect path_of(line).starts_with("M {first.x} {first.y} L ")
  expect path_of(line).ends_with(" L {last.x} {last.y}")
}
