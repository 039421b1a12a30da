import ./catalog { built_in }

test "no number covers another, and each is beside its own stroke" {
  for character in built_in {
    spots = number_spots(character.strokes)
    for at, spot in spots {
      expect room(spot, spots[..at]) > 55.0
      expect room(spot, Curve.of_line(character.strokes[at]).points) <= offset + 0.001
    }
  }
}
