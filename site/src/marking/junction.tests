import ../review/red_pen { blamed, corrections, wrong_headings }
import ./hand { named, strokes }

test "eight doesn't pass for person" {
  eight = strokes(["40,15 35,58 10,86", "60,25 70,62 91,86"])
  expect corrections(eight, named("人")) == ["Stroke 2, the right sweep, should meet stroke 1."]
  expect wrong_headings(eight, named("人")) == [:shape]
  expect blamed(eight, named("人")) == ["person"]
}

test "strokes that nearly meet are a clean copy" {
  expect corrections(strokes(["50,12 48,42 35,68 10,88", "51,44 65,72 91,87"]), named("人")) == []
  expect corrections(strokes(["25,25 25,75", "27,25 75,25 75,75", "27,75 73,75"]), named("口"))
    == []
}
