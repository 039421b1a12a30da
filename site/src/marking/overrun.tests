import ../review/red_pen { corrections, wrong_headings }
import ./hand { named, strokes }

const shell = ["18,12 21,62", "18,13 83,11 80,63", "50,13 50,95", "20,36 81,35", "21,59 80,58"]

test "a vertical that runs out through the bottom is told to stop" {
  expect corrections(strokes(shell), named("田"))
    == ["Stroke 3, the vertical, shouldn’t stick out past stroke 5."]
  expect wrong_headings(strokes(shell), named("田")) == [:shape]
}

test "a stroke that runs on can be backward too" {
  var drawing = strokes(shell)
  drawing[2] = drawing[2].reversed()
  expect corrections(drawing, named("田")) == [
    "Stroke 3, the vertical, was drawn backward. It runs from top to bottom.",
    "Stroke 3, the vertical, shouldn’t stick out past stroke 5.",
  ]
}

test "a stroke that's nothing like its model is still extra" {
  drawing = strokes(["15,30 85,30", "50,10 50,90", "50,30 15,80", "78,8 88,18"])
  expect corrections(drawing, named("木"))
    == ["Stroke 4, the right sweep, is missing.", "Your 4th stroke, a dot, is extra."]
}
