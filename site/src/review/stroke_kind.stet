// What a stroke is called, and which way it runs. These are read from its form, so they suit a
// tutor's characters as well as the built-in ones.
import ../marking/curve { Curve }
import ../marking/frame { framed }
import ../marking/ink { Line }

// In the frame, where the whole character is 1000 across.
const longest_dot = 290.0

// A character of few strokes has larger ones. A dot that falls to the right may then be as long as
// the sweep of a crowded character.
const few_strokes = 5
const longest_dot_among_few = 420.0

pub table Kind | label: Str {
  horizontal   | "horizontal"
  vertical     | "vertical"
  left_sweep   | "left sweep"
  right_sweep  | "right sweep"
  rising       | "rising stroke"
  dot          | "dot"
  hooked       | "hooked stroke"
  turning      | "turning stroke"
}

fn curve_of(lines: [Line], at: Size) -> Curve { Curve.of_line(framed(lines)[at]) }

pub fn kind_of(lines: [Line], at: Size) -> Kind {
  curve = curve_of(lines, at)
  chord = curve.chord()
  if curve.is_turning() { return :turning }
  if not curve.is_plain() { return :hooked }
  if curve.is_bar() { return :horizontal }
  if chord.y.abs() > 6.0 * chord.x.abs() { return :vertical }
  if curve.length() <= longest_dot { return :dot }
  if chord.x * chord.y > 0.0 {
    is_dot = lines.size <= few_strokes and curve.length() <= longest_dot_among_few
    return if is_dot { :dot } else { :right_sweep }
  }

  if chord.y > 0.0 { :left_sweep } else { :rising }
}

pub fn course_of(lines: [Line], at: Size) -> Text {
  chord = curve_of(lines, at).chord()
  (from_side, to_side) = if chord.x >= 0.0 { ("left", "right") } else { ("right", "left") }
  (from_end, to_end) = if chord.y >= 0.0 { ("top", "bottom") } else { ("bottom", "top") }
  if chord.x.abs() > 4.0 * chord.y.abs() { return "from {from_side} to {to_side}" }
  if chord.y.abs() > 6.0 * chord.x.abs() { return "from {from_end} to {to_end}" }
  "from {from_end} {from_side} to {to_end} {to_side}"
}
