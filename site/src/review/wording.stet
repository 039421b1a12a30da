// Puts a correction into words.
import ../characters/character { Character }
import ../marking/flaw { Flaw }
import ../marking/ink { Line }
import ../marking/order { Misorder }
import ../marking/seam { Split }
import ./fault { Fault }
import ./stroke_kind { course_of, kind_of }

pub fn describe(fault: Fault, character: Character, drawing: [Line]) -> Text {
  match fault {
    :missing(at) => "{subject(character, at)} is missing.{corner_hint(character, at)}"
    :extra(at) => "Your {ordinal(at + 1)} stroke, a {kind_of(drawing, at).label}, is extra."
    :misordered(slip) => "{subject(character, slip.stroke)} {describe_turn(slip)}"
    :backward(at) =>
      "{subject(character, at)} was drawn backward. It runs {course_of(character.strokes, at)}."
    :misshapen(found) => "{subject(character, found.stroke)} {describe_flaw(found.flaw)}."
    :small(part) => "The part “{part.name}” is too small for the rest of the character."
    :apart(split) => describe_gap(split)
    :stretched(:too_wide) => "The whole character is too wide for its height."
    :stretched(:too_narrow) => "The whole character is too narrow for its height."
  }
}

// Names a stroke by its number, its kind, and the smallest part that it's in.
fn subject(character: Character, at: Size) -> Text {
  parts = character.parts.filter(part => {
    part.strokes.has(at) and part.strokes.size < character.strokes.size
  })

  place = if parts.min_by(part => part.strokes.size) is some(part) {
    " in “{part.name}”"
  } else {
    ""
  }

  "Stroke {at + 1}, the {kind_of(character.strokes, at).label}{place},"
}

// A beginner who lifts the pen at a corner can't see what's missing, since all the ink is there.
fn corner_hint(character: Character, at: Size) -> Str {
  if kind_of(character.strokes, at) == :turning { " It turns without lifting the pen." } else { "" }
}

fn describe_turn(slip: Misorder) -> Text {
  if slip.stroke > slip.other {
    "came too early. It goes after stroke {slip.other + 1}."
  } else {
    "came too late. It goes before stroke {slip.other + 1}."
  }
}

fn describe_flaw(flaw: Flaw) -> Text {
  match flaw {
    :should_meet(other) => "should meet stroke {other + 1}"
    :wrong_slope => "is at the wrong angle"
    :wrong_bend => "doesn’t bend as the model does"
    :should_be_longer_than(other) => "should be longer than stroke {other + 1}"
    :should_cross(other) => "should cut through stroke {other + 1}"
    :should_not_cross(other) => "shouldn’t stick out past stroke {other + 1}"
    :too_long => "is too long"
    :too_short => "is too short"
    :too_far(:left) => "is too far left"
    :too_far(:right) => "is too far right"
    :too_far(:high) => "is too high"
    :too_far(:low) => "is too low"
  }
}

fn describe_gap(split: Split) -> Text {
  match split.other_name {
    none => "The part “{split.name}” is too far from the rest of the character."
    some(other) if other == split.name => "The two “{other}” parts are too far apart."
    some(other) => "The parts “{split.name}” and “{other}” are too far apart."
  }
}

fn ordinal(n: Int) -> Text {
  if n % 100 is 11..=13 { return "{n}th" }
  match n % 10 {
    1 => "{n}st"
    2 => "{n}nd"
    3 => "{n}rd"
    else => "{n}th"
  }
}
