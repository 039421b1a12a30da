import ../characters/catalog { built_in }
import ../characters/character { Character }
import ../review/fault { Fault, faults }
import ../review/red_pen { blamed, corrections, wrong_headings }
import ../review/stroke_kind { Kind, kind_of }
import ./hand {
  at_the_corner, by_a_tutor, handwritten, model_of, named, portion, replaced, rewritten, shifted,
  strokes, without,
}
import ./ink { Line }
import ./mark { mark }

const lifted = "is missing. It turns without lifting the pen."

test "the corner of old, written as two strokes, is corrected as that of mouth is" {
  (top, side) = ("26,57 76,56", "76,56 71,90")
  missing = "Stroke 4, the turning stroke in “mouth”, {lifted}"
  expect corrections(rewritten("古", 3, [top, side]), named("古")) == [
    missing,
    "Your 4th stroke, a horizontal, is extra.",
    "Your 5th stroke, a vertical, is extra.",
  ]
  expect corrections(rewritten("古", 3, [side, top]), named("古")) == [
    missing,
    "Your 4th stroke, a vertical, is extra.",
    "Your 5th stroke, a horizontal, is extra.",
  ]
  expect wrong_headings(rewritten("古", 3, [top, side]), named("古")) == [:strokes]
}

test "a broken corner in bright, child or boulder is one missing stroke and two extra ones" {
  for (id, at, pieces, stroke) in [
    ("明", 1, ["11,21 37,20", "37,20 37,72"], "Stroke 2, the turning stroke in “sun”,"),
    ("子", 0, ["25,14 74,12", "74,12 51,34"], "Stroke 1, the turning stroke,"),
    ("岩", 1, ["22,17 22,34", "22,34 77,33"], "Stroke 2, the turning stroke in “mountain”,"),
  ] {
    drawing = rewritten(id, at, pieces)
    told = corrections(drawing, named(id))
    expect told[0] == "{stroke} {lifted}" and told.size == 3
    expect told[1].starts_with("Your {at + 1}") and told[2].starts_with("Your {at + 2}")
    expect wrong_headings(drawing, named(id)) == [:strokes]
  }
}

fn strokes_of_kind(kind: Kind) -> List<(Character, Size)> {
  built_in.flat_map(character => {
    List
      .filled_by(character.strokes.size, at => Size(at))
      .filter(at => kind_of(character.strokes, at) == kind)
      .map(at => (character, at))
  })
}

fn expect_broken(drawing: [Line], character: Character, at: Size) {
  expected: List<Fault> = [:missing(at), :extra(at), :extra(at + 1)]
  expect (character.id, faults(mark(drawing, character))) == (character.id, expected)
}

test "any two strokes that make a turning one are extra, and it's missing, and that's all" {
  set_time_limit(120s)
  expect strokes_of_kind(:turning).size > 40
  for (character, at) in strokes_of_kind(:turning) {
    line = character.strokes[at]
    [first, second] = at_the_corner(line) else panic("there are two pieces")
    ways: List<List<Line>> = [
      [first, second],
      [second, first],
      [first, second.reversed()],
      [first.reversed(), second],
      [portion(line, 0, 30), portion(line, 30, 100)],
      [portion(line, 0, 75), portion(line, 75, 100)],
    ]

    for pieces in ways {
      expect_broken(replaced(character.strokes, at, pieces), character, at)
    }
  }
}

test "a broken corner is only missing and extra in a shaky hand, and for a tutor's model" {
  set_time_limit(120s)
  for (character, at) in strokes_of_kind(:turning) {
    drawing = replaced(character.strokes, at, at_the_corner(character.strokes[at]))
    expect_broken(drawing, by_a_tutor(character), at)
    for seed in 0..8 { expect_broken(handwritten(drawing, seed), character, at) }
  }
}

test "every corner of a character can be broken at once" {
  drawing =
    model_of("品").flat_map(line => if line.size > 2 { at_the_corner(line) } else { [line] })
  found = mark(drawing, named("品"))
  expect (found.missing, found.extra.sorted()) == ([1, 4, 7], [1, 2, 5, 6, 9, 10])
  expect wrong_headings(drawing, named("品")) == [:strokes]
}

test "a piece doesn't stand in for another stroke that's missing" {
  broken = replaced(model_of("計"), 5, at_the_corner(model_of("計")[5]))
  for at in 0..5 {
    expected: List<Fault> = [:missing(at), :missing(5), :extra(4), :extra(5)]
    expect faults(mark(without(broken, at), named("計"))) == expected
  }
}

test "a hooked stroke's separate hook is just extra" {
  for (character, at) in strokes_of_kind(:hooked) {
    drawing = replaced(character.strokes, at, at_the_corner(character.strokes[at]))
    expect (character.id, faults(mark(drawing, character))) == (character.id, [Fault.extra(at + 1)])
  }
}

test "a real gap, a part that stands apart and a wrong order are corrected beside a broken corner" {
  [bar, stem, left, top, side, _] =
    rewritten("古", 3, ["26,57 76,56", "76,56 71,90"]) else panic("that's six strokes")
  expect corrections([bar, stem, left, top, side] + strokes(["29,88 52,88"]), named("古"))[3..]
    == ["Stroke 5, the horizontal in “mouth”, should meet stroke 4."]
  expect corrections([stem, bar, left, top, side] + model_of("古")[4..], named("古"))[3..]
    == ["Stroke 2, the vertical in “ten”, came too early. It goes after stroke 1."]

  broken = rewritten("明", 1, ["11,21 37,20", "37,20 37,72"])
  drawing = broken[..5] + broken[5..].map(line => shifted(line, 350, 0))
  expect corrections(drawing, named("明"))[3..] == ["The parts “sun” and “moon” are too far apart."]
}

test "a stray dot at the end of a turning stroke doesn't break it" {
  for (character, at) in strokes_of_kind(:turning) {
    var drawing = handwritten(character.strokes, at)
    end = drawing[at][drawing[at].size - 1]
    drawing.push([end] + shifted([end], 40, 40))
    expect (character.id, faults(mark(drawing, character)))
      == (character.id, [Fault.extra(drawing.size - 1)])
  }
}

test "a broken corner, a backward stroke and one that's gone over are each corrected, in order" {
  broken = rewritten("古", 3, ["26,57 76,56", "76,56 71,90"])
  drawing = replaced(broken, 1, [broken[1].reversed()]) + broken[..1]
  expect corrections(drawing, named("古")) == [
    "Stroke 4, the turning stroke in “mouth”, {lifted}",
    "Your 4th stroke, a horizontal, is extra.",
    "Your 5th stroke, a vertical, is extra.",
    "Your 7th stroke, a horizontal, is extra.",
    "Stroke 2, the vertical in “ten”, was drawn backward. It runs from top to bottom.",
  ]
  expect wrong_headings(drawing, named("古")) == [:strokes, :direction]
  expect blamed(drawing, named("古")) == ["ten", "mouth"]
}
