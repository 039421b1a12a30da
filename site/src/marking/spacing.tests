import random
import ../characters/character { Character, Model, Part }
import ../review/red_pen { blamed, corrections, wrong_headings }
import ./frame { framed }
import ./hand { Compound, by_a_tutor, character_of, handwritten, named, shifted, strokes, without }
import ./ink { Line, bounds }
import ./mark { mark }
import ./shape { has_wide_gap }

// Moves some strokes by these percentages of the model's longer side.
fn moved(
  drawing: [Line],
  character: Character,
  chosen: [Size],
  right: Int,
  down: Int,
) -> List<Line> {
  side = bounds(character.strokes).extent()
  List.filled_by(drawing.size, at => {
    if chosen.has(at) {
      shifted(drawing[at], side * right / 100, side * down / 100)
    } else {
      drawing[at]
    }
  })
}

fn spread(id: Str, part: Str, right: Int, down: Int) -> List<Line> {
  moved(named(id).strokes, named(id), named(id).strokes_of(part), right, down)
}

test "sun beside moon doesn't pass for bright" {
  drawing = spread("明", "moon", 35, 0)
  expect corrections(drawing, named("明")) == ["The parts “sun” and “moon” are too far apart."]
  expect wrong_headings(drawing, named("明")) == [:shape] and blamed(drawing, named("明")) == []
  expect corrections(spread("明", "moon", 10, 0), named("明")) == []
}

test "a right stroke isn't called too short because its part stands apart" {
  drawing = strokes([
    "22,20 15,38 4,52", "15,40 15,80", "50,37 90,36", "70,20 70,80", "69,38 61,57 48,70",
    "71,38 79,57 92,69",
  ])
  expect corrections(drawing, named("休")) == ["The parts “person” and “tree” are too far apart."]
  expect blamed(drawing, named("休")) == []
  closer = drawing[..2] + drawing[2..].map(line => shifted(line, -240, 0))
  expect corrections(closer, named("休")) == []
}

test "field above power doesn't pass for man, in either order" {
  drawing = spread("男", "power", 0, 35)
  apart = "The parts “field” and “power” are too far apart."
  expect corrections(drawing, named("男")) == [apart]
  swapped = drawing[5..] + drawing[..5]
  expect wrong_headings(swapped, named("男")) == [:order, :shape]
  expect corrections(swapped, named("男")).filter(one => not one.contains("came too")) == [apart]
}

// Every part that stands to one side in a built-in character: its strokes, counted from 1, the way
// that leads away from the rest, and the names in the correction.
const layouts = [
  ("休", 1, 2, -1, 0, "person tree"),
  ("明", 1, 4, -1, 0, "sun moon"),
  ("男", 6, 7, 0, 1, "field power"),
  ("好", 4, 6, 1, 0, "woman child"),
  ("文", 1, 2, 0, -1, "lid"),
  ("字", 1, 3, 0, -1, "roof child"),
  ("石", 3, 5, 0, 1, "mouth"),
  ("石", 3, 5, 1, 0, "mouth"),
  ("右", 3, 5, 0, 1, "mouth"),
  ("古", 3, 5, 0, 1, "ten mouth"),
  ("早", 5, 6, 0, 1, "sun ten"),
  ("白", 2, 5, 0, 1, "sun"),
  ("林", 5, 8, 1, 0, "tree tree"),
  ("体", 1, 2, -1, 0, "person root"),
  ("分", 3, 4, 0, 1, "sword"),
  ("天", 2, 4, 0, 1, "big"),
  ("安", 4, 6, 0, 1, "roof woman"),
  ("名", 4, 6, 0, 1, "mouth"),
  ("名", 4, 6, 1, 0, "mouth"),
  ("加", 3, 5, 1, 0, "power mouth"),
  ("仕", 3, 5, 1, 0, "person samurai"),
  ("見", 1, 5, 0, -1, "eye"),
  ("村", 5, 7, 1, 0, "tree inch"),
  ("言", 5, 7, 0, 1, "mouth"),
  ("畑", 5, 9, 1, 0, "fire field"),
  ("岩", 4, 8, 0, 1, "mountain stone"),
  ("岩", 6, 8, 0, 1, "mouth"),
  ("品", 1, 3, 0, -1, "mouth"),
  ("品", 4, 6, -1, 0, "mouth"),
  ("品", 7, 9, 1, 0, "mouth"),
  ("計", 8, 9, 1, 0, "speech ten"),
  ("計", 5, 7, 0, 1, "mouth"),
  ("時", 1, 4, -1, 0, "sun"),
  ("時", 5, 7, 0, -1, "earth"),
  ("時", 8, 10, 0, 1, "inch"),
  ("校", 1, 4, -1, 0, "tree"),
  ("校", 5, 6, 0, -1, "lid"),
  ("森", 1, 4, 0, -1, "tree"),
  ("森", 5, 8, -1, 0, "tree"),
  ("森", 9, 12, 1, 0, "tree"),
]

type Layout { character: Character, part: List<Size>, right: Int, down: Int, correction: Text }

fn all_layouts() -> List<Layout> {
  layouts.map(((id, first, last, right, down, names)) => Layout {
    character: named(id),
    part: List.filled_by(last - first + 1, at => first - 1 + at),
    right,
    down,
    correction: match names.cut(' ') {
      (name, none) => "The part “{name}” is too far from the rest of the character."
      (name, some(other)) if name == other => "The two “{name}” parts are too far apart."
      (name, some(other)) => "The parts “{name}” and “{other}” are too far apart."
    },
  })
}

fn Layout.spread(self, drawing: [Line], percent: Int) -> List<Line> {
  moved(drawing, @character, @part, @right * percent, @down * percent)
}

test "a part that's a third or more too far away gets that one correction, and no blame" {
  set_time_limit(120s)
  for layout in all_layouts() {
    for character in [copy layout.character, by_a_tutor(layout.character)] {
      for percent in [34, 50, 100, 300] {
        drawing = Layout { ..layout, character }.spread(character.strokes, percent)
        expect (character.id, percent, corrections(drawing, character))
          == (character.id, percent, [layout.correction])
        expect blamed(drawing, character) == []
      }
    }
  }
}

test "a tenth passes, and so does a twentieth in a shaky hand, where two fifths get the correction" {
  set_time_limit(120s)
  for layout in all_layouts() {
    character = layout.character
    expect corrections(layout.spread(character.strokes, 10), character) == []
    for seed in 0..4 {
      drawing = handwritten(character.strokes, seed)
      expect (character.id, seed, corrections(layout.spread(drawing, 5), character))
        == (character.id, seed, [])
      for percent in [40, 60] {
        expect (character.id, seed, corrections(layout.spread(drawing, percent), character))
          == (character.id, seed, [layout.correction])
      }
    }
  }
}

test "no gap between parts, of any width, gets two corrections or faults a stroke's own shape" {
  set_time_limit(120s)
  for layout in all_layouts() {
    for percent in 12..34 by 2 {
      told = corrections(layout.spread(layout.character.strokes, percent), layout.character)
      is_fair = told.is_empty() or told == [layout.correction]
      expect (layout.character.id, percent, is_fair) == (layout.character.id, percent, true)
    }
  }
}

test "parts that stand apart are found whatever the order and direction of the strokes" {
  var rng = random.new(7)
  for layout in all_layouts() {
    var drawing: List<Line> =
      layout.spread(layout.character.strokes, 35).map(line => line.reversed())
    rng.shuffle(edit drawing)
    told = corrections(drawing, layout.character)
    expect told.filter(one => not one.contains("came too") and not one.contains("backward"))
      == [layout.correction]
  }
}

test "a mistake within a part that stands apart is still corrected, and blamed on that part" {
  apart = "The parts “sun” and “moon” are too far apart."
  for percent in [35, 150] {
    drawing = spread("明", "moon", percent, 0)
    expect corrections(without(drawing, 6), named("明"))
      == ["Stroke 7, the horizontal in “moon”, is missing.", apart]
    expect blamed(without(drawing, 6), named("明")) == ["moon"]
    for (dot, part) in [
      ("20,28 26,36", "sun"),
      ("{65 + percent * 83 / 100},20 {71 + percent * 83 / 100},26", "moon"),
    ] {
      expect corrections(drawing + strokes([dot]), named("明"))
        == ["Your 9th stroke, a dot, is extra.", apart]
      expect blamed(drawing + strokes([dot]), named("明")) == [part]
    }
  }
}

test "two gaps get two corrections, and a part that's away on the slant gets one" {
  drawing = moved(spread("時", "sun", -35, 0), named("時"), [7, 8, 9], 0, 35)
  expect corrections(drawing, named("時")).sorted() == [
    "The part “inch” is too far from the rest of the character.",
    "The part “sun” is too far from the rest of the character.",
  ]
  expect corrections(spread("名", "mouth", 35, 35), named("名"))
    == ["The part “mouth” is too far from the rest of the character."]
}

test "parts that are crowded, or that cut through the rest, aren't said to be apart" {
  for layout in all_layouts() {
    told = corrections(layout.spread(layout.character.strokes, -25), layout.character)
    expect (layout.character.id, told.has(layout.correction)) == (layout.character.id, false)
  }

  expect corrections(moved(named("本").strokes, named("本"), [4], 0, 27), named("本"))
    == ["Stroke 5, the horizontal, should cut through stroke 2."]
}

test "a tutor's three parts in a row can come apart at either side, or at both" {
  row = Character {
    ..character_of(strokes([
      "10,20 10,80", "10,20 30,20 30,80", "10,80 30,80", "38,40 62,40", "50,10 50,90",
      "82,10 70,50", "78,30 92,88",
    ])),
    parts: [
      Part { name: "box", strokes: [0, 1, 2] },
      Part { name: "cross", strokes: [3, 4] },
      Part { name: "legs", strokes: [5, 6] },
    ],
  }

  box = "The part “box” is too far from the rest of the character."
  legs = "The part “legs” is too far from the rest of the character."
  for percent in [34, 60, 120] {
    left = moved(row.strokes, row, [0, 1, 2], -percent, 0)
    expect corrections(left, row) == [box]
    expect corrections(moved(row.strokes, row, [5, 6], percent, 0), row) == [legs]
    expect (percent, corrections(moved(left, row, [5, 6], percent, 0), row).sorted())
      == (percent, [box, legs])
  }
}

test "any scribble can be marked against any parts" (drawing: List<Line>, model: Model, cut: u8) {
  first = List.filled_by(Int(cut) % model.size + 1, at => Size(at))
  odd = Character { ..character_of(model), parts: [Part { name: "first", strokes: first }] }
  for character in [odd, all_layouts()[Int(cut) % layouts.size].character] {
    expect blamed(drawing, character).all(name => character.has_part(name))
    expect blamed(model, character).all(name => character.has_part(name))
  }
}

// As percentages of the model's longer side. A shaky hand can take back some of the gap itself.
type Wide = Int where 22 <= it <= 400
const shaky_allowance = 18

test "no two parts that are over a fifth too far apart are a clean copy" (
  compound: Compound,
  percent: Wide,
  seed: u16,
) {
  character = compound.character()
  expect corrections(character.strokes, character) == []
  (right, down) = if compound.is_stacked { (0, 1) } else { (1, 0) }
  layout = Layout { character, part: character.parts[1].strokes, right, down, correction: "" }
  layout.expect_corrected(percent, seed)
}

test "no built-in character whose part is over a fifth too far away is a clean copy" (
  which: u8,
  percent: Wide,
  seed: u16,
) {
  all_layouts()[Int(which) % layouts.size].expect_corrected(percent, seed)
}

fn Layout.expect_corrected(self, percent: Int, seed: Int) {
  steady = @spread(@character.strokes, percent)
  shaky = @spread(handwritten(@character.strokes, seed), percent + shaky_allowance)
  expect not mark(steady, @character).looks_right()
  expect not mark(shaky, @character).looks_right()
}

// Otherwise the claim on `mark` about wide gaps would be about nothing.
test "a wide gap is measured as one, and the model's own isn't" {
  for layout in all_layouts() {
    found = [0, 34].map(percent => {
      has_wide_gap(framed(layout.spread(layout.character.strokes, percent)), layout.character)
    })

    expect (layout.character.id, found) == (layout.character.id, [false, true])
  }

  expect has_wide_gap(framed(strokes(["40,15 35,58 10,86", "60,25 70,62 91,86"])), named("人"))
}
