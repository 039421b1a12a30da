import ../characters/catalog { built_in }
import ../review/fault { verdict }
import ../review/red_pen { corrections, wrong_headings }
import ./hand { by_a_tutor, handwritten, model_of, named, portion, strokes }
import ./mark { mark }

// `sequence` has the model's strokes as they were drawn.
fn slips(sequence: [Size]) -> List<(Size, Size)> {
  pairs = List.filled_by(sequence.size, drawn => Pair { drawn, model: sequence[drawn] })
  misordered(pairs.sorted_by(pair => pair.model)).map(slip => (slip.stroke, slip.other))
}

expect slips([]) == []
expect slips([0, 2, 5]) == []

test "of two strokes that are swapped, the one that came early is blamed" {
  expect slips([0, 2, 1, 3]) == [(2, 1)]
}

test "one stroke that's far out of turn is one mistake" {
  expect slips([4, 0, 1, 2, 3]) == [(4, 3)]
  expect slips([1, 2, 3, 4, 0]) == [(0, 1)]
}

test "when two parts are swapped, the shorter is blamed" {
  expect slips([2, 3, 4, 5, 0, 1]).sorted() == [(0, 2), (1, 2)]
}

// What's said of the model's own strokes, drawn in this order and counted from 1.
fn told(id: Str, numbers: [Int]) -> List<Text> {
  corrections(numbers.map(number => model_of(id)[number - 1]), named(id))
}

test "a stroke that came too early goes after the last one that it skipped" {
  bar = "Stroke 3, the horizontal, came too early. It goes after stroke 2."
  expect told("女", [3, 1, 2]) == [bar] and told("女", [1, 3, 2]) == [bar]
  expect told("目", [1, 2, 5, 3, 4])
    == ["Stroke 5, the horizontal, came too early. It goes after stroke 4."]
}

test "a stroke that came too late goes before the first one that it let pass" {
  expect told("田", [1, 2, 4, 5, 3])
    == ["Stroke 3, the vertical, came too late. It goes before stroke 4."]
}

test "the strokes of a part that's out of turn are all sent to the same place" {
  expect told("男", [6, 7, 1, 2, 3, 4, 5]) == [
    "Stroke 6, the turning stroke in “power”, came too early. It goes after stroke 5.",
    "Stroke 7, the left sweep in “power”, came too early. It goes after stroke 5.",
  ]
  expect told("休", [3, 4, 5, 6, 1, 2]) == [
    "Stroke 1, the left sweep in “person”, came too late. It goes before stroke 3.",
    "Stroke 2, the vertical in “person”, came too late. It goes before stroke 3.",
  ]
}

test "a stroke that's out of turn itself can be the place for another" {
  expect told("三", [3, 2, 1]) == [
    "Stroke 2, the horizontal, came too early. It goes after stroke 1.",
    "Stroke 3, the horizontal, came too early. It goes after stroke 2.",
  ]
}

test "a missing stroke is never the place" {
  expect told("男", [6, 1, 2, 3, 4, 7]) == [
    "Stroke 5, the horizontal in “field”, is missing.",
    "Stroke 6, the turning stroke in “power”, came too early. It goes after stroke 4.",
  ]
}

test "wherever one stroke is moved, doing as its correction says gives the model's order" {
  set_time_limit(120s)
  for character in built_in + [by_a_tutor(named("森"))] {
    right = List.filled_by(character.strokes.size, at => Size(at))
    for from in right {
      for to in right {
        if from == to { continue }
        var sequence = copy right
        sequence.insert(to, sequence.remove(from))
        [slip] = mark(sequence.map(at => character.strokes[at]), character).misordered
          else panic("one stroke is one correction")
        sequence.retain(at => at != slip.stroke)
        place = sequence.find(slip.other) else panic("the place is a stroke that was drawn")
        sequence.insert(if slip.stroke > slip.other { place + 1 } else { place }, slip.stroke)
        expect (character.id, from, to, sequence) == (character.id, from, to, right)
      }
    }
  }
}

test "in any order, with any strokes left out, the nearest stroke passed is the place" (
  numbers: List<u8>,
) {
  var sequence = List<Size>()
  for number in numbers { sequence.push_unique(number % 12) }
  for (stroke, other) in slips(sequence) {
    turn = sequence.find(stroke) else panic("the stroke was drawn")
    if stroke > other {
      expect sequence[turn..].filter(later => later < stroke).max() == other
    } else {
      expect sequence[..turn].filter(earlier => earlier > stroke).min() == other
    }
  }
}

test "going over the bar of tree again isn't a wrong order, and hides no other" {
  [bar, again] = strokes(["17,35 83,34", "14,33 86,31"]) else panic("that's two strokes")
  [_, stem, left, right] = model_of("木") else panic("a tree has four strokes")
  said = corrections([bar, stem, left, right, again], named("木"))
  expect said.size == 1 and said[0].ends_with("stroke, a horizontal, is extra.")
  expect wrong_headings([bar, stem, left, right, again], named("木")) == [:strokes]
  expect corrections([bar, stem, right, left, again], named("木"))
    == [said[0], "Stroke 4, the right sweep, came too early. It goes after stroke 3."]
}

test "whichever stroke she goes over, in a shaky hand or to make it longer, the order isn't wrong" {
  set_time_limit(120s)
  var misjudged = List<(Text, Int)>()
  for character in built_in {
    for at, line in character.strokes {
      var drawings = List.filled_by(3, seed => handwritten(character.strokes + [line], at + seed))
      drawings.push(character.strokes + [line.reversed()])
      drawings.push(character.strokes + [line])
      drawings[4][at] = portion(line, 0, 60)
      for drawing in drawings {
        found = mark(drawing, character)
        if found.extra.size != 1 or not found.misordered.is_empty() {
          misjudged.push((character.id, at))
        }
      }
    }
  }

  expect (misjudged.size, misjudged) == (0, [])
}

test "two other strokes that are swapped are still corrected, and just once" {
  set_time_limit(120s)
  for character in built_in {
    for at, line in character.strokes {
      others = List.filled_by(character.strokes.size, one => Size(one)).filter(one => one != at)
      [.., first, second] = others else continue
      var drawing = handwritten(character.strokes + [line], at)
      drawing.swap(first, second)
      expect (character.id, at, mark(drawing, character).misordered)
        == (character.id, at, [Misorder { stroke: second, other: first }])
    }
  }
}

test "a dot on a stroke, or a stroke across it, doesn't excuse its order" {
  [bar, stem, left, right] = model_of("木") else panic("a tree has four strokes")
  for stray in strokes(["20,33 26,33", "22,12 22,52"]) {
    expect mark([stem, left, right, bar, stray], named("木")).misordered
      == [Misorder { stroke: 0, other: 1 }]
  }
}

test "there's no order to judge if one of two strokes has been gone over" {
  [bar, stem] = model_of("十") else panic("a ten has two strokes")
  expect verdict(mark([stem, bar, bar], named("十")), :order) == :unjudged
}
