import ../characters/catalog { built_in }
import ../characters/character { Model }
import ./hand { character_of, handwritten, model_of, named, strokes, without }
import ./ink { Point }

fn in_order(count: Size) -> List<Pair> {
  List.filled_by(count, at => Pair { drawn: at, model: at })
}

test "every character's handwritten strokes find their own partners" {
  for character in built_in {
    for seed in 0..5 {
      found = mark(handwritten(character.strokes, seed), character)
      expect (character.id, found.pairs) == (character.id, in_order(character.strokes.size))
    }
  }
}

test "whichever stroke is left out, that's the one that's named" {
  for character in built_in {
    for at in 0..character.strokes.size {
      found = mark(without(handwritten(character.strokes, at), at), character)
      expect (character.id, found.missing, found.extra) == (character.id, [at], [])
    }
  }
}

test "a stray stroke far from the character is the only one that's named" {
  stray = strokes(["160,150 190,175"])
  for character in built_in {
    drawing = handwritten(character.strokes, 1)
    found = mark(drawing[..1] + stray + drawing[1..], character)
    expect (character.id, found.extra, found.missing) == (character.id, [1], [])
  }
}

test "half of a character, written large, is found in its half" {
  expect mark(model_of("木"), named("休")).missing == [0, 1]
  expect mark(model_of("月"), named("明")).missing == [0, 1, 2, 3]
}

test "a blank pad is missing every stroke, and so nearly is a speck" {
  expect mark([], named("口")).missing == [0, 1, 2]
  expect mark([[Point { x: 5, y: 5 }]], named("口")).missing.size >= 2
}

test "a tiny drawing in a corner gets the same mark as a large one" {
  large = strokes(["10,50 90,40", "50,10 60,90", "80,80 90,90"])
  tiny: List<Line> = large.map(line => line.map(p => Point { x: p.x / 20 + 940, y: p.y / 20 + 3 }))
  expect mark(tiny, named("十")) == mark(large, named("十"))
  expect mark(tiny, named("十")).extra == [2]
}

test "any scribble can be marked against any model" (drawing: List<Line>, model: Model) {
  found = mark(drawing, character_of(model))
  expect found.pairs.size + found.extra.size == drawing.size
  expect found.pairs.size + found.missing.size == model.size
  expect found.shape.placement.scale.x > 0.0 and found.shape.placement.scale.y > 0.0
}

test "any two strokes that are swapped are marked for order" {
  for character in built_in {
    for at in 1..character.strokes.size {
      var drawing = handwritten(character.strokes, at)
      drawing.swap(at - 1, at)
      found = mark(drawing, character)
      expect (character.id, found.misordered)
        == (character.id, [Misorder { stroke: at, other: at - 1 }])
    }
  }
}

test "any stroke that's drawn from the wrong end is marked for direction, and not for order" {
  for character in built_in {
    for at in 0..character.strokes.size {
      var drawing = handwritten(character.strokes, at)
      drawing[at] = drawing[at].reversed()
      found = mark(drawing, character)
      expect (character.id, found.backward, found.misordered) == (character.id, [at], [])
    }
  }
}

test "a missing or an extra stroke doesn't put the others out of order" {
  expect mark(without(model_of("木"), 1), named("木")).misordered == []
  expect mark(strokes(["80,5 90,15"]) + model_of("木"), named("木")).misordered == []
}
