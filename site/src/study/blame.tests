import ../characters/catalog { built_in }
import ../marking/hand { by_a_tutor, handwritten, model_of, named, shifted, strokes, without }
import ../marking/ink { Point }
import ../review/red_pen

fn blamed(drawing: [Line], id: Str) -> List<Text> { red_pen.blamed(drawing, named(id)) }

test "only the part with the mistake is blamed" {
  expect blamed(model_of("休"), "休") == []
  expect blamed(without(model_of("休"), 0), "休") == ["person"]
  expect blamed(without(model_of("休"), 4), "休") == ["tree"]
  expect blamed(model_of("休").map(line => line.reversed()), "休") == ["person", "tree"]
  expect blamed(without(model_of("白"), 0), "白") == []
}

test "a part inside a part is blamed along with it" {
  expect blamed(without(model_of("岩"), 7), "岩") == ["stone", "mouth"]
}

test "an extra stroke is blamed on the part that it's in" {
  expect blamed(model_of("明") + strokes(["11,32 36,32"]), "明") == ["sun"]
  expect blamed(model_of("明") + strokes(["5,88 12,95"]), "明") == []
  expect blamed(model_of("口") + strokes(["5,88 12,95"]), "口") == ["mouth"]
}

test "a dot in the middle of any part is blamed on the parts that it's in, and on no others" {
  var tried = 0
  for character in built_in {
    for part in character.parts {
      box = bounds(part.strokes.map(at => character.strokes[at]))
      spot = Point { x: (box.left + box.right) / 2, y: (box.top + box.bottom) / 2 }
      dot: Line = [Point { x: spot.x - 8, y: spot.y - 8 }, Point { x: spot.x + 8, y: spot.y + 8 }]
      var around = List<Text>()
      for other in character.parts {
        if bounds(other.strokes.map(at => character.strokes[at])).holds(spot) {
          around.push_unique(other.name)
        }
      }

      expect (character.id, blamed(character.strokes + [dot], character.id))
        == (character.id, around)
      if around.size < character.part_names().size { tried += 1 }
    }
  }

  expect tried > 30
}

test "going over a stroke again counts against its part, even at the part's edge" {
  again = shifted(model_of("明")[0], -15, 0)
  expect blamed(model_of("明") + [again], "明") == ["sun"]
}

test "any stroke that's written twice counts against its own parts, and no others" {
  set_time_limit(120s)
  var misblamed = List<(Text, Int)>()
  for original in built_in {
    for character in [copy original, by_a_tutor(original)] {
      for at in 0..character.strokes.size {
        own = character.parts.filter(part => part.strokes.has(Size(at))).map(part => part.name)
        for (dx, dy) in [(-20, -20), (20, 20)] {
          drawing = handwritten(character.strokes, at)
          twice = drawing + [shifted(drawing[at], dx, dy)]
          if red_pen.blamed(twice, character) != own { misblamed.push((character.id, at)) }
        }
      }
    }
  }

  expect misblamed == []
}

test "an extra stroke at the edge of a part gets the same blame in small writing and in large" {
  drawing = model_of("明") + strokes(["18,72 26,72"])
  small: List<Line> = drawing.map(line => line.map(p => Point { x: p.x / 5, y: p.y / 5 }))
  large: List<Line> = small.map(line => line.map(p => Point { x: 5 * p.x, y: 5 * p.y }))
  expect blamed(small, "明") == blamed(large, "明")
}
