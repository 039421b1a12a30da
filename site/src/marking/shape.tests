import random
import ../characters/catalog { built_in }
import ./flaw { Flaw }
import ./hand { handwritten, model_of, named, rewritten, strokes, without }
import ./ink { Line, Point }
import ./mark { mark }

fn flaws(drawing: [Line], id: Str) -> List<(Size, Flaw)> {
  mark(drawing, named(id)).shape.misshapen.map(found => (found.stroke, found.flaw))
}

// The character, with one stroke written otherwise.
fn flaws_with(id: Str, at: Int, notation: Str) -> List<(Size, Flaw)> {
  flaws(rewritten(id, at, [notation]), id)
}

test "ordinary handwriting is marked perfect" {
  var refused = List<(Text, Int, List<Misshape>)>()
  for character in built_in {
    for seed in 0..20 {
      found = mark(handwritten(character.strokes, seed), character)
      if not found.is_perfect() { refused.push((character.id, seed, found.shape.misshapen)) }
    }
  }

  expect refused == []
}

// These were written out apart from the models, with a beginner's square corners and straight
// sweeps.
const plain_writing = [
  ("口", "30,25 30,75 | 30,25 70,25 70,75 | 30,75 70,75"),
  ("人", "50,15 15,85 | 45,35 85,85"),
  ("木", "15,30 85,30 | 50,10 50,90 | 50,30 15,90 | 50,30 85,90"),
  ("川", "25,15 25,85 | 50,15 50,85 | 75,15 75,85"),
  ("三", "25,30 75,30 | 30,50 70,50 | 15,70 85,70"),
  ("十", "17,52 15,50 85,50 83,47 | 47,13 50,15 50,85 53,82"),
  ("火", "22,30 32,48 | 78,30 66,48 | 50,12 50,50 15,88 | 50,50 85,88"),
  ("女", "45,10 28,60 80,88 | 68,38 ~60,75 20,90 | 12,38 88,38"),
  ("力", "20,35 78,35 72,85 60,80 | 48,12 45,50 18,88"),
  ("文", "47,8 53,22 | 15,28 85,28 | 70,30 18,88 | 30,30 84,88"),
  ("休", "35,15 10,50 | 24,33 24,88 | 42,35 92,35 | 67,12 67,88 | 67,35 42,72 | 67,35 92,72"),
  (
    "言",
    "45,5 55,15 | 15,22 85,22 | 30,36 70,36 | 30,50 70,50 | 30,64 30,90 | 30,64 70,64 70,90 | 30,90 70,90",
  ),
]

test "plain writing that doesn't copy the model's hand is marked perfect" {
  for (id, notation) in plain_writing {
    drawing = strokes(notation.split('|').list())
    expect (id, mark(drawing, named(id)).is_perfect()) == (id, true)
  }
}

test "no character passes for another" {
  set_time_limit(120s)
  for asked in built_in {
    for written in built_in {
      if written.id == asked.id or written.strokes.size != asked.strokes.size { continue }
      found = mark(handwritten(written.strokes, 3), asked)
      expect (asked.id, written.id, found.looks_right()) == (asked.id, written.id, false)
    }
  }
}

test "neither order nor direction ever costs a mark for shape" {
  var rng = random.new(7)
  for character in built_in {
    var drawing = handwritten(character.strokes, 2)
    rng.shuffle(edit drawing)
    expect mark(drawing, character).looks_right()
    expect mark(drawing.map(line => line.reversed()), character).looks_right()
  }
}

test "leaving a stroke out doesn't spoil the shape of the rest" {
  for character in built_in {
    for at in 0..character.strokes.size {
      found = mark(without(character.strokes, at), character)
      expect (character.id, found.shape.misshapen, found.shape.stretch) == (character.id, [], none)
    }
  }
}

test "a stroke is blamed for its own length, place, slope or bend" {
  expect flaws_with("木", 0, "33,32 67,32") == [(0, :too_short)]
  expect flaws_with("正", 2, "53,50 100,49") == [(2, :too_long)]
  expect flaws_with("正", 2, "53,31 80,30") == [(2, :too_far(:high))]
  expect flaws_with("正", 2, "53,68 80,67") == [(2, :too_far(:low))]
  expect flaws_with("正", 3, "9,44 9,85") == [(3, :too_far(:left))]
  expect flaws_with("下", 2, "76,40 ~88,46 97,57") == [(2, :too_far(:right))]
  expect flaws_with("正", 0, "20,28 82,0") == [(0, :wrong_slope)]
  expect flaws_with("口", 1, "21,29 ~66,36 74,76") == [(1, :wrong_bend)]
}

test "a diagonal in place of a corner is another stroke altogether" {
  found = mark(strokes(["20,27 25,78", "21,29 74,76", "25,73 75,72"]), named("口"))
  expect (found.extra, found.missing) == ([1], [1])
}

test "look-alikes are told apart by which bar is longer" {
  expect flaws(model_of("士"), "土").has((2, :should_be_longer_than(0)))
  expect flaws(model_of("未"), "末").has((0, :should_be_longer_than(1)))
  expect flaws(strokes(["18,45 83,43", "50,12 50,83", "20,85 80,83"]), "土")
    == [(2, :should_be_longer_than(0))]
}

test "look-alikes are told apart by what sticks out" {
  expect flaws(model_of("刀"), "力").has((1, :should_cross(0)))
  expect flaws(model_of("力"), "刀").has((1, :should_not_cross(0)))
  expect flaws_with("田", 2, "50,8 50,78") == [(2, :should_not_cross(1))]
  expect flaws_with("田", 2, "50,20 50,83") == []
}

test "a hook may be left off, and a sweep may be straight" {
  expect flaws_with("月", 1, "33,13 74,11 74,92") == []
  expect flaws_with("子", 1, "50,34 ~57,64 51,92") == []
  expect flaws_with("木", 2, "48,34 10,79") == []
}

test "a character that's stretched is told so once, and its strokes aren't blamed" {
  wide: List<Line> = model_of("日").map(line => line.map(p => Point { x: 2 * p.x, y: p.y }))
  expect (mark(wide, named("日")).shape.stretch, flaws(wide, "日")) == (:too_wide, [])
  tall: List<Line> = model_of("休").map(line => line.map(p => Point { x: p.x, y: 2 * p.y }))
  expect (mark(tall, named("休")).shape.stretch, flaws(tall, "休")) == (:too_narrow, [])
}

test "bars of the wrong lengths aren't taken for a stretched character" {
  expect mark(handwritten(model_of("士"), 1), named("土")).shape.stretch is none
}
