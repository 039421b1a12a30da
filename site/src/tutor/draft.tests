import ../characters/catalog { built_in }
import ../marking/hand { handwritten, model_of }
import ../marking/ink { Point, bounds }
import ../marking/mark { mark }

fn drawn(strokes: [Line]) -> Draft {
  var draft = Draft("new")
  for line in strokes { draft.add_stroke(line) }
  (draft.meaning, draft.reading) = ("apricot", "anzu")
  draft
}

test "a tutor's own drawing, and the learner's copy of it, are clean copies" {
  for character in built_in {
    drawing = handwritten(character.strokes, 4)
    model = drawn(drawing).finish(built_in)
    expect mark(drawing, model).is_perfect()
      and mark(handwritten(model.strokes, 5), model).is_perfect()
  }
}

test "a small, shaky stroke becomes a full-sized, straight one" {
  shaky: Line = List.filled_by(401, i => Point { x: 500 + i, y: 100 + i % 2 })
  model = drawn([shaky]).finish([]).strokes
  expect model[0].size == 2 and bounds(model).left == 90 and bounds(model).right == 910
}

test "a draft isn't finished until it can be asked for" {
  expect Draft("new").finish([]) fails Problem.no_strokes
  var draft = drawn(model_of("十"))
  draft.meaning = "\u{3000}"
  expect draft.finish([]) fails Problem.no_meaning
  (draft.meaning, draft.reading) = (" Tree", "")
  expect draft.finish([]) fails Problem.no_reading
  draft.reading = "ki · moku"
  expect draft.finish(built_in) fails Problem.same_prompt
  draft.add_part(" ", [])
  expect draft.finish([]) fails Problem.unnamed_part
  draft.rename_part(0, "Ten ")
  expect draft.finish([]) fails Problem.empty_part
  draft.toggle(0, 1)
  draft.toggle(0, 0)
  expect draft.finish([]).parts == [Part { name: "ten", strokes: [0, 1] }]
}

test "a character that's being changed doesn't clash with itself" {
  expect Draft.of(built_in[0]).finish(built_in) succeeds
}

test "undoing a stroke takes it out of its parts" {
  var draft = drawn(model_of("本"))
  draft.add_part("tree", [0, 1, 2, 3])
  draft.add_part("bar", [4])
  draft.truncate(3)
  expect draft.parts == [Part { name: "tree", strokes: [0, 1, 2] }]
}

test "a name is the same however a Japanese keyboard has typed it" {
  var draft = drawn(model_of("木"))
  draft.add_part("Ｔｒｅｅ", [0, 1, 2, 3])
  expect draft.finish(built_in).has_part("tree")
  expect part_name("ｷﾍﾝ") == part_name("キヘン") and part_name("は\u{3099}") == part_name("ば")
  (draft.meaning, draft.reading) = ("ｔｒｅｅ", "ki　·　MOKU")
  expect draft.finish(built_in) fails Problem.same_prompt
}

test "a stray stroke that's undone leaves a saved character's strokes as they were" {
  saved = drawn(handwritten(model_of("子"), 4)).finish([])
  var draft = Draft.of(saved)
  draft.add_stroke([Point { x: 500, y: 500 }])
  draft.truncate(saved.strokes.size)
  expect draft.finish([]) == saved
}

type PadStep = stray | undo | put_back

test "a character is saved with the same strokes whenever the pad has them, and else tidied" (
  which: u8,
  steps: List<PadStep>,
) {
  saved = drawn(handwritten(built_in[Int(which) % built_in.size].strokes, 4)).finish([])
  var draft = Draft.of(saved)
  for step in steps {
    count = draft.strokes.size
    match step {
      :stray => draft.add_stroke([Point { x: 500, y: 500 }])
      :undo => if count > 1 { draft.truncate(count - 1) }
      :put_back => if saved.strokes.get(count) is some(line) { draft.add_stroke(line) }
    }

    wanted = if draft.strokes == saved.strokes { saved.strokes } else { tidied(draft.strokes) }
    expect draft.finish([]).strokes == wanted
  }
}
