import ../characters/catalog { built_in }
import ../marking/hand { handwritten, model_of }

// The character itself is left out of the library, as a tutor's new one would be.
fn spotted(id: Str, named: [Part] = []) -> List<(Text, List<Size>)> {
  others = built_in.filter(other => other.id != id)
  suggested_parts(handwritten(model_of(id), 1), named, others)
    .map(part => (part.name, part.strokes))
}

test "parts are found however they've been squeezed" {
  expect spotted("休") == [("person", [0, 1]), ("tree", [2, 3, 4, 5])]
  expect spotted("男") == [("field", [0, 1, 2, 3, 4]), ("power", [5, 6])]
  expect spotted("明") == [("sun", [0, 1, 2, 3]), ("moon", [4, 5, 6, 7])]
  expect spotted("品") == [("mouth", [0, 1, 2]), ("mouth", [3, 4, 5]), ("mouth", [6, 7, 8])]
}

test "nothing is suggested where there's no known part, or where one has been named" {
  expect spotted("川") == [] and spotted("三") == []
  expect spotted("休", named: [Part { name: "wood", strokes: [2] }]) == [("person", [0, 1])]
  expect suggested_parts([], [], built_in) == []
}
