import ../marking/hand { named }

// These are the counts that a dictionary gives.
const by_stroke_count = [
  (2, "人十力刀トルメイマ"),
  (3, "口三川山土士大女子上下ツキ"),
  (4, "木日月火文中分天"),
  (5, "本田正目石右古白未末加仕"),
  (6, "休好字早安名"),
  (7, "男体見村言"),
  (8, "明林岩"),
  (9, "畑品計"),
  (10, "時校"),
  (12, "森"),
]

test "every character has as many strokes as the dictionary says" {
  for (count, ids) in by_stroke_count {
    for id in ids.chars { expect named("{id}").strokes.size == count }
  }

  expect by_stroke_count.sum(((_, ids)) => ids.char_count()) == built_in.size
}

test "the katakana come last" {
  expect built_in[55..].map(character => character.id).join("") == "トルツメイキマ"
}

test "no two characters have the same prompt" {
  expect Set.of(built_in.map(character => character.meaning)).size == built_in.size
}

test "every part is shared by at least two characters" {
  for character in built_in {
    for name in character.part_names() { expect built_in.count(other => other.has_part(name)) >= 2 }
  }
}

test "a part's strokes are counted from the start of the whole character" {
  expect named("休").strokes_of("tree") == [2, 3, 4, 5]
  expect named("岩").strokes_of("mouth") == [5, 6, 7]
  expect named("林").part_names() == ["tree"]
  expect named("林").strokes_of("tree") == [0, 1, 2, 3, 4, 5, 6, 7]
}
