import ../characters/catalog { built_in }
import ../marking/hand { by_a_tutor, model_of, named, strokes, without }
import ./red_pen { corrections }
import ./stroke_kind { Kind }

fn kinds(id: Str) -> List<Text> {
  List.filled_by(model_of(id).size, at => kind_of(model_of(id), at).label)
}

test "strokes are called what a teacher would call them" {
  expect kinds("木") == ["horizontal", "vertical", "left sweep", "right sweep"]
  expect kinds("口") == ["vertical", "turning stroke", "horizontal"]
  expect kinds("子") == ["turning stroke", "hooked stroke", "horizontal"]
  expect kinds("村")[3..] == ["dot", "horizontal", "hooked stroke", "dot"]
  expect kinds("人") == ["left sweep", "right sweep"]
}

// Each stroke of this kind, as its character and its number.
fn all_of_kind(kind: Kind, characters: [Character]) -> List<Text> {
  characters.flat_map(character => {
    List
      .filled_by(character.strokes.size, at => Size(at))
      .filter(at => kind_of(character.strokes, at) == kind)
      .map(at => "{character.id}{at + 1}")
  })
}

test "these are all the dots and all the right sweeps, and a tutor's hand doesn't swap them" {
  dots = "火1 下3 白1 林4 名3 村4 村7 言1 畑2 畑4 計1 時10 校4 校7 校8 森8 ツ1 ツ2"
  sweeps = "木4 人2 本4 休6 大3 火4 文4 林8 体6 分2 天4 未5 末5 校10 森4 森12 ト2 メ2 マ2"
  expect all_of_kind(:dot, built_in).join(" ") == dots
  expect all_of_kind(:right_sweep, built_in).join(" ") == sweeps

  tutors = all_of_kind(:right_sweep, built_in.map(by_a_tutor))
  expect sweeps.words().list().all(one => tutors.has(one))
  expect not dots.words().list().any(one => tutors.has(one))
}

test "a missing stroke is named with its part, and an extra one by when it was drawn" {
  expect corrections(without(model_of("休"), 4), named("休"))
    == ["Stroke 5, the left sweep in “tree”, is missing."]
  expect corrections(without(model_of("岩"), 7), named("岩"))
    == ["Stroke 8, the horizontal in “mouth”, is missing."]
  expect corrections(model_of("本"), named("木")) == ["Your 5th stroke, a horizontal, is extra."]
}

test "a missing dot is called a dot, and a small sweep is still a sweep" {
  expect corrections(without(model_of("ツ"), 1), named("ツ")) == ["Stroke 2, the dot, is missing."]
  expect corrections(without(model_of("下"), 2), named("下")) == ["Stroke 3, the dot, is missing."]
  expect corrections(without(model_of("森"), 11), named("森"))
    == ["Stroke 12, the right sweep in “tree”, is missing."]
}

test "a corner that's written as two strokes is explained" {
  expect corrections(
    strokes(["30,30 30,70", "30,30 70,30", "70,30 70,70", "30,70 70,70"]),
    named("口"),
  )
    == [
      "Stroke 2, the turning stroke, is missing. It turns without lifting the pen.",
      "Your 2nd stroke, a horizontal, is extra.",
      "Your 3rd stroke, a vertical, is extra.",
    ]
}

test "a correction says what to do instead" {
  [a, b, c, d] = model_of("木") else panic("a tree has four strokes")
  expect corrections([b, a, c, d], named("木"))
    == ["Stroke 2, the vertical, came too early. It goes after stroke 1."]
  expect corrections([b, c, d, a], named("木"))
    == ["Stroke 1, the horizontal, came too late. It goes before stroke 2."]
  expect corrections([a.reversed(), b, c.reversed(), d], named("木")) == [
    "Stroke 1, the horizontal, was drawn backward. It runs from left to right.",
    "Stroke 3, the left sweep, was drawn backward. It runs from top right to bottom left.",
  ]
  expect corrections(strokes(["33,32 67,32"]) + [b, c, d], named("木"))
    == ["Stroke 1, the horizontal, is too short."]
}

expect [1, 2, 3, 4, 11, 12, 13, 21, 22].map(ordinal).join(" ")
  == "1st 2nd 3rd 4th 11th 12th 13th 21st 22nd"
