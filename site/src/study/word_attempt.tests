import random
import ../marking/finger { Finger }
import ../marking/hand {
  at_the_corner, handwritten, model_of, replaced, rewritten, shifted, strokes, without,
}
import ../marking/ink { Point, bounds }
import ../marking/pointer { least_size_on, pad_point, steadied, tremor_on }
import ../review/wording
import ../words/setting { in_squares, in_turn, set, set_pieces, sized, word_named }
import ../words/vocabulary { supplied }
import ../words/wording as word_wording

fn checked(drawing: [Line], id: Str, way: Way = :across) -> WordAttempt {
  WordAttempt(drawing, word_named(id), way, 100, true)
}

// Each character's corrections, after its place in the word, and then the word's own.
fn told(drawing: [Line], id: Str, way: Way = :across) -> List<Text> {
  found = checked(drawing, id, way)
  var all = List<Text>()
  for at, attempt in found.attempts {
    for fault in faults(attempt.mark) {
      all.push("{at + 1}: {wording.describe(fault, attempt.character, found.pieces[at])}")
    }
  }

  all + found.own.map(fault => word_wording.describe(fault, found.word))
}

fn verdicts(found: WordAttempt) -> List<Verdict> { Aspect.all.map(aspect => found.verdict(aspect)) }

// The second drawing is moved to begin this far after the first.
fn beside(first: [Line], gap: Int, second: [Line]) -> List<Line> {
  first + second.map(line => shifted(line, bounds(first).right + gap - bounds(second).left, 0))
}

// A shaky hand spills out of its square, and so could run into the next character.
fn shaky_in_square(model: [Line], seed: Int) -> List<Line> {
  handwritten(model, seed)
    .map(line => line.map(p => Point { x: 100 + p.x * 4 / 5, y: 100 + p.y * 4 / 5 }))
}

test "every supplied word is clean when it's set, either way, and in a shaky hand" {
  for seed, word in supplied {
    for way in Way.all {
      shaky = in_squares(word.characters.map(one => shaky_in_square(one.strokes, seed)), way)
      expect (word.id, told(set(word.id, way), word.id, way)) == (word.id, [])
      expect (word.id, told(in_turn(shaky), word.id, way)) == (word.id, [])
    }
  }
}

test "every supplied word is clean through a phone's whole pixels, with a finger that rests" {
  for seed, word in supplied {
    for way in Way.all {
      drawing: List<Line> = Finger { size: 328, rest: 20 }.reports(set(word.id, way), seed)
        .map(pixels => {
          steadied(pixels.map(at => pad_point(at.x, at.y, 328.0, 328.0)), tremor_on(328.0))
        })

      found = WordAttempt(drawing, word, way, least_size_on(328.0), true)
      expect (word.id, way, found.correction_count()) == (word.id, way, 0)
    }
  }
}

test "the model that she can trace is a clean copy, and large enough for a phone" {
  for word in supplied {
    for way in Way.all {
      expect WordAttempt(word.written(way), word, way, 153, false).is_perfect()
    }
  }
}

test "a word that fills a phone's pad is never too small, whichever stroke is left out" {
  set_time_limit(120s)
  var refused = List<(Text, Way, Int)>()
  for word in supplied {
    for way in Way.all {
      for at in 0..word.written(way).size {
        drawing = without(word.written(way), at)
        found = WordAttempt(drawing, word, way, least_size_on(328.0), false) catch _ {
          refused.push((word.id, way, at))
          continue
        }

        expect found.verdict(:strokes) == :wrong
      }
    }
  }

  expect refused == []
}

test "a missing stroke is listed under its own character" {
  expect told(without(set("川口"), 5), "川口") == ["2: Stroke 3, the horizontal, is missing."]
  expect told(without(set("日本"), 4), "日本")
    == ["2: Stroke 1, the horizontal in “tree”, is missing."]
  for way in Way.all {
    found = checked(without(set("ママ", way), 3), "ママ", way)
    expect found.correction_count() == 1 and found.attempts[1].mark.missing == [1]
    expect verdicts(found) == [:wrong, :right, :right, :right]
  }
}

test "a broken corner in one character and a short stem in the next are each told to their own" {
  sun = replaced(model_of("日"), 1, at_the_corner(model_of("日")[1]))
  drawing = in_turn(in_squares([sun, rewritten("本", 1, ["50,8 50,71"])], :across))
  expect told(drawing, "日本") == [
    "1: Stroke 2, the turning stroke, is missing. It turns without lifting the pen.",
    "1: Your 2nd stroke, a horizontal, is extra.",
    "1: Your 3rd stroke, a vertical, is extra.",
    "2: Stroke 2, the vertical in “tree”, is too short.",
  ]
  expect verdicts(checked(drawing, "日本")) == [:wrong, :right, :right, :wrong]
}

test "an extra stroke is counted within its character" {
  expect told(set("日本") + strokes(["90,28 94,32"]), "日本")
    == ["2: Your 6th stroke, a dot, is extra."]
}

test "the second character written first is one correction, the word's own" {
  found = checked(in_turn(set_pieces(word_named("日本"), :across).reversed()), "日本")
  expect found.own == [:out_of_turn] and found.correction_count() == 1 and found.looks_right()
  expect verdicts(found) == [:right, :wrong, :right, :right]
}

test "a word in any order is marked only for order, and as its own if the characters are mixed" {
  for seed, word in supplied {
    var rng = random.new(seed), drawing = set(word.id)
    rng.shuffle(edit drawing)
    found = checked(drawing, word.id)
    expect found.looks_right() and found.verdict(:direction) == :right
    expect found.own == if in_turn(found.pieces) == drawing { [] } else { [:out_of_turn] }
  }
}

// The longer side of 女 is 840, and that of 子 is 820.
fn girl(gap: Int) -> List<Line> { beside(model_of("女"), gap, model_of("子")) }

test "neighbors need a gap from a twentieth of the larger one's longer side to that whole side" {
  close = "The first and second characters, “woman” and “child”, are too close."
  apart = "The first and second characters, “woman” and “child”, are too far apart."
  expect [1, 17, 41, 42, 105, 840, 841, 1050].map(gap => told(girl(gap), "女子"))
    == [[close], [close], [close], [], [], [], [apart], [apart]]
  for gap in [0, -50] { expect checked(girl(gap), "女子") fails Refusal.too_few_gaps }
}

test "each gap is measured against its own two characters, down the page too" {
  drawing = sized("大", 0, 0, 400) + sized("文", 0, 419, 300) + sized("字", 0, 1020, 300)
  expect checked(drawing, "大文字", :down).own == [:too_close(0), :too_far_apart(1)]
}

// The longer side of 日 is 750, and that of 本 is 850.
fn japan(side: Int) -> List<Line> { beside(model_of("日"), 200, sized("本", 0, 100, side)) }

test "a character is too small under seven tenths of the largest scale, and no part is blamed" {
  expect told(japan(425), "日本")
    == ["The second character, “book, origin”, is too small for the rest of the word."]
  expect checked(japan(425), "日本").attempts.all(attempt => attempt.faulty_parts.is_empty())
  expect [594, 595, 1214, 1215].map(side => checked(japan(side), "日本").own)
    == [[:too_small(1)], [], [], [:too_small(0)]]
}

test "spacing and size ignore a character that has a missing or an extra stroke" {
  dot = [Point { x: 1300, y: 100 }, Point { x: 1340, y: 140 }]
  expect checked(without(girl(1050), 0), "女子").own == []
  expect checked(without(girl(1050), 5), "女子").own == []
  expect checked(japan(425) + [dot], "日本").own == []
  expect checked(without(japan(425), 2), "日本").own == []
}

test "too few gaps are pointed out before the size, and any one small piece is refused" {
  expect checked(japan(99), "日本") fails Refusal.too_small
  expect checked(japan(100), "日本") succeeds
  expect checked(sized("本", 0, 0, 50), "日本") fails Refusal.too_few_gaps
}

test "scribbles earn no credit for an order" {
  expect checked(strokes(["0,0 30,0", "40,0 70,0"]), "日本").verdict(:order) == :unjudged
}

test "any scribble is refused or marked, and then each stroke is in one piece" (
  scribbles: List<Line>,
  which: u8,
  way: Way,
) {
  drawing = scribbles.first_items(8)
  found = WordAttempt(drawing, supplied[Int(which) % supplied.size], way, 0, true) catch _ {
    return
  }

  expect in_turn(found.pieces).sorted() == drawing.sorted()
}
