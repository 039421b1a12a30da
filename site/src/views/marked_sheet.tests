import test_tabs { css, open_tab }
import ../characters/catalog { built_in }
import ../characters/character { Character }
import ../marking/hand { model_of, named, strokes }
import ../marking/mark { mark }
import ../writing { corrections, hand_in, verdicts }

expect [0, 1, 25, 26, 27, 52].map(letter) == ["A", "B", "Z", "AA", "AB", "BA"]

test "the strokes at fault are the ones in red, and each correction has a tag" with test_tabs {
  tab = open_tab("/")
  hand_in(tab, strokes(["50,8 50,93", "86,31 14,33", "48,34 10,79", "78,8 88,18"]))
  expect tab.attribute(css(".drawn:not(.lit)"), "d") == "M 480 340 L 100 790"
  expect tab.count(css(".drawn.lit")) == 3
  expect tab.texts(css(".tag")) == ["A", "B", "C", "D"] and tab.count(css(".corrections li")) == 4
  expect tab.count(css(".flower")) == 0

  // The missing stroke is the right sweep, and the arrow points right along the bar.
  sweep = tab.bounding_box(css(".model.missing"))
  sheet = tab.bounding_box(css(".marked"))
  expect sweep.x > sheet.x + 0.45 * sheet.width and sweep.height > 0.35 * sheet.height
  expect (tab.attribute(css(".arrow"), "transform") else "").ends_with("rotate(-2)")
}

test "of two strokes that were swapped, the one that's named is the one in red" with test_tabs {
  tab = open_tab("/")
  hand_in(tab, strokes(["50,8 50,93", "14,33 86,31", "48,34 10,79", "52,34 91,77"]))
  expect tab.attribute(css(".drawn.lit"), "d") == "M 500 80 L 500 930"
}

test "a clean copy gets a flower and no red strokes" with test_tabs {
  tab = open_tab("/")
  hand_in(tab, model_of("木"))
  expect (tab.count(css(".flower")), tab.count(css(".marked .lit")), tab.count(css(".tag")))
    == (1, 0, 0)
  expect tab.count(css(".lookalike")) == 0
}

const rest_apart = [
  "22,20 15,38 4,52", "15,40 15,80", "50,37 90,36", "70,20 70,80", "69,38 61,57 48,70",
  "71,38 79,57 92,69",
]

test "parts that stand apart get arrows and a tag in the gap, and bring nothing up" with test_tabs {
  tab = open_tab("/characters/休")
  tab.click("Write it")
  hand_in(tab, strokes(rest_apart))
  expect corrections(tab) == ["The parts “person” and “tree” are too far apart."]
  expect verdicts(tab) == ["Strokes right", "Order right", "Direction right", "Shape wrong"]
  expect tab.texts(css("h2")) == ["1 correction"] and tab.texts(css(".tag")) == ["A"]
  expect (tab.count(css(".marked .lit")), tab.count(css(".flower")), tab.count(css(".relatives")))
    == (0, 0, 0)

  // The person's vertical is at 15% of the way across, and the tree begins at 48%.
  sheet = tab.bounding_box(css(".marked"))
  for part in [css(".close-up"), css(".tag")] {
    box = tab.bounding_box(part)
    expect box.x > sheet.x + 0.15 * sheet.width and box.x + box.width < sheet.x + 0.5 * sheet.width
  }
}

const small_field = [
  "9,34 10,55", "44,29 35,45", "26,10 25,48 20,68 7,90", "28,61 40,76", "59,37 60,70",
  "59,38 84,37 83,71", "72,38 72,67", "60,53 83,52", "60,68 83,68",
]

test "a small part is in red, with one tag, and brings up only its own relatives" with test_tabs {
  tab = open_tab("/characters/畑")
  tab.click("Write it")
  hand_in(tab, strokes(small_field))
  expect corrections(tab) == ["The part “field” is too small for the rest of the character."]
  expect verdicts(tab) == ["Strokes right", "Order right", "Direction right", "Shape wrong"]
  expect (tab.count(css(".drawn.lit")), tab.count(css(".flower")), tab.texts(css(".tag")))
    == (5, 0, ["A"])
  expect tab.texts(css(".relatives h3")) == ["The part “field” is in these too"]
  expect tab.texts(css(".tile:has(.flag) .caption")) == ["rice field", "man"]
}

test "eight, written for person, is corrected and brings up another person" with test_tabs {
  tab = open_tab("/characters/人")
  tab.click("Write it")
  hand_in(tab, strokes(["40,15 35,58 10,86", "60,25 70,62 91,86"]))
  expect corrections(tab) == ["Stroke 2, the right sweep, should meet stroke 1."]
  expect tab.attribute(css(".drawn.lit"), "d") == "M 600 250 L 700 620 L 910 860"
  expect tab.texts(css(".tile:has(.flag) .caption")) == ["rest", "body"]
}

test "a drawing that's some other character is told which" with test_tabs {
  tab = open_tab("/")
  hand_in(tab, model_of("本"))
  expect tab.texts(css(".lookalike strong")) == ["“book, origin”"]
}

// Each tag is a circle that's 58 across.
fn are_tags_readable(drawing: [Line], character: Character) -> Bool {
  found = mark(drawing, character)
  spots = tag_spots(faults(found), found, overlay(drawing, character.strokes, found))
  spots.all(spot => {
    min(spot.x, spot.y) >= 29.0
      and max(spot.x, spot.y) <= 971.0
      and spots.count(other => (other - spot).length() < 58.0) == 1
  })
}

fn backward(lines: [Line]) -> List<Line> { lines.reversed().map(line => line.reversed()) }

test "a character that's written wholly backward has all of its tags on the sheet" {
  expect are_tags_readable(backward(model_of("明")), named("明"))
}

test "whichever character she writes, forward or backward, every tag can be read" {
  set_time_limit(120s)
  var unreadable = List<(Text, Text)>()
  for asked in built_in.filter(one => one.strokes.size >= 7) {
    for written in built_in {
      if not [copy written.strokes, backward(written.strokes)].all(
        ink => are_tags_readable(ink, asked)
      ) {
        unreadable.push((asked.id, written.id))
      }
    }
  }

  expect (unreadable.size, unreadable) == (0, [])
}
