import test_tabs { BrowserTab, css, open_tab }
import ../marking/hand { strokes }
import ../tutoring
import ../writing { go_on, write }

with test_tabs

const king = strokes(["20,20 80,18", "50,19 50,83", "26,51 74,49", "10,84 90,82"])

// Presses Star on each one's own page, with no reload. It leaves the tab at Practice.
fn press_stars(tab: BrowserTab, meanings: [Str]) {
  for meaning in meanings {
    go_on(tab, "Characters")
    go_on(tab, meaning)
    go_on(tab, "Star")
  }

  go_on(tab, "Practice")
}

// Those that Characters shows as starred. It leaves the tab at Practice.
fn starred(tab: BrowserTab) -> List<Text> {
  go_on(tab, "Characters")
  meanings = tab.texts(css(".tile:has(.star) .caption"))
  go_on(tab, "Practice")
  meanings
}

test "a star is put on and taken off on a character's page, and Characters shows it" {
  tab = open_tab("/")
  expect starred(tab) == []
  press_stars(tab, ["katakana ru", "river", "katakana to"])
  expect starred(tab) == ["river", "katakana to", "katakana ru"]
  tab.visit("/characters/川")
  expect tab.is_checked("Star")
  tab.click("Star")
  expect not tab.is_checked("Star") and starred(tab) == ["katakana to", "katakana ru"]
}

test "the Star switch follows the character, and another tab" {
  (tab, other) = (open_tab("/characters/木"), open_tab("/characters/木"))
  tab.click("Star")
  expect other.is_checked("Star")
  go_on(other, "grove")
  expect not other.is_checked("Star")
  go_on(other, "Star")
  expect starred(tab) == ["tree", "grove"]
}

test "an added character's star outlasts a redrawing, Delete and Undo, and doesn't travel" {
  set_time_limit(120s)
  tab = open_tab("/tutor")
  tutoring.add(tab, "king", king)
  press_stars(tab, ["king", "woman", "mountain"])
  go_on(tab, "Tutor")
  tab.click("Change king")
  tab.click("Undo stroke")
  write(tab, strokes(["8,90 92,88"]))
  tab.click("Save character")
  expect starred(tab) == ["king", "mountain", "woman"]

  other = open_tab("/")
  go_on(tab, "Tutor")
  tab.click("Delete king")
  expect starred(other) == ["mountain", "woman"]
  tab.click("Undo")
  expect starred(other) == ["king", "mountain", "woman"]

  tab.click("Download for a learner")
  elsewhere = open_tab("/tutor", browser: "elsewhere")
  elsewhere.add_file("handout.json", "application/json", tab.downloads()[0].body)
  elsewhere.type(css("input[type=file]"), "handout.json")
  expect tutoring.added(elsewhere) == ["king"] and starred(elsewhere) == []
}
