import test_tabs { BrowserTab, css, open_tab }
import ../marking/hand { strokes }
import ../marking/ink { Line }
import ../tutoring { open_file, tutors }
import ../writing { go_on, hand_in, is_model_shown, prompt, standing, write }

with test_tabs

const as_learned = "1 of 56 characters written, and 1 learned."
const as_new = "0 of 56 characters written, and 0 learned."

// 王 as a tutor first drew it, with its second and third strokes swapped.
const swapped = strokes(["20,20 80,18", "26,51 74,49", "50,19 50,83", "10,84 90,82"])
const corrected: List<Line> = [swapped[0], swapped[2], swapped[1], swapped[3]]

fn king(drawing: [Line]) -> Character {
  Character { ..tutors(1, "king"), strokes: drawing, parts: [] }
}

fn skip_to(tab: BrowserTab, meaning: Str) {
  for _ in 0..60 {
    if prompt(tab) == meaning { return }
    tab.click("Skip")
  }

  panic("it was never asked for")
}

// Copies it, and writes it three times from memory.
fn learn_king(tab: BrowserTab) {
  tab.click("Practice")
  for _ in 0..4 {
    skip_to(tab, "king")
    hand_in(tab, swapped)
    go_on(tab, "Next")
  }

  expect summary(tab) == as_learned
}

// It leaves the tab at the Tutor screen.
fn summary(tab: BrowserTab) -> Text {
  tab.click("Progress")
  text = tab.texts(css("hgroup p")).join("")
  tab.click("Tutor")
  text
}

test "a learned character starts over when a tutor corrects its order" {
  set_time_limit(120s)
  tab = open_tab("/tutor")
  tutoring.add(tab, "king", swapped)
  learn_king(tab)
  tab.click("Change king")
  for _ in 0..3 { tab.click("Undo stroke") }
  write(tab, corrected[1..])
  tab.click("Save character")
  expect summary(tab) == as_new
  tab.reload()
  expect summary(tab) == as_new
  tab.click("Practice")
  skip_to(tab, "king")
  expect standing(tab).starts_with("New.") and is_model_shown(tab)
}

test "it stays learned with another meaning and a part, and after Delete and Undo" {
  set_time_limit(120s)
  tab = open_tab("/tutor")
  tutoring.add(tab, "king", swapped)
  learn_king(tab)
  tab.click("Change king")
  tab.type("Meaning", "ruler")
  tab.click("Add a part")
  tab.type("Name of part 1", "earth")
  for stroke in 2..=4 { tab.click("Stroke {stroke} in part 1") }
  tab.click("Save character")
  tab.click("Delete ruler")
  tab.click("Undo")
  expect summary(tab) == as_learned
  tab.click("Progress")
  expect tab.texts(css("tbody tr")) == ["ruler 4 100% 100% 100% 100%"]
}

test "the same file leaves it learned, and a corrected one starts it over after a yes" {
  set_time_limit(120s)
  tab = open_tab("/tutor")
  open_file(tab, [king(swapped)])
  learn_king(tab)
  open_file(tab, [king(swapped)])
  expect summary(tab) == as_learned
  open_file(tab, [king(corrected)])
  go_on(tab, "Cancel")
  expect summary(tab) == as_learned
  open_file(tab, [king(corrected)])
  go_on(tab, "Replace")
  expect summary(tab) == as_new
}
