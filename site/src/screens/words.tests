import test_tabs { css, open_tab }
import ../marking/hand { strokes, without }
import ../words/setting { set }
import ../writing {
  corrections, go_on, hand_in, is_model_shown, prompt, standing, strokes_on_pad, verdicts, write,
}

with test_tabs

const clean = "Clean copy. Nothing to correct."
const no_gap = "Write every character, with a clear gap between them."

test "the first word is the mark for delete, which is shown, on a pad with no boxes" {
  tab = open_tab("/")
  tab.click("Words")
  expect prompt(tab) == "delete" and tab.is_visible("toru") and standing(tab).starts_with("New.")
  expect is_model_shown(tab) and tab.count(css(".demonstration")) == 2
  expect tab.count(css(".pad .guides")) == 0 and tab.is_disabled("Check")
  tab.click("Trace")
  expect tab.count(css(".pad .faint")) == 4
  hand_in(tab, set("トル"))
  expect tab.is_visible(clean) and standing(tab) == "0 of 3 from memory"
  go_on(tab, "Next")
  expect prompt(tab) == "close up" and strokes_on_pad(tab) == 0
}

test "the switch is Across at first, is remembered, and says where the gaps have to be" {
  tab = open_tab("/words")
  expect tab.texts(css("[aria-pressed=true]")) == ["Across"]
  tab.click("Down")
  tab.reload()
  expect tab.texts(css("[aria-pressed=true]")) == ["Down"]
  hand_in(tab, set("トル"))
  expect tab.is_visible(no_gap) and strokes_on_pad(tab) == 4
  tab.click("Across")
  expect not tab.is_visible(no_gap)
  tab.press("c")
  expect tab.is_visible(clean)
}

test "corrections are listed by character and then for the word, with one run of letters" {
  tab = open_tab("/words")
  drawing = without(set("トル"), 1)
  hand_in(tab, drawing[1..2] + [drawing[2].reversed(), drawing[0]])
  expect tab.texts(css(".margin h2")) == ["3 corrections"]
  expect verdicts(tab) == ["Strokes wrong", "Order wrong", "Direction wrong", "Shape right"]
  expect tab.texts(css(".corrected h3")) == [
    "The first character, “katakana to”",
    "The second character, “katakana ru”",
    "The whole word",
  ]
  expect corrections(tab)[2].starts_with("The characters are out of order.")
  expect tab.attribute(css(".corrected:nth-of-type(2) ol"), "start") == "2"
  expect tab.attribute(css(".corrected:nth-of-type(3) ol"), "start") == "3"
}

test "the pad takes the word's strokes and ten more" {
  tab = open_tab("/words")
  write(tab, List.filled_by(15, at => strokes(["10,{at + 10} 90,{at + 10}"])[0]))
  expect strokes_on_pad(tab) == 14
    and tab.is_visible("The pad is full. Undo a stroke, or clear it.")
}

test "on a phone, Check is in view, and then the first correction" {
  tab = open_tab("/words")
  tab.resize(360, 740)
  bottom = tab.bounding_box(css("nav")).y
  check = tab.bounding_box("Check")
  expect check.y + check.height <= bottom
  hand_in(tab, without(set("トル"), 3))
  first = tab.bounding_box(css(".corrections li"))
  expect first.y + first.height <= bottom and not tab.overflows_horizontally(css("html"))
}
