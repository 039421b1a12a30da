import json
import test_tabs { BrowserTab, css, open_blank_tab, open_tab }
import ../characters/catalog { built_in }
import ../marking/hand { model_of, named, strokes, without }
import ../marking/ink { Line, bounds }
import ../study/attempt { Attempt }
import ../study/progress { Progress }
import ../words/setting { in_turn, set, set_pieces, sized, word_named }
import ../writing {
  corrections, go_on, hand_in, is_model_shown, opened_with, pad, pick, prompt, skip_to, standing,
  strokes_on_pad, verdicts, write,
}

with test_tabs

const clean = "Clean copy. Nothing to correct."
const no_gap = "Write every character, with a clear gap between them."

test "the first word is the mark for delete, which is shown, on a pad with no boxes" {
  tab = open_tab("/")
  tab.click("Words")
  expect prompt(tab) == "delete" and tab.is_visible("toru") and standing(tab).starts_with("New.")
  expect is_model_shown(tab) and tab.count(css(".demonstration")) == 2
  expect tab.count(css(".pad .guides")) == 0 and tab.is_disabled("Check")
  tab.click("Trace")
  expect tab.count(css(".pad .faint")) == 4
  hand_in(tab, set("トル"))
  expect tab.is_visible(clean) and standing(tab) == "0 of 3 from memory"
  go_on(tab, "Next")
  expect prompt(tab) == "close up" and strokes_on_pad(tab) == 0
}

test "the switch is Across at first, is remembered, and says where the gaps have to be" {
  tab = open_tab("/words")
  expect tab.texts(css("[aria-pressed=true]")) == ["Across"]
  tab.click("Down")
  tab.reload()
  expect tab.texts(css("[aria-pressed=true]")) == ["Down"]
  hand_in(tab, set("トル"))
  expect tab.is_visible(no_gap) and strokes_on_pad(tab) == 4
  tab.click("Across")
  expect not tab.is_visible(no_gap)
  tab.press("c")
  expect tab.is_visible(clean)
}

test "corrections are listed by character and then for the word, with one run of letters" {
  tab = open_tab("/words")
  drawing = without(set("トル"), 1)
  hand_in(tab, drawing[1..2] + [drawing[2].reversed(), drawing[0]])
  expect tab.texts(css(".margin h2")) == ["3 corrections"]
  expect verdicts(tab) == ["Strokes wrong", "Order wrong", "Direction wrong", "Shape right"]
  expect tab.texts(css(".corrected h3")) == [
    "The first character, “katakana to”",
    "The second character, “katakana ru”",
    "The whole word",
  ]
  expect corrections(tab)[2].starts_with("The characters are out of order.")
  expect tab.attribute(css(".corrected:nth-of-type(2) ol"), "start") == "2"
  expect tab.attribute(css(".corrected:nth-of-type(3) ol"), "start") == "3"
}

test "the pad takes the word's strokes and ten more" {
  tab = open_tab("/words")
  write(tab, List.filled_by(15, at => strokes(["10,{at + 10} 90,{at + 10}"])[0]))
  expect strokes_on_pad(tab) == 14
    and tab.is_visible("The pad is full. Undo a stroke, or clear it.")
}

test "on a phone, Check is in view, and then the first correction" {
  tab = open_tab("/words")
  tab.resize(360, 740)
  bottom = tab.bounding_box(css("nav")).y
  check = tab.bounding_box("Check")
  expect check.y + check.height <= bottom
  hand_in(tab, without(set("トル"), 3))
  first = tab.bounding_box(css(".corrections li"))
  expect first.y + first.height <= bottom and not tab.overflows_horizontally(css("html"))
}

fn picked(meaning: Str) -> BrowserTab {
  tab = open_tab("/words")
  pick(tab, meaning)
  tab
}

// The rows of Progress, for characters and then words. It leaves the tab at Words.
fn rows(tab: BrowserTab) -> List<Text> {
  tab.click("Progress")
  found = tab.texts(css("tbody tr"))
  tab.click("Words")
  found
}

test "Japan is clean across and down, but only the way that the switch says" {
  set_time_limit(120s)
  tab = picked("Japan")
  hand_in(tab, set("日本"))
  expect tab.is_visible(clean)
  tab.click("Progress")
  expect tab.is_visible("2 of 62 characters written, and 0 learned.")
  tab.click("Words")
  tab.click("Down")
  tab.reload()
  pick(tab, "Japan")
  hand_in(tab, set("日本", :down))
  expect tab.is_visible(clean)
  go_on(tab, "Try again")
  hand_in(tab, set("日本"))
  expect tab.is_visible(no_gap)
}

test "the longest word is clean on a phone, either way" {
  set_time_limit(120s)
  way: Way = each(:across, :down)
  tab = picked("delete and close up")
  tab.resize(360, 740)
  tab.click(way.label)
  hand_in(tab, set("トルツメ", way))
  expect tab.is_visible(clean)
}

test "the gaps inside three and river aren't taken for the gap between characters" {
  set_time_limit(120s)
  tab = picked("three days")
  tab.click("Down")
  hand_in(tab, set("三日", :down))
  expect tab.is_visible(clean)
  tab.click("Across")
  pick(tab, "river mouth")
  hand_in(tab, without(set("川口"), 5))
  expect corrections(tab) == ["Stroke 3, the horizontal, is missing."]
  expect tab.texts(css(".corrected h3")) == ["The second character, “mouth”"]

  // The stroke belongs from 625 to 875 across, and at 612 down.
  (missing, sheet) = (tab.bounding_box(css(".missing")), tab.bounding_box(css(".marked-word")))
  expect 0.6 < (missing.x - sheet.x) / sheet.width < 0.65
  expect 0.58 < (missing.y - sheet.y) / sheet.height < 0.63
}

test "writing the second character first counts against the word alone" {
  set_time_limit(120s)
  tab = picked("Japan")
  hand_in(tab, in_turn(set_pieces(word_named("日本"), :across).reversed()))
  expect tab.texts(css(".corrected h3")) == ["The whole word"] and corrections(tab).size == 1
  expect verdicts(tab) == ["Strokes right", "Order wrong", "Direction right", "Shape right"]
  expect tab.count(css(".relatives")) == 0
  expect rows(tab) == [
    "sun, day 1 100% 100% 100% 100%",
    "book, origin 1 100% 100% 100% 100%",
    "Japan 1 100% 0% 100% 100%",
  ]

  tab.visit("/")
  expect prompt(tab) == "tree" and tab.count(css(".reminder")) == 0
}

test "woman and child can be too close, too far apart, or without a gap at all" {
  set_time_limit(120s)
  tab = picked("girl")
  both = "The first and second characters, “woman” and “child”,"
  for (gap, told) in [(6, "{both} are too close."), (37, ""), (375, "{both} are too far apart.")] {
    hand_in(tab, sized("女", 10, 300, 300) + sized("子", 310 + gap, 315, 293))
    expect corrections(tab).join("|") == told and tab.is_visible(clean) == told.is_empty()
    go_on(tab, "Try again")
  }

  before = tab.stored(:local, "progress")
  hand_in(tab, sized("女", 10, 300, 300) + sized("子", 290, 315, 293))
  expect tab.is_visible(no_gap) and strokes_on_pad(tab) == 6
  expect tab.stored(:local, "progress") == before
}

test "a refusal is in view and clear of her ink, and moves neither the pad nor Check" {
  set_time_limit(120s)
  (width, height) = each((360, 740), (1280, 800))
  tab = picked("Japan")
  tab.resize(width, height)
  tab.click("Down")
  (sheet, check) = (tab.bounding_box(pad), tab.bounding_box("Check"))

  // The stem of 本 reaches up between the feet of 日.
  hand_in(tab, sized("日", 330, 10, 490) + sized("本", 235, 470, 525))
  message = tab.bounding_box(css("[role=alert]", text: no_gap))
  expect strokes_on_pad(tab) == 9
    and (tab.bounding_box(pad), tab.bounding_box("Check")) == (sheet, check)
  expect sheet.y + sheet.height <= message.y and message.y + message.height <= check.y
  bottom = if width == 360 { tab.bounding_box(css("nav")).y } else { F64(height) }
  expect check.y + check.height <= bottom and not tab.overflows_horizontally(css("html"))
}

// 本 is this many pixels across, at half the scale of 日, and half as many pixels from it.
fn with_small_book(tab: BrowserTab, pixels: F64) -> List<Line> {
  side = (pixels * 1000.0 / tab.bounding_box(pad).width).to_int_clamped(0, 1000)
  sun = sized("日", 100, 300, 2 * side * 750 / 850)
  sun + sized("本", bounds(sun).right + side / 2, 350, side)
}

test "a character at half the scale is corrected, unless it's too small to mark" {
  set_time_limit(120s)
  tab = picked("Japan")
  hand_in(tab, with_small_book(tab, 80.0))
  expect corrections(tab)
    == ["The second character, “book, origin”, is too small for the rest of the word."]
  before = tab.stored(:local, "progress") else ""
  expect json.decode<Progress>(before).slips_by_part.is_empty()
  go_on(tab, "Try again")
  hand_in(tab, with_small_book(tab, 40.0))
  expect tab.is_visible("That’s too small to mark. Write it larger.")
  expect tab.stored(:local, "progress") == before
}

// The streaks of 本, 日 and 日本, as Progress shows them.
fn streaks(tab: BrowserTab) -> List<Int> {
  tab.click("Progress")
  places = ["section:not(.words) tr:first-child", "section:not(.words) tr:last-child", ".words"]
  places.map(place => tab.count(css("{place} .done")))
}

test "learning a word teaches no character, and a mistake in it goes to Practice" {
  set_time_limit(120s)
  var saved = Progress {}
  for id in ["本", "日", "本", "日", "本"] {
    saved.add(Attempt(model_of(id), named(id), true), built_in)
  }

  tab = opened_with(saved, "/words")
  pick(tab, "Japan")
  for _ in 0..4 {
    skip_to(tab, "Japan")
    hand_in(tab, set("日本"))
    go_on(tab, "Next")
  }

  expect streaks(tab) == [3, 2, 3] and tab.is_visible("1 of 24 words written, and 1 learned.")
  tab.click("Words")
  pick(tab, "Japan")
  hand_in(tab, without(set("日本"), 4))
  expect corrections(tab) == ["Stroke 1, the horizontal in “tree”, is missing."]

  // That stroke is in both "root" and "tree", and so is one of 体.
  expect tab.texts(css(".tile:has(.flag) .caption")) == ["body", "tree", "rest", "body"]
  expect streaks(tab) == [0, 2, 0]
  tab.visit("/")
  expect prompt(tab) == "body" and tab.is_visible("Brought up by a mistake in “root”.")
}

test "a relative that's listed beside a word leads to Practice" {
  set_time_limit(120s)
  tab = picked("river mouth")
  hand_in(tab, without(set("川口"), 5))
  tab.click("Practice stone")
  expect (tab.address(), prompt(tab)) == ("/", "stone")
}

test "a character that's in a word twice is named by its place, and has two tries" {
  set_time_limit(120s)
  tab = picked("leave as it is")
  hand_in(tab, without(set("ママ"), 3))
  expect tab.texts(css(".corrected h3")) == ["The second character, “katakana ma”"]
  expect corrections(tab).size == 1
  expect rows(tab) == ["katakana ma 2 50% 100% 100% 100%", "leave as it is 1 0% 100% 100% 100%"]
}

test "a character that she has only written in a word is still introduced by Practice" {
  set_time_limit(120s)
  tab = picked("population")
  hand_in(tab, set("人口"))
  tab.visit("/")
  expect prompt(tab) == "tree"
  go_on(tab, "Skip")
  expect prompt(tab) == "mouth" and is_model_shown(tab) and standing(tab).starts_with("New.")
}

test "pressing things at random breaks nothing" {
  set_time_limit(120s)
  tab = open_tab("/words")
  hand_in(tab, without(set("トル"), 3))
  tab.run_random_steps(40)
  tab.visit("/words")
  expect tab.is_visible("Write the word for")
}

test "on a phone, a stroke that's left out of the longest word is named, and not called small" {
  set_time_limit(120s)
  (at, told) =
    each((6, "Stroke 3, the left sweep, is missing."), (7, "Stroke 1, the left sweep, is missing."))

  tab = picked("delete and close up")
  tab.resize(360, 740)
  tab.click("Down")
  hand_in(tab, without(word_named("トルツメ").written(:down), at))
  expect corrections(tab) == [told]
}

test "on a phone, a whole character of 40 pixels is too small, and so is a word of such" {
  set_time_limit(120s)
  tab = picked("Japan")
  tab.resize(360, 740)
  side = (40_000.0 / tab.bounding_box(pad).width).to_int_clamped(0, 1000)
  book = each(sized("本", 400, 300, side * 5 / 2), without(sized("本", 400, 300, side), 4))
  hand_in(tab, sized("日", 250, 300, side) + book)
  expect tab.is_visible("That’s too small to mark. Write it larger.")
}
