// Characters and words share their code, and mustn't share their ink, their turns or their drafts.
import test_tabs { css, open_tab }
import ./marking/finger { Finger }
import ./marking/hand { model_of, without }
import ./tutoring { add, add_word, added, added_words, king }
import ./words/setting { set }
import ./writing {
  go_on, hand_in, is_model_shown, press_stars, prompt, skip_to, standing, strokes_on_pad, switch_of,
  write, write_on_pixels,
}

with test_tabs

test "Practice and Words each keep their own ink and their own Trace" {
  set_time_limit(120s)
  tab = open_tab("/")
  write(tab, model_of("木")[..2])
  tab.click("Trace")
  go_on(tab, "Words")
  expect strokes_on_pad(tab) == 0 and not tab.is_checked("Trace")
  write(tab, set("トル")[..3])
  go_on(tab, "Practice")
  expect strokes_on_pad(tab) == 2 and tab.is_checked("Trace")
  go_on(tab, "Clear")
  go_on(tab, "Words")
  expect strokes_on_pad(tab) == 3
}

test "Practice and Words each keep their own refusal, and only the switch of Words ends one" {
  set_time_limit(120s)
  too_small = "That’s too small to mark. Write it larger."
  no_gap = "Write every character, with a clear gap between them."
  tab = open_tab("/")
  press_stars(tab, ["river", "mountain"])
  write_on_pixels(tab, model_of("木"), Finger { size: 20, left: 100, top: 100 })
  tab.click("Check")
  go_on(tab, "Starred 2")
  expect (tab.texts(css(".refusal")), strokes_on_pad(tab)) == ([too_small], 4)

  go_on(tab, "Words")
  expect tab.count(css(".refusal")) == 0
  hand_in(tab, set("トル")[..2])
  expect tab.texts(css(".refusal")) == [no_gap]
  go_on(tab, "Down")
  expect (tab.count(css(".refusal")), strokes_on_pad(tab)) == (0, 2)
  go_on(tab, "Practice")
  expect tab.texts(css(".refusal")) == [too_small]
}

test "Skip after Try again isn't a skip, so a missed word soon comes back, covered" {
  set_time_limit(120s)
  tab = open_tab("/words")
  hand_in(tab, without(set("トル"), 1))
  for button in ["Try again", "Skip"] { go_on(tab, button) }
  for meaning in ["close up", "let it stand", "leave as it is"] {
    expect prompt(tab) == meaning
    go_on(tab, "Skip")
  }

  expect prompt(tab) == "delete" and not is_model_shown(tab)
  go_on(tab, "Progress")
  expect tab.texts(css("tbody tr")) == [
    "katakana to 1 0% – 100% 100%",
    "katakana ru 1 100% 100% 100% 100%",
    "delete 1 0% 100% 100% 100%",
  ]
}

test "writing and skipping in one drill covers nothing that she has been shown in the other" {
  set_time_limit(120s)
  (address, first, other_screen, second) = each(
    ("/words", set("トル"), "Practice", model_of("木")),
    ("/", model_of("木"), "Words", set("トル")),
  )

  tab = open_tab(address)
  meaning = prompt(tab)
  hand_in(tab, first)
  go_on(tab, "Next")
  skip_to(tab, meaning)
  expect not is_model_shown(tab)
  tab.click("Show me")

  go_on(tab, other_screen)
  hand_in(tab, second)
  for button in ["Next", "Skip"] { go_on(tab, button) }
  tab.visit(address)
  expect prompt(tab) == meaning and is_model_shown(tab)
}

test "a word may have a character's prompt, and its Delete and Undo leave characters alone" {
  set_time_limit(120s)
  tab = open_tab("/tutor")
  add(tab, "king", king)
  add_word(tab, "king", ["big", "person"])
  write(tab, model_of("十"))
  expect (added(tab), added_words(tab), strokes_on_pad(tab)) == (["king"], ["king"], 2)
  tab.click("Delete the word king")
  expect (added(tab), added_words(tab), strokes_on_pad(tab)) == (["king"], [], 2)
  go_on(tab, "Undo")
  expect (added(tab), added_words(tab), strokes_on_pad(tab)) == (["king"], ["king"], 2)
}

test "Start over begins both drills afresh, and leaves the switches and the tutor's pad" {
  set_time_limit(120s)
  tab = open_tab("/")
  hand_in(tab, model_of("木"))
  go_on(tab, "Words")
  hand_in(tab, set("トル"))
  for button in ["Down", "Tutor"] { go_on(tab, button) }
  add(tab, "king", king)
  add_word(tab, "queen", ["woman", "king"])
  write(tab, king[..1])
  press_stars(tab, ["king", "tree"])
  for button in ["Starred 2", "Progress", "Start over", "Forget my marks"] { go_on(tab, button) }
  expect tab.is_visible("0 of 63 characters written, and 0 learned.")

  go_on(tab, "Practice")
  expect (prompt(tab), switch_of(tab)) == ("king", "Starred 2")
    and standing(tab).starts_with("New.")
  go_on(tab, "Words")
  expect (prompt(tab), switch_of(tab)) == ("queen", "Down") and standing(tab).starts_with("New.")
  go_on(tab, "Tutor")
  expect strokes_on_pad(tab) == 1
}
