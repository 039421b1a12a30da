import test_tabs { BrowserTab, css, open_blank_tab, open_tab }
import ../words/setting { set, sized }
import ../writing {
  asked_for, go_on, hand_in, having_copied, is_model_shown, opened_with, pick, prompt, skip_to,
  standing, strokes_on_pad,
}
import ../study/refusal { Refusal }

with test_tabs

test "a covered word is pictured nowhere, and counts as from memory just once in its turn" {
  tab = asked_for(["トル", "ツメ"])
  expect tab.count(css("main .ink")) == 0
  hand_in(tab, set("トル"))
  expect standing(tab) == "1 of 3 from memory"
  go_on(tab, "Try again")
  hand_in(tab, set("トル"))
  expect standing(tab) == "1 of 3 from memory"
}

test "ink that's refused stays, the model stays covered, and nothing is saved" {
  set_time_limit(120s)
  (ink, message) = each(
    (set("トル")[..2], Refusal.too_few_gaps.message),
    (sized("ト", 100, 100, 160) + sized("ル", 250, 100, 70), Refusal.too_small.message),
  )

  tab = asked_for(["トル", "ツメ"])
  before = tab.stored(:local, "progress")
  hand_in(tab, ink)
  expect tab.texts(css("[role=alert]")).has(message) and not is_model_shown(tab)
  expect strokes_on_pad(tab) == ink.size and tab.stored(:local, "progress") == before
  tab.click("Undo")
  expect not tab.is_visible(message)
}

test "a word that she picks is shown, and doesn't count as from memory" {
  tab = asked_for(["トル", "ツメ"])
  pick(tab, "close up")
  expect prompt(tab) == "close up" and is_model_shown(tab)
  hand_in(tab, set("ツメ"))
  expect standing(tab) == "0 of 3 from memory"
}

test "once she could have seen the word, in any tab, it stays uncovered for the turn" {
  set_time_limit(120s)
  sight = each("Show me", "Pick a word", "Practice", "Characters", "Progress", "Tutor")
  tab = asked_for(["トル", "ツメ"])
  other = open_tab("/words")
  other.click(sight)
  expect is_model_shown(tab)
  other.close()
  tab.reload()
  expect prompt(tab) == "delete" and is_model_shown(tab)
  go_on(tab, "Skip")
  expect prompt(tab) == "close up" and not is_model_shown(tab)
}

test "opening the page at Practice doesn't uncover the word, as any other screen does" {
  address = each("/", "/progress")
  tab = opened_with(having_copied(["トル", "ツメ"]), address)
  tab.click("Words")
  expect prompt(tab) == "delete" and is_model_shown(tab) == (address != "/")
}

test "a word isn't learned by writing it once in each of three tabs" {
  set_time_limit(120s)
  tabs = [asked_for(["トル", "ツメ"]), open_tab("/words"), open_tab("/words")]
  for tab in tabs { hand_in(tab, set("トル")) }
  expect standing(tabs[2]) == "1 of 3 from memory"
}

test "the keys do nothing behind the list" {
  tab = asked_for(["トル", "ツメ"])
  hand_in(tab, set("トル"))
  tab.click("Pick a word")
  tab.press("n")
  tab.click("Close")
  expect prompt(tab) == "delete"
}

test "a word that she has been shown is still uncovered after she picks another, and a reload" {
  set_time_limit(120s)
  tab = open_tab("/words")
  hand_in(tab, set("トル"))
  go_on(tab, "Next")
  skip_to(tab, "delete")
  expect not is_model_shown(tab)
  tab.click("Show me")
  pick(tab, "Japan")
  tab.reload()
  expect prompt(tab) == "delete" and is_model_shown(tab)
  hand_in(tab, set("トル"))
  expect standing(tab) == "0 of 3 from memory"
}

test "a word stays uncovered however many others she picks, and they're covered in the next turn" {
  set_time_limit(120s)
  tab = asked_for(["トル", "ツメ"])
  for meaning in ["close up", "Japan", "girl"][..each(1..=3)] { pick(tab, meaning) }
  tab.reload()
  expect prompt(tab) == "delete" and is_model_shown(tab)
  go_on(tab, "Skip")
  expect prompt(tab) == "close up" and not is_model_shown(tab)
}
