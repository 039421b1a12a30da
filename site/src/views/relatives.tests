import test_tabs { BrowserTab, css, open_tab }
import ../marking/hand { model_of, without }
import ../writing { go_on, hand_in, is_model_shown, prompt, standing }

with test_tabs

fn flagged(tab: BrowserTab) -> List<Text> { tab.texts(css(".relatives .tile:has(.flag) .caption")) }

fn strokes_pictured(tab: BrowserTab, meaning: Str) -> Int {
  tab.count(css(".relatives [aria-label=\"Practice {meaning}\"] .ink"))
}

// Copies 本, and then leaves a stroke out of 木.
fn bring_up_book() -> BrowserTab {
  tab = open_tab("/characters/本")
  tab.click("Write it")
  hand_in(tab, model_of("本"))
  tab.visit("/characters/木")
  tab.click("Write it")
  hand_in(tab, without(model_of("木"), 0))
  tab
}

test "a relative that's coming up from memory is covered, and then counts" {
  set_time_limit(120s)
  tab = bring_up_book()
  expect flagged(tab) == ["book, origin", "rest"]
  expect ["book, origin", "rest", "grove"].map(one => strokes_pictured(tab, one)) == [0, 6, 8]
  go_on(tab, "Next")
  expect prompt(tab) == "book, origin" and not is_model_shown(tab)
  hand_in(tab, model_of("本"))
  expect standing(tab) == "1 of 3 from memory"
}

test "pressing a covered relative shows its model, and that doesn't count" {
  set_time_limit(120s)
  tab = bring_up_book()
  go_on(tab, "Practice book, origin")
  expect prompt(tab) == "book, origin" and is_model_shown(tab)
  hand_in(tab, model_of("本"))
  expect standing(tab) == "0 of 3 from memory"
}
