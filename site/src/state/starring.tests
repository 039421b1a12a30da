import test_tabs { BrowserTab, css, open_blank_tab, open_tab }
import ../characters/catalog { built_in }
import ../marking/hand { model_of, strokes, without }
import ../tutor/handout { write_handout }
import ../tutoring { downloaded, king, nap, open_text, tutors, with_added }
import ../writing {
  corrections, go_on, hand_in, is_model_shown, press_stars, prompt, standing, strokes_on_pad,
  switch_of, write,
}

with test_tabs

const too_few = "Star at least two characters."

// Those that Characters shows as starred. It leaves the tab at Practice.
fn starred(tab: BrowserTab) -> List<Text> {
  go_on(tab, "Characters")
  meanings = tab.texts(css(".tile:has(.star) .caption"))
  go_on(tab, "Practice")
  meanings
}

test "a star is put on and taken off on a character's page, and Characters shows it" {
  tab = open_tab("/")
  expect starred(tab) == []
  press_stars(tab, ["katakana ru", "river", "katakana to"])
  expect starred(tab) == ["river", "katakana to", "katakana ru"]
  tab.visit("/characters/川")
  expect tab.is_checked("Star")
  tab.click("Star")
  expect not tab.is_checked("Star") and starred(tab) == ["katakana to", "katakana ru"]
}

test "the Star switch follows the character, and another tab" {
  (tab, other) = (open_tab("/characters/木"), open_tab("/characters/木"))
  tab.click("Star")
  expect other.is_checked("Star")
  go_on(other, "grove")
  expect not other.is_checked("Star")
  go_on(other, "Star")
  expect starred(tab) == ["tree", "grove"]
}

test "an added character's star outlasts a redrawing, Delete and Undo, and doesn't travel" {
  set_time_limit(120s)
  tab = open_tab("/tutor")
  tutoring.add(tab, "king", king)
  press_stars(tab, ["king", "woman", "mountain"])
  go_on(tab, "Tutor")
  tab.click("Change king")
  tab.click("Undo stroke")
  write(tab, strokes(["8,90 92,88"]))
  tab.click("Save character")
  expect starred(tab) == ["king", "mountain", "woman"]

  other = open_tab("/")
  go_on(tab, "Tutor")
  tab.click("Delete king")
  expect starred(other) == ["mountain", "woman"] and other.is_visible("Starred 2")
  tab.click("Undo")
  expect starred(other) == ["king", "mountain", "woman"] and other.is_visible("Starred 3")

  elsewhere = open_tab("/tutor", browser: "elsewhere")
  open_text(elsewhere, downloaded(tab))
  expect tutoring.added(elsewhere) == ["king"] and starred(elsewhere) == []
}

// In a fresh browser, it stars these, chooses Starred and skips "tree".
fn practicing(meanings: [Str]) -> BrowserTab {
  tab = open_tab("/")
  press_stars(tab, meanings)
  go_on(tab, "Starred {meanings.size}")
  expect prompt(tab) == "tree"
  go_on(tab, "Skip")
  tab
}

// Writes whatever is asked for without a mistake, and returns what that was.
fn carry_on(tab: BrowserTab, turns: Int) -> Text {
  var asked = ""
  for _ in 0..turns {
    meaning = prompt(tab)
    character = built_in.first_where(one => one.meaning == meaning) else panic("it's built in")
    hand_in(tab, character.strokes)
    go_on(tab, "Next")
    asked.add(character.id)
  }

  asked
}

fn summary(tab: BrowserTab) -> Text {
  go_on(tab, "Progress")
  text = tab.texts(css("hgroup p")).join("")
  go_on(tab, "Practice")
  text
}

test "Starred needs two stars, and then they take turns, even once they're learned" {
  set_time_limit(180s)
  tab = open_tab("/")
  expect switch_of(tab) == "All" and tab.is_disabled("Starred 0") and tab.is_visible(too_few)
  press_stars(tab, ["katakana to"])
  expect tab.is_disabled("Starred 1") and tab.is_visible(too_few)
  press_stars(tab, ["katakana ru"])
  expect switch_of(tab) == "All" and not tab.is_visible(too_few)
  go_on(tab, "Starred 2")
  expect (switch_of(tab), prompt(tab)) == ("Starred 2", "tree")
  go_on(tab, "Skip")
  expect prompt(tab) == "katakana to" and standing(tab).starts_with("New.") and is_model_shown(tab)
  expect carry_on(tab, 2) == "トル" and prompt(tab) == "katakana to" and not is_model_shown(tab)

  expect carry_on(tab, 6) == "トルトルトル"
  expect summary(tab) == "2 of 62 characters written, and 2 learned."
  expect carry_on(tab, 3) == "トルト"
}

const five: List<Str> = ["katakana me", "katakana to", "woman", "mountain", "river"]

test "the starred ones come in the usual order, and not in the order that she starred them" {
  set_time_limit(180s)
  expect carry_on(practicing(five), 9) == "川山女ト川山女トメ"
}

test "with All, stars make no difference" {
  set_time_limit(180s)
  tab = open_tab("/")
  press_stars(tab, five)
  expect carry_on(tab, 9) == "木口人日木口人日本"
}

test "changing the switch or a star leaves the character, her ink and her progress" {
  set_time_limit(120s)
  tab = practicing(["katakana to", "katakana ru"])
  before = tab.stored(:local, "progress")
  write(tab, model_of("ト")[..1])
  if each(true, false) { go_on(tab, "All") } else { press_stars(tab, ["katakana to"]) }
  expect (switch_of(tab), prompt(tab), strokes_on_pad(tab)) == ("All", "katakana to", 1)
  expect tab.stored(:local, "progress") == before
  expect summary(tab) == "0 of 62 characters written, and 0 learned."
  go_on(tab, "Skip")
  expect prompt(tab) == "mouth"
}

test "a miss comes back, Write it works for any character, and Words is as it was" {
  set_time_limit(180s)
  tab = practicing(["katakana to", "katakana ru", "katakana me"])
  hand_in(tab, without(model_of("ト"), 1))
  expect corrections(tab) == ["Stroke 2, the right sweep, is missing."]
  go_on(tab, "Next")
  expect carry_on(tab, 2) == "ルメ" and prompt(tab) == "katakana to"
  for step in ["Characters", "mountain", "Write it"] { go_on(tab, step) }
  expect carry_on(tab, 1) == "山" and prompt(tab) == "katakana to"
  go_on(tab, "Words")
  expect prompt(tab) == "delete"
}

test "a mistake brings up relatives that have no star, and they aren't reviewed" {
  set_time_limit(180s)
  tab = practicing(["grove", "katakana to"])
  hand_in(tab, without(model_of("林"), 0))
  expect tab.texts(css(".tile:has(.flag) .caption")) == ["book, origin", "rest"]
  go_on(tab, "Next")
  expect carry_on(tab, 7) == "本休ト林ト林ト"
}

test "the stars and the switch outlast a reload and Start over, and are the same in every tab" {
  tab = practicing(["katakana to", "katakana ru"])
  tab.reload()
  other = open_tab("/")
  expect (switch_of(tab), switch_of(other)) == ("Starred 2", "Starred 2")
  for step in ["Progress", "Start over", "Forget my marks", "Practice"] { go_on(tab, step) }
  for one in [tab, other] {
    expect starred(one) == ["katakana to", "katakana ru"]
    expect (switch_of(one), prompt(one)) == ("Starred 2", "katakana to")
  }

  for count in [1, 2] {
    press_stars(other, ["katakana ru"])
    expect (switch_of(tab), switch_of(other)) == ("All", "All")
      and tab.is_visible("Starred {count}")
  }
}

test "a Delete that leaves one star puts the switch at All, and Undo doesn't put it back" {
  tab = with_added([nap])
  press_stars(tab, ["nap", "woman"])
  go_on(tab, "Starred 2")
  other = open_tab("/tutor")
  other.click("Delete nap")
  expect (switch_of(tab), prompt(tab)) == ("All", "tree") and tab.is_visible(too_few)
  other.click("Undo")
  tab.reload()
  expect switch_of(tab) == "All" and not tab.is_disabled("Starred 2")
}

test "a starred character that went while the page was closed puts the switch at All for good" {
  first = with_added([nap])
  press_stars(first, ["nap", "woman"])
  go_on(first, "Starred 2")
  first.close()
  tab = open_blank_tab()
  tab.store(:local, "characters", write_handout([]))
  tab.visit("/")
  expect (switch_of(tab), prompt(tab)) == ("All", "tree")
  tab.store(:local, "characters", write_handout([nap]))
  expect switch_of(tab) == "All" and not tab.is_disabled("Starred 2")
}

test "switching leaves a covered model covered, and a marked character as it was marked" {
  set_time_limit(120s)
  tab = practicing(["katakana to", "katakana ru"])
  _ = carry_on(tab, 2)
  for choice in ["All", "Starred 2"] { go_on(tab, choice) }
  hand_in(tab, model_of("ト"))
  before = tab.stored(:local, "progress")
  go_on(tab, "All")
  expect tab.is_visible("Clean copy. Nothing to correct.") and standing(tab) == "1 of 3 from memory"
  expect tab.stored(:local, "progress") == before
}

test "a hidden tab that hasn't yet heard of a new character doesn't put the switch back" {
  hidden = open_tab("/")
  hidden.hide()
  tab = open_tab("/")
  press_stars(tab, ["woman"])
  go_on(tab, "Tutor")
  tutoring.open_file(tab, [nap])
  press_stars(tab, ["nap"])
  go_on(tab, "Starred 2")
  hidden.show()
  expect (switch_of(tab), switch_of(hidden)) == ("Starred 2", "Starred 2")
}
