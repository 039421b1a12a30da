import test_tabs { BrowserTab, css, open_tab, wait }
import ../characters/character { Character }
import ../marking/hand { model_of, strokes, without }
import ../marking/ink { Line }
import ../tutor/handout { write_handout }
import ../tutoring {
  add, add_word, added, added_words, downloaded, king, nap, open_file, open_text, tutors,
  with_added,
}
import ../writing { corrections, go_on, hand_in, prompt, strokes_on_pad, write }

with test_tabs

// 杏 is a tree over a mouth.
fn apricot() -> List<Line> {
  strokes([
    "14,24 86,22", "50,6 50,56", "48,25 10,55", "52,25 91,53",
    "27,64 30,93", "28,65 74,64 70,92", "30,90 70,89",
  ])
}

test "a tutor's character is kept, asked for, marked, and shares its part with others" {
  set_time_limit(120s)
  tab = open_tab("/tutor")
  write(tab, apricot())
  tab.click("Add a part")
  tab.type("Name of part 1", "Mouth")
  for stroke in 5..=7 { tab.click("Stroke {stroke} in part 1") }
  expect tab.count(css(".picked")) == 3
  add(tab, "apricot", [])
  expect added(tab) == ["apricot"] and strokes_on_pad(tab) == 0 and tab.value("Meaning") == ""

  tab.visit("/")
  expect prompt(tab) == "apricot" and tab.is_visible("yomi")
  hand_in(tab, without(apricot(), 6))
  expect corrections(tab) == ["Stroke 7, the horizontal in “mouth”, is missing."]
  expect tab.texts(css(".tile:has(.flag) .caption")) == ["mouth", "stone"]
}

test "known parts are suggested, and one press names each" {
  tab = open_tab("/tutor")
  write(tab, apricot())
  expect tab.texts(css(".suggestion")) == ["Strokes 1–4 are “tree”", "Strokes 5–7 are “mouth”"]
  tab.click("Strokes 5–7 are “mouth”")
  expect tab.value("Name of part 1") == "mouth"
  expect tab.texts(css(".part [aria-pressed=true]")) == ["5", "6", "7"]
  expect tab.texts(css(".suggestion")) == ["Strokes 1–4 are “tree”"]
  tab.click("Undo stroke")
  expect tab.texts(css(".part [aria-pressed=true]")) == ["5", "6"]
  tab.click("Remove part 1")
  expect tab.count(css(".part")) == 0 and tab.count(css(".picked")) == 0
}

test "a half-filled form says what it lacks, and loses nothing" {
  tab = open_tab("/tutor")
  expect tab.count(css(".alert")) == 0
  tab.click("Save character")
  expect tab.texts(css(".alert")) == ["Draw the character first."]
  write(tab, model_of("十"))
  expect tab.texts(css(".alert")) == ["Give it a meaning."]
  tab.type("Meaning", "cross")
  tab.click("Characters")
  tab.click("Tutor")
  expect strokes_on_pad(tab) == 2 and tab.value("Meaning") == "cross" and added(tab) == []
}

test "a character can be changed in place, and the drill follows" {
  set_time_limit(120s)
  tab = open_tab("/tutor")
  add(tab, "cross", model_of("十"))
  other = open_tab("/")
  expect prompt(other) == "cross"
  tab.click("Change cross")
  tab.click("Undo stroke")
  add(tab, "one", [])
  expect added(tab) == ["one"] and prompt(other) == "one"
  hand_in(other, strokes(["30,70 60,70"]))
  expect other.is_visible("Clean copy. Nothing to correct.")
}

test "opening a character asks before it replaces unsaved work" {
  tab = open_tab("/tutor")
  add(tab, "cross", model_of("十"))
  write(tab, model_of("三"))
  tab.click("Change cross")
  tab.click("Cancel")
  expect strokes_on_pad(tab) == 3
  wait(1s)
  tab.click("Change cross")
  tab.click("Discard")
  expect strokes_on_pad(tab) == 2 and prompt(tab) == "Change “cross”"
}

test "a deleted character leaves the drill, and Undo brings it back" {
  tab = open_tab("/tutor")
  add(tab, "cross", model_of("十"))
  other = open_tab("/")
  tab.click("Delete cross")
  expect added(tab) == [] and prompt(other) == "tree"
  tab.click("Undo")
  expect added(tab) == ["cross"]
}

test "if the browser can't keep a character, it stays on the pad" {
  tab = open_tab("/tutor")
  tab.set_storage_full(true)
  add(tab, "cross", model_of("十"))
  expect strokes_on_pad(tab) == 2 and not tab.is_visible("Saved “cross”.")
  tab.set_storage_full(false)
  wait(1s)
  tab.click("Save character")
  expect tab.is_visible("Saved “cross”.")
  tab.reload()
  expect added(tab) == ["cross"]
}

test "a file carries the characters to a learner's browser, and opening it twice adds them once" {
  tutor = open_tab("/tutor")
  expect tutor.is_disabled("Download for a learner")
  add(tutor, "cross", model_of("十"))
  text = downloaded(tutor)

  learner = open_tab("/tutor", browser: "learner")
  open_text(learner, "[1, 2]")
  expect learner.is_visible("That isn’t a file of characters from this page.")
    and added(learner) == []
  for _ in 0..2 { open_text(learner, text) }
  expect learner.is_visible("Took in 1 character.") and added(learner) == ["cross"]
}

test "a character that's half drawn is still there after a reload" {
  tab = open_tab("/tutor")
  write(tab, apricot())
  tab.click("Strokes 5–7 are “mouth”")
  tab.type("Meaning", "apricot")
  tab.reload()
  expect strokes_on_pad(tab) == 7 and tab.value("Meaning") == "apricot"
  expect tab.texts(css(".part [aria-pressed=true]")) == ["5", "6", "7"]
}

test "no one step loses a tutor's unsaved work, unless they say that it may" {
  set_time_limit(120s)
  tab = with_added([nap, tutors(2, "pause")])
  tab.click("Change nap")
  tab.click("Undo stroke")
  tab.type("Meaning", "doze")
  match each(
    "reload",
    "other tab",
    "Clear",
    "Cancel",
    "Change pause",
    "Delete nap",
    "Delete pause",
  ) {
    "reload" => tab.reload()
    "other tab" => open_tab("/tutor").close()
    button => tab.click(button)
  }

  if tab.is_visible("Discard") { tab.press("escape") }
  expect (strokes_on_pad(tab), tab.count(css(".part")), tab.value("Meaning")) == (5, 2, "doze")
}

test "Clear and Cancel do throw the work away, once the tutor has agreed" {
  tab = with_added([nap])
  tab.click("Change nap")
  tab.type("Meaning", "doze")
  button = each("Clear", "Cancel")
  tab.click(button)
  tab.click("Discard")
  expect (strokes_on_pad(tab), tab.value("Meaning"))
    == (0, if button == "Clear" { "doze" } else { "" })
  expect added(tab) == ["nap"]
}

test "Undo doesn't bring a deleted character back over one that a file has brought since" {
  tab = with_added([nap])
  tab.click("Delete nap")
  open_file(tab, [tutors(1, "doze")])
  wait(1s)
  tab.click("Undo")
  expect added(tab) == ["doze"]
}

test "two tabs work on one draft, so neither saves over the other's changes" {
  tab = with_added([nap])
  other = open_tab("/tutor")
  tab.click("Change nap")
  tab.type("Meaning", "doze")
  other.type("Reading", "utatane")
  tab.click("Save character")
  expect added(other) == ["doze"] and strokes_on_pad(other) == 0
  other.click("Change doze")
  expect tab.value("Reading") == "utatane"
}

test "opening an older file asks before it replaces a character that has been changed since" {
  tab = with_added([tutors(1, "doze")])
  open_file(tab, [nap])
  expect added(tab) == ["doze"]
  tab.click("Cancel")
  expect added(tab) == ["doze"]
  open_file(tab, [nap])
  wait(1s)
  tab.click("Replace")
  expect added(tab) == ["nap"]
}

test "a file changes nothing that's saved without a yes, whatever differs in it" {
  set_time_limit(120s)
  pause = tutors(2, "pause")
  other = each(
    Character { ..nap, meaning: "doze" },
    Character { ..nap, reading: "hirune" },
    Character { ..nap, strokes: nap.strokes.reversed() },
    Character { ..nap, parts: [] },
  )

  tab = with_added([nap, pause])
  open_file(tab, [tutors(3, "halt"), pause, other])
  expect tab.is_visible("Replace 1 character?")
  tab.press("escape")
  expect tab.stored(:local, "characters") == write_handout([nap, pause])
}

const two = strokes(["25,30 75,30", "10,72 90,72"])

fn open_page_of(tab: BrowserTab, meaning: Str) {
  tab.visit("/tutor")
  tab.click(css(".added a", text: meaning))
}

test "a character that's drawn after a Delete doesn't take the deleted one's star or words" {
  set_time_limit(120s)
  (tutor, learner) = (open_tab("/tutor"), open_tab("/tutor", browser: "learner"))
  add(tutor, "king", king)
  add_word(tutor, "queen", ["woman", "king"])
  open_text(learner, downloaded(tutor))
  open_page_of(learner, "king")
  learner.click("Star")

  for button in ["Change king", "Clear", "Delete the word queen", "Delete king"] {
    go_on(tutor, button)
  }

  tutor.reload()
  expect prompt(tutor) == "Add a character"
  add(tutor, "two", two)
  learner.visit("/tutor")
  open_text(learner, downloaded(tutor))
  expect learner.is_visible("Took in 1 character.") and added(learner) == ["king", "two"]
  learner.click("Change the word queen")
  expect learner.texts(css(".picked-characters .caption")) == ["woman", "king"]
  for meaning in ["king", "two"] {
    open_page_of(learner, meaning)
    expect learner.is_checked("Star") == (meaning == "king")
  }
}

test "Undo brings a deleted character back beside a new one, unless they'd have the same prompt" {
  set_time_limit(120s)
  meaning = each("two", "King")
  tab = open_tab("/tutor")
  add(tab, "king", king)
  for button in ["Change king", "Clear", "Delete king"] { go_on(tab, button) }
  add(tab, meaning, two)
  go_on(tab, "Undo")
  expect added(tab) == if meaning == "two" { ["two", "king"] } else { ["King"] }
  expect (meaning == "King") == tab.is_visible(
    "“king” can’t be brought back. Another character has this meaning and reading, so nobody could tell which to write."
  )
}
