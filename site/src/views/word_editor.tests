import test_tabs { BrowserTab, css, open_tab, wait }
import ../tutoring {
  add_word, added_words, nap, pick_character, siesta, tutors, tutors_word, with_added,
}
import ../writing { go_on, prompt }

with test_tabs

fn picked(tab: BrowserTab) -> List<Text> { tab.texts(css(".picked-characters .caption")) }
fn problems(tab: BrowserTab) -> List<Text> { tab.texts(css("form .alert")) }

test "a word is made of built-in and added characters, which may repeat, and is asked for first" {
  tab = with_added([nap])
  add_word(tab, " long nap ", ["sun, day", "nap", "nap"])
  expect added_words(tab) == ["long nap"] and tab.count(css(".added-words .glyphs svg")) == 3
  expect picked(tab) == [] and tab.value("Word’s meaning") == ""
  tab.visit("/words")
  expect prompt(tab) == "long nap" and tab.count(css(".demonstration")) == 3
}

test "a half-filled word says what it lacks, takes four characters, and outlasts a reload" {
  tab = open_tab("/tutor")
  pick_character(tab, "tree")
  tab.click("Save word")
  expect problems(tab) == ["Pick two to four characters."]
  for meaning in ["mouth", "river", "fire"] { pick_character(tab, meaning) }
  tab.type("Add a character to the word", "eye")
  expect tab.count(css("[role=option]")) == 0 and problems(tab) == ["Give the word a meaning."]
  tab.type("Word’s meaning", "JAPAN")
  expect problems(tab) == ["Give the word a reading."]
  tab.type("Word’s reading", "nihon")
  expect problems(tab)[0].starts_with("Another word has this meaning and reading")
  tab.click("Remove character 2")
  tab.reload()
  expect picked(tab) == ["tree", "river", "fire"] and tab.value("Word’s meaning") == "JAPAN"
  expect added_words(tab) == []
}

test "a word is changed in place, and unsaved work is only discarded after a question" {
  tab = with_added([nap], words: [siesta, tutors_word(2, "naps", [nap.id, nap.id])])
  other = open_tab("/tutor")
  tab.click("Change the word siesta")
  tab.type("Word’s meaning", "doze")
  for button in ["Change the word naps", "Cancel word"] {
    go_on(tab, button)
    expect tab.is_visible("Discard the unsaved word?")
    tab.press("escape")
  }

  other.click("Save word")
  expect added_words(tab) == ["doze", "naps"] and picked(tab) == []
}

test "Undo brings a deleted word back, unless one of its characters has gone since" {
  is_character_deleted = each(false, true)
  tab = with_added([nap], words: [siesta])
  tab.click("Delete the word siesta")
  expect added_words(tab) == []
  if is_character_deleted { open_tab("/tutor").click("Delete nap") }
  wait(1s)
  tab.click("Undo")
  expect added_words(tab) == if is_character_deleted { [] } else { ["siesta"] }
  expect is_character_deleted
    == tab.is_visible("“siesta” can’t be brought back. One of its characters has been deleted.")
}

test "a draft whose character has been deleted can't be saved" {
  tab = with_added([nap])
  pick_character(tab, "nap")
  tab.click("Delete nap")
  add_word(tab, "siesta", ["tree"])
  expect picked(tab) == ["Deleted", "tree"] and added_words(tab) == []
  expect problems(tab) == ["One of its characters has been deleted."]
}

test "if the browser can't keep a word, it stays in the form" {
  tab = open_tab("/tutor")
  tab.set_storage_full(true)
  add_word(tab, "trees", ["tree", "tree"])
  expect picked(tab) == ["tree", "tree"] and not tab.is_visible("Saved “trees”.")
}

test "Undo brings a deleted word back beside a new one, unless they'd have the same prompt" {
  meaning = each("doze", "Siesta")
  tab = with_added([nap], words: [siesta])
  tab.click("Change the word siesta")
  tab.click("Remove character 1")
  tab.click("Delete the word siesta")
  add_word(tab, meaning, ["tree"])
  go_on(tab, "Undo")
  expect added_words(tab) == if meaning == "doze" { ["doze", "siesta"] } else { ["Siesta"] }
  expect (meaning == "Siesta") == tab.is_visible(
    "“siesta” can’t be brought back. Another word has this meaning and reading, so nobody could tell which to write."
  )
}
