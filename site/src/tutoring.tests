// Steps on the Tutor screen that the page tests share.
import test_tabs { BrowserTab, css, open_blank_tab, role }
import ./characters/character { Character }
import ./marking/hand { named, strokes }
import ./marking/ink { Line }
import ./tutor/handout { write_handout }
import ./words/word { SavedWord }
import ./writing { go_on, write }

// 王, which isn't built in.
pub const king = strokes(["20,20 80,18", "50,19 50,83", "26,51 74,49", "10,84 90,82"])

// An added character, and an added word that has it.
pub const nap = tutors(1, "nap")
pub const siesta = tutors_word(1, "siesta", ["日", nap.id])

pub fn add(tab: BrowserTab, meaning: Str, drawing: [Line]) {
  write(tab, drawing)
  tab.type("Meaning", meaning)
  tab.type("Reading", "yomi")
  tab.click("Save character")
}

pub fn added(tab: BrowserTab) -> List<Text> { tab.texts(css(".added .caption")) }

pub fn pick_character(tab: BrowserTab, meaning: Str) {
  tab.type("Add a character to the word", meaning)
  tab.click(role(:option, meaning))
}

pub fn add_word(tab: BrowserTab, meaning: Str, characters: [Str]) {
  for character in characters { pick_character(tab, character) }
  tab.type("Word’s meaning", meaning)
  tab.type("Word’s reading", "yomi")
  tab.click("Save word")
}

pub fn added_words(tab: BrowserTab) -> List<Text> { tab.texts(css(".added-words .caption")) }

pub fn tutors(number: Int, meaning: Str) -> Character {
  Character { ..named("休"), id: "00000000-0000-4000-8000-00000000000{number}", meaning }
}

pub fn tutors_word(number: Int, meaning: Str, characters: [Text]) -> SavedWord {
  SavedWord {
    id: "00000000-0000-4000-8000-00000000010{number}",
    meaning,
    reading: "yomi",
    characters,
  }
}

pub fn with_added(characters: [Character], words: [SavedWord] = []) -> BrowserTab {
  tab = open_blank_tab()
  tab.store(:local, "characters", write_handout(characters, words))
  tab.visit("/tutor")
  tab
}

pub fn open_text(tab: BrowserTab, text: Str) {
  tab.add_file("handout.json", "application/json", text)
  tab.type(css("input[type=file]"), "handout.json")
}

pub fn open_file(tab: BrowserTab, characters: [Character], words: [SavedWord] = []) {
  open_text(tab, write_handout(characters, words))
}

// Downloads the tutor's file, and returns its text.
pub fn downloaded(tab: BrowserTab) -> Text {
  go_on(tab, "Download for a learner")
  files = tab.downloads()
  files[files.size - 1].body.utf8_lossy()
}
