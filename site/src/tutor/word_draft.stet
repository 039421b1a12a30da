// A word that a tutor is making or changing.
import json { Json }
import unicode
import ../words/word { SavedWord, Word, max_characters, min_characters }
import ./draft { prompt_key }

// `characters` has their ids. A new word has no id of its own until it's saved.
pub data WordDraft {
  id: Text = "",
  meaning: Text = "",
  reading: Text = "",
  characters: List<Text> = [],
}

pub WordDraft is Json

pub table Problem | message: Str {
  wrong_length    | "Pick two to four characters."
  lacks_character | "One of its characters has been deleted."
  no_meaning      | "Give the word a meaning."
  no_reading      | "Give the word a reading."
  same_prompt     | "Another word has this meaning and reading, so nobody could tell which to write."
}

pub fn WordDraft.of(word: SavedWord) -> WordDraft {
  SavedWord { id, meaning, reading, characters } = word
  WordDraft { id, meaning, reading, characters }
}

pub fn WordDraft.is_blank(self) -> Bool {
  @characters.is_empty() and @meaning.is_blank() and @reading.is_blank()
}

pub fn WordDraft.is_full(self) -> Bool { @characters.size >= max_characters }

pub fn WordDraft.add_character(edit self, id: Str) {
  if not @is_full() { @characters.push(id) }
}

// `known` has the id of every character that there is.
pub fn WordDraft.problem(self, known: Set<Text>, words: [Word]) -> Problem? {
  if not (min_characters <= @characters.size <= max_characters) { return :wrong_length }
  if not @characters.all(id => known.has(id)) { return :lacks_character }
  if unicode.trim(@meaning).is_empty() { return :no_meaning }
  if unicode.trim(@reading).is_empty() { return :no_reading }
  prompt = prompt_key(@meaning, @reading)
  is_taken =
    words.any(other => other.id != @id and prompt_key(other.meaning, other.reading) == prompt)
  if is_taken { :same_prompt } else { none }
}

pub fn WordDraft.finish(self, known: Set<Text>, words: [Word]) -> SavedWord fails Problem {
  if @problem(known, words) is some(problem) { fail problem }
  SavedWord {
    id: @id,
    meaning: unicode.trim(@meaning),
    reading: unicode.trim(@reading),
    characters: @characters,
  }
}
