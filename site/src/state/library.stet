// The characters and words that can be asked for: those that a tutor has added, and the built-in
// ones.
import json { Json }
import storage
import ../characters/catalog { built_in }
import ../characters/character { Character }
import ../words/vocabulary { supplied }
import ../words/word { SavedWord, Word, spelled_out }

data Added { characters: List<Character> = [], words: List<SavedWord> = [] }
Added is Json

// A character that's already there keeps its place.
fn Added.put(edit self, character: Character) {
  match @characters.find_where(other => other.id == character.id) {
    some(at) => @characters[at] = character
    none => @characters.push(character)
  }
}

fn Added.put_word(edit self, word: SavedWord) {
  match @words.find_where(other => other.id == word.id) {
    some(at) => @words[at] = word
    none => @words.push(word)
  }
}

live saved = storage.slot("characters", Added {})

pub live added = @saved.value.characters
pub live is_saved = not @saved.has_failed

// A tutor adds a character because it's needed, so it's introduced ahead of the built-in ones.
pub live all: List<Character> = @added + built_in

// The same goes for words.
pub live added_words = spelled_out(@saved.value.words, @all)
pub live words: List<Word> = @added_words + supplied

pub fn find(id: Str) -> Character? { @all.first_where(character => character.id == id) }
pub fn find_word(id: Str) -> Word? { @words.first_where(word => word.id == id) }

// Returns false if the browser wouldn't keep them.
pub fn save(characters: [Character], new_words: [SavedWord] = []) -> Bool {
  @saved.change(it => {
    for character in characters { it.put(character) }
    for word in new_words { it.put_word(word) }
  })

  @is_saved
}

pub fn remove(id: Str) {
  @saved.change(it => it.characters.retain(other => other.id != id))
}

pub fn remove_word(id: Str) {
  @saved.change(it => it.words.retain(other => other.id != id))
}
