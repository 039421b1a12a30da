// A file of characters and words, by which a tutor's work gets to a learner's browser.
import json { Json }
import uuid
import ../characters/character { Character }
import ../words/word { SavedWord, Word }
import ./draft { Draft, prompt_key }
import ./word_draft { WordDraft }

data Handout { characters: List<Character>, words: List<SavedWord> = [] }
Handout is Json

pub fn write_handout(characters: [Character], words: [SavedWord] = []) -> Text {
  json.encode(Handout { characters, words })
}

pub data Contents {
  accepted: List<Character> = [],
  refused: Size = 0,
  accepted_words: List<SavedWord> = [],
  refused_words: Size = 0,
}

// It's none if the text isn't a handout. Each character or word is held to the same rules as one
// that's made here, and needs a tutor's kind of id, so that it can't stand in for a built-in one.
pub fn read_handout(text: Str, library: [Character], words: [Word] = []) -> Contents? {
  handout = try json.try_decode<Handout>(text)
  accepted = without_clashes(handout.characters.filter_map(completed), library, one => {
    Label { id: one.id, prompt: prompt_key(one.meaning, one.reading) }
  })

  known = Set.of(library.map(one => one.id) + accepted.map(one => one.id))
  complete_words = handout.words.filter_map(word => completed_word(word, known))
  accepted_words = without_clashes(complete_words, words.map(word => word.saved()), one => {
    Label { id: one.id, prompt: prompt_key(one.meaning, one.reading) }
  })

  Contents {
    accepted,
    refused: handout.characters.size - accepted.size,
    accepted_words,
    refused_words: handout.words.size - accepted_words.size,
  }
}

fn completed(character: Character) -> Character? {
  if uuid.parse(character.id) is none { return none }
  Draft.of(character).finish([]) catch _ { none }
}

fn completed_word(word: SavedWord, known: Set<Text>) -> SavedWord? {
  if uuid.parse(word.id) is none { return none }
  WordDraft.of(word).finish(known, []) catch _ { none }
}

// No two characters may share either of these, and nor may two words.
type Label { id: Text, prompt: (Text, Text) }

// One that's about to be replaced gives up its prompt. It keeps it if its replacement is left out,
// and that may leave out another.
fn without_clashes<T: Copy>(incoming: [T], library: [T], label_of: fn(T) -> Label) -> List<T> {
  var rest = incoming.list()
  own = library.map(label_of)
  loop {
    replaced = Set.of(rest.map(one => label_of(one).id))
    var prompts = Set.of(own.filter(one => not replaced.has(one.id)).map(one => one.prompt))
    var ids = Set<Text>()
    count = rest.size
    rest.retain(one => {
      label = label_of(one)
      ids.add(label.id) and prompts.add(label.prompt)
    })

    if rest.size == count { return rest }
  }
}
