// A file of characters, by which a tutor's work gets to a learner's browser.
import json { Json }
import uuid
import ../characters/character { Character }
import ../words/word { SavedWord }
import ./draft { Draft, prompt_key }

data Handout { characters: List<Character>, words: List<SavedWord> = [] }
Handout is Json

pub fn write_handout(characters: [Character], words: [SavedWord] = []) -> Text {
  json.encode(Handout { characters, words })
}

pub data Contents { accepted: List<Character> = [], refused: Size = 0 }

// It's none if the text isn't a handout. Each character is held to the same rules as one that's
// drawn here, and needs a tutor's kind of id, so that it can't stand in for a built-in one.
pub fn read_handout(text: Str, library: [Character]) -> Contents? {
  handout = try json.try_decode<Handout>(text)
  accepted = without_clashes(handout.characters.filter_map(completed), library)
  Contents { accepted, refused: handout.characters.size - accepted.size }
}

fn completed(character: Character) -> Character? {
  if uuid.parse(character.id) is none { return none }
  Draft.of(character).finish([]) catch _ { none }
}

// A character that's about to be replaced gives up its prompt. It keeps it if its replacement is
// left out, and that may leave out another.
fn without_clashes(incoming: [Character], library: [Character]) -> List<Character> {
  var rest = incoming.list()
  loop {
    replaced = Set.of(rest.map(one => one.id))
    staying = library.filter(one => not replaced.has(one.id))
    var prompts = Set.of(staying.map(one => prompt_key(one.meaning, one.reading)))
    var ids = Set<Text>()
    count = rest.size
    rest.retain(one => ids.add(one.id) and prompts.add(prompt_key(one.meaning, one.reading)))
    if rest.size == count { return rest }
  }
}
