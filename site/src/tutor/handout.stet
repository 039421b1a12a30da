// A file of characters, by which a tutor's work gets to a learner's browser.
import json { Json }
import uuid
import ../characters/character { Character }
import ./draft { Draft }

data Handout { characters: List<Character> }
Handout is Json

pub fn write_handout(characters: [Character]) -> Text { json.encode(Handout { characters }) }

pub data Contents { accepted: List<Character> = [], refused: Size = 0 }

// It's none if the text isn't a handout. Each character is held to the same rules as one that's
// drawn here, and needs a tutor's kind of id, so that it can't stand in for a built-in one.
pub fn read_handout(text: Str, library: [Character]) -> Contents? {
  handout = try json.try_decode<Handout>(text)
  var contents = Contents {}, known = library.list()
  for character in handout.characters {
    if admitted(character, known) is some(checked) {
      known.push(checked)
      contents.accepted.push(checked)
    } else {
      contents.refused += 1
    }
  }

  contents
}

fn admitted(character: Character, library: [Character]) -> Character? {
  if uuid.parse(character.id) is none { return none }
  Draft.of(character).finish(library) catch _ { none }
}
