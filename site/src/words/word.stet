// A word to learn: its prompt, and the characters that it's written with.
import ../characters/character { Character }

pub const min_characters = 2
pub const max_characters = 4

pub data Word { key id: Text, meaning: Text, reading: Text, characters: List<Character> }
  where min_characters <= characters.size <= max_characters

pub fn Word.stroke_counts(self) -> List<Size> {
  @characters.map(character => character.strokes.size)
}
