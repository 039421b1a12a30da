// The characters that can be asked for.
import ../characters/catalog { built_in }
import ../characters/character { Character }

pub live all: List<Character> = built_in

pub fn find(id: Str) -> Character? { @all.first_where(character => character.id == id) }
