// The characters that she needs now.
import json { Json }

// A star is kept by its character's id, so it outlasts any change to the character, and a Delete.
pub data Stars { ids: Set<Text> = Set() }
pub Stars is Json

pub fn Stars.set_star(edit self, id: Str, is_starred: Bool) {
  if is_starred { @ids.add(id) } else { @ids.swap_remove(id) }
}
