// Shares a lesson between characters: a mistake in a part brings up others that contain it.
import json { Json }
import ../characters/character { Character }

const relatives_a_mistake = 2

// The character `id` is waiting to be asked for, because of a mistake in its `part`.
pub data Reminder { id: Text, part: Text }
pub Reminder is Json

pub fn is_relative(other: Character, of: Character, part: Str) -> Bool {
  claim result == (other.id != of.id and any own in other.parts { own.name == part })

  other.id != of.id and other.has_part(part)
}

pub fn relatives(library: [Character], of: Character, part: Str) -> List<Character> {
  library.filter(other => is_relative(other, of, part))
}

pub spec fn is_waiting(queue: [Reminder], id: Str) -> Bool {
  any one in queue { one.id == id }
}

// Queues the first few relatives in `library`, unless they're already waiting.
pub fn remind(edit queue: List<Reminder>, library: [Character], written: Character, part: Str) {
  claim if library.any(other => is_relative(other, written, part)) {
    any other in library {
      is_relative(other, written, part) and is_waiting(queue, other.id)
    }
  }

  claim every one in old queue { queue.has(one) }
  claim every one in queue {
    (old queue).has(one)
      or (one.part == part
        and any other in library { other.id == one.id and is_relative(other, written, part) })
  }

  found = relatives(library, written, part)
  for other in found.first_items(relatives_a_mistake) {
    if not queue.any(one => one.id == other.id) { queue.push(Reminder { id: other.id, part }) }
  }
}
