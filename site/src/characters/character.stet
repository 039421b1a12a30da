// A character to learn: its prompt, its model strokes, and the parts that it shares with others.
import json { Json }
import ../marking/ink { Line }

// The most complex kanji in everyday use has 29 strokes.
pub const max_strokes = 30

pub type Model = List<Line> where 1 <= it.size <= max_strokes

// A component, such as the tree in "rest". Parts of different characters are the same component if
// they have the same name. `strokes` counts from 0, as every stroke's number does until it's shown.
pub data Part { name: Text, strokes: List<Size> }
pub Part is Json

pub data Character { key id: Text, meaning: Text, reading: Text, strokes: Model, parts: List<Part> }
  where parts.all(part => not part.strokes.is_empty() and part.strokes.all(at => at < strokes.size))

pub Character is Json

pub fn Character.has_part(self, name: Str) -> Bool {
  claim result == any part in @parts { part.name == name }

  @parts.any(part => part.name == name)
}

// Each name once, although "grove" has two trees.
pub fn Character.part_names(self) -> List<Text> {
  var names = List<Text>()
  for part in @parts { names.push_unique(part.name) }
  names
}

pub fn Character.strokes_of(self, name: Str) -> List<Size> {
  @parts.filter(part => part.name == name).flat_map(part => part.strokes)
}
