// A character that a tutor is drawing or changing.
import json { Json }
import unicode
import ../characters/character { Character, Part, max_strokes }
import ../marking/ink { Line, is_on_pad }
import ./tidy { tidied }

pub type Draft {
  pub id: Text,
  pub meaning: Text = "",
  pub reading: Text = "",
  pub readonly strokes: List<Line> = [],
  pub readonly parts: List<Part> = [],
  // Tidying rounds, so doing it again at each save would wear a model away.
  is_tidy: Bool = false,
  // The model as it was before the pad was touched, which Undo may bring back.
  untouched: List<Line> = [],
}
  claim @strokes.size <= max_strokes
  // A part never names a stroke that has been undone.
  claim every part in @parts {
    every at in part.strokes { at < @strokes.size }
  }

pub Draft is Json

pub table Problem | message: Str {
  no_strokes      | "Draw the character first."
  no_meaning      | "Give it a meaning."
  no_reading      | "Give it a reading."
  same_prompt     | "Another character has this meaning and reading, so nobody could tell which to write."
  unnamed_part    | "Name each part, or remove it."
  empty_part      | "Pick each part’s strokes, or remove it."
}

pub fn Draft.new(id: Str) -> Draft { Draft { id } }

pub fn Draft.of(character: Character) -> Draft {
  Character { id, meaning, reading, strokes, parts } = character
  Draft { id, meaning, reading, strokes, parts, is_tidy: is_on_pad(strokes) }
}

pub fn Draft.is_blank(self) -> Bool {
  @strokes.is_empty() and @meaning.is_blank() and @reading.is_blank()
}

pub fn Draft.is_full(self) -> Bool { @strokes.size == max_strokes }

fn Draft.touch(edit self) {
  if @is_tidy { @untouched = @strokes }
  @is_tidy = false
}

pub fn Draft.add_stroke(edit self, line: Line) {
  if @is_full() { return }
  @touch()
  @strokes.push(line)
}

// Keeps the first strokes. A part that loses all of its strokes goes with them.
pub fn Draft.truncate(edit self, count: Size) {
  var kept = List<Part>()
  for part in @parts {
    strokes = part.strokes.filter(at => at < count)
    if part.strokes.is_empty() or not strokes.is_empty() {
      kept.push(Part { name: part.name, strokes })
    }
  }

  @touch()
  @parts = kept
  @strokes.truncate(count)
}

pub fn Draft.add_part(edit self, name: Str, strokes: [Size]) {
  @parts.push(Part { name, strokes: strokes.filter(at => at < @strokes.size) })
}

pub fn Draft.remove_part(edit self, index: Size) { @parts.remove(index) }
pub fn Draft.rename_part(edit self, index: Size, name: Str) { @parts[index].name = name }

pub fn Draft.toggle(edit self, index: Size, stroke: Size) {
  if @parts[index].strokes.has(stroke) {
    @parts[index].strokes.retain(at => at != stroke)
  } else if stroke < @strokes.size {
    @parts[index].strokes.push(stroke)
  }
}

// Parts are matched by name, so "Tree " has to become "tree", and so does a full-width "ｔｒｅｅ".
pub fn part_name(typed: Str) -> Text { unicode.lower(unicode.trim(unicode.nfkc(typed))) }

pub fn Draft.problem(self, library: [Character]) -> Problem? {
  if @strokes.is_empty() { return :no_strokes }
  if unicode.trim(@meaning).is_empty() { return :no_meaning }
  if unicode.trim(@reading).is_empty() { return :no_reading }
  prompt = prompt_key(@meaning, @reading)
  if library.any(other => other.id != @id and prompt_key(other.meaning, other.reading) == prompt) {
    return :same_prompt
  }

  if @parts.any(part => part_name(part.name).is_empty()) { return :unnamed_part }
  if @parts.any(part => part.strokes.is_empty()) { :empty_part } else { none }
}

// Two prompts that read the same have the same key.
pub fn prompt_key(meaning: Str, reading: Str) -> (Text, Text) {
  (unicode.name_key(unicode.nfkc(meaning)), unicode.name_key(unicode.nfkc(reading)))
}

pub fn Draft.finish(self, library: [Character]) -> Character fails Problem {
  if @problem(library) is some(problem) { fail problem }
  Character {
    id: @id,
    meaning: unicode.trim(@meaning),
    reading: unicode.trim(@reading),
    strokes: if @is_tidy or @strokes == @untouched { @strokes } else { tidied(@strokes) },
    parts: @parts.map(part => Part {
      name: part_name(part.name),
      strokes: each_once(part.strokes),
    }),
  }
}

fn each_once(strokes: [Size]) -> List<Size> {
  var found = strokes.sorted()
  found.dedup()
  found
}
