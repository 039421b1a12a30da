// A word to learn: its prompt, and the characters that it's written with.
import json { Json }
import ../characters/character { Character, Model }
import ../marking/frame { framed_with_margin }
import ../marking/ink { Line, Point, bounds }
import ./way { Way }

pub const min_characters = 2
pub const max_characters = 4

// A good gap between two models, which are about 800 across.
const model_gap = 180
const model_margin = 40

pub data Word { key id: Text, meaning: Text, reading: Text, characters: List<Character> }
  where min_characters <= characters.size <= max_characters

// A tutor's word as it's kept, and as it travels. It has only the ids of its characters.
pub data SavedWord { key id: Text, meaning: Text, reading: Text, characters: List<Text> }
  where min_characters <= characters.size <= max_characters

pub SavedWord is Json

pub fn Word.saved(self) -> SavedWord {
  SavedWord {
    id: @id,
    meaning: @meaning,
    reading: @reading,
    characters: @characters.map(one => one.id),
  }
}

// Looks up the words' characters, and leaves out any word that lacks one. If two characters have
// the same id, the later one is used.
pub fn spelled_out(words: [SavedWord], library: [Character]) -> List<Word> {
  var places = Map<Text, Size>()
  for at, character in library { places[character.id] = at }
  words.filter(word => word.characters.all(id => places.has(id))).map(word => Word {
    id: word.id,
    meaning: word.meaning,
    reading: word.reading,
    characters: word.characters.map(id => library[places[id]]),
  })
}

// One character of a word, as far as writing it goes.
pub data Letter { id: Text, strokes: Model }
pub Letter is Json

pub fn Word.spelling(self) -> List<Letter> {
  claim result.size == @characters.size
  claim every at, one in @characters {
    result[at].id == one.id and result[at].strokes == one.strokes
  }

  @characters.map(one => Letter { id: one.id, strokes: one.strokes })
}

pub fn Word.stroke_counts(self) -> List<Size> {
  @characters.map(character => character.strokes.size)
}

// The word's model as it should be written on the pad, with even gaps.
pub fn Word.written(self, way: Way) -> List<Line> {
  var lines = List<Line>(), reached = 0
  for character in @characters {
    box = bounds(character.strokes)
    shift = reached - way.start(box)
    (dx, dy) = if way == :across { (shift, 0) } else { (0, shift) }
    for line in character.strokes {
      lines.push(line.map(p => Point { x: p.x + dx, y: p.y + dy }))
    }

    reached = way.end(box) + shift + model_gap
  }

  framed_with_margin(lines, model_margin)
}
