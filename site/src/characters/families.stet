// Groups characters by the parts that they share.
import ./character { Character }

// `simplest` is the member with the fewest strokes, which shows the part best.
pub data Family { key part: Text, simplest: Character, size: Size }

// The largest families come first.
pub fn families(library: [Character]) -> List<Family> {
  var found = Map<Text, Family>()
  for character in library {
    for part in character.part_names() {
      edit family = found.get_or_insert(part, Family { part, simplest: character, size: 0 })
      family.size += 1
      if character.strokes.size < family.simplest.strokes.size { family.simplest = character }
    }
  }

  found.values().sorted_by(family => -family.size)
}
