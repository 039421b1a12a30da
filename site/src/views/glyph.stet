// Draws characters from their strokes, so the page needs no Japanese font.
import ../characters/character { Character }
import ../characters/numbering { number_spots }
import ../marking/ink { Line }

const seconds_a_stroke = 0.55

// A lone point is only painted if the path has a segment, so that's given one of no length.
pub fn path_of(line: Line) -> Text {
  points = line.map(point => "{point.x} {point.y}")
  "M {points[0]} L {points[min(1, points.size - 1)..].join(" L ")}"
}

// The dotted cross of practice paper.
pub view Guides() { <path class="guides" d="M 500 0 V 1000 M 0 500 H 1000"/> }

// The strokes in `lit` are drawn in red. There's always a word beside it, so it has no label.
pub view Glyph(character: Character, lit: [Size] = []) {
  <svg class="square" viewBox="0 0 1000 1000" aria-hidden="true">
    for at, line in character.strokes key at {
      <path class="ink" class.lit={lit.has(Size(at))} d={path_of(line)}/>
    }
  </svg>
}

// A character that writes itself, and numbers each stroke as it goes. In a word, it waits for the
// strokes before it.
pub view Demonstration(character: Character, strokes_before: Int = 0) {
  <svg class="square demonstration" viewBox="0 0 1000 1000" role="img" aria-label="The model">
    <Guides/>
    for at, line in character.strokes key at { <path class="ink faint" d={path_of(line)}/> }
    for at, line in character.strokes key at {
      <path
        class="ink writing"
        d={path_of(line)}
        pathLength="1"
        style.animation-delay="{0.3 + F64(strokes_before + at) * seconds_a_stroke}s"
      />
    }
    <StrokeNumbers strokes={character.strokes}/>
  </svg>
}

pub view StrokeNumbers(strokes: [Line]) {
  for at, spot in number_spots(strokes) key at {
    <text class="stroke-number" x={spot.x.round()} y={spot.y.round()}>"{at + 1}"</text>
  }
}
