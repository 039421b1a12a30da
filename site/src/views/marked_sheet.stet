// The drawing as it comes back: the model in blue pencil under it, and the corrections in red.
import math { tau }
import ../marking/curve { Curve, Vector }
import ../marking/ink { Line }
import ../marking/mark { Mark }
import ../review/fault { Fault, faults }
import ../review/overlay { Overlay, overlay }
import ./glyph { Guides, path_of }

const tag_spacing = 80.0
const tag_margin = 48.0
const tags_across = 12

pub view MarkedSheet(mark: Mark, model: [Line], drawing: [Line]) {
  live shown = overlay(drawing, model, mark)

  <svg class="square marked" viewBox="0 0 1000 1000" role="img" aria-label="Your writing, marked">
    <Guides/>
    <MarkedInk mark={mark} shown={@shown}/>
    <Tags spots={tag_spots(faults(mark), mark, @shown)}/>
    if mark.is_perfect() { <FlowerCircle/> }
  </svg>
}

// One character. In a word it's smaller, and is marked with a finer pen.
pub view MarkedInk(mark: Mark, shown: Overlay, is_fine: Bool = false) {
  live wrong = faults(mark).flat_map(fault => drawn_strokes(fault, mark))

  <g class.fine={is_fine}>
    for at, line in shown.model key at {
      <path class="ink model" class.missing={mark.missing.has(Size(at))} d={path_of(line)}/>
    }
    for at, line in shown.drawing key at {
      <path class="ink drawn" class.lit={@wrong.has(Size(at))} d={path_of(line)}/>
    }
    for at in mark.backward { <Arrow line={shown.model[at]} is_fine={is_fine}/> }
    for at, split in mark.shape.apart key at { <CloseUp bridge={shown.bridge(split, mark)}/> }
  </g>
}

pub view Tags(spots: [Vector]) {
  for at, spot in spots key at {
    <g class="tag" transform="translate({spot.x.round()} {spot.y.round()})">
      <circle r="29"/>
      <text>{letter(at)}</text>
    </g>
  }
}

fn drawn_strokes(fault: Fault, mark: Mark) -> List<Size> {
  if fault is :extra(at) { return [at] }
  mark.pairs.filter(pair => fault.strokes().has(pair.model)).map(pair => pair.drawn)
}

// The letters of the list of corrections: A to Z, and then AA.
fn letter(at: Int) -> Text {
  last = "{Char(u8(Int('A') + at % 26))}"
  if at < 26 { last } else { letter(at / 26 - 1) + last }
}

fn tag_spots(found: [Fault], mark: Mark, shown: Overlay) -> List<Vector> {
  cleared(found.map(fault => tag_spot(fault, mark, shown) else Vector { x: 60.0, y: 60.0 }))
}

// Each tag goes where it's wanted, unless another is there.
pub fn cleared(wanted: [Vector]) -> List<Vector> {
  var spots = List<Vector>()
  for spot in wanted { spots.push(clear_spot(spot, spots)) }
  spots
}

// The nearest spot on the sheet that has room. If it's full, the tags have to overlap.
fn clear_spot(wanted: Vector, taken: [Vector]) -> Vector {
  start = wanted.kept_on_pad(tag_margin)
  var choices = List<Vector>()
  for across in -tags_across..=tags_across {
    for down in -tags_across..=tags_across {
      spot = start + Vector { x: F64(across), y: F64(down) } * tag_spacing
      if spot == spot.kept_on_pad(tag_margin) { choices.push(spot) }
    }
  }

  clear = choices.filter(spot => taken.all(other => (other - spot).length() >= tag_spacing - 1.0))
  clear.min_by(spot => (spot - start).squared()) else start
}

// A tag goes at the start of a drawn stroke, at the end of a missing one, or beside a gap between
// parts. It's none for a fault of the whole character.
pub fn tag_spot(fault: Fault, mark: Mark, shown: Overlay) -> Vector? {
  if drawn_strokes(fault, mark).first() is some(at) {
    return Curve.of_line(shown.drawing[at]).before_start(52.0)
  }

  if fault.strokes().first() is some(at) {
    return Curve.of_line(shown.model[at]).reversed().before_start(52.0)
  }

  if fault is :apart(split) {
    (from, to) = shown.bridge(split, mark)
    return (from + to) / 2.0
      + Vector { x: to.y - from.y, y: from.x - to.x }.with_length(tag_spacing)
  }

  none
}

// Runs beside the first stretch of a stroke, the way that the stroke should go.
view Arrow(line: Line, is_fine: Bool) {
  live curve = Curve.of_line(line)
  live angle = (@curve.points[5] - @curve.points[1]).degrees()

  <path
    class="arrow"
    transform="translate({@curve.points[1].x.round()} {@curve.points[1].y.round()}) rotate({@angle.round()})"
    d={
      if is_fine {
        "M 0 -28 H 70 M 56 -39 L 70 -28 L 56 -17"
      } else {
        "M 0 -52 H 130 M 104 -72 L 130 -52 L 104 -32"
      }
    }
  />
}

// Two arrows that point at each other, across a gap between parts.
pub view CloseUp(bridge: (Vector, Vector)) {
  live middle = (bridge.0 + bridge.1) / 2.0
  live across = bridge.1 - bridge.0
  live reach = max(@across.length() / 2.0 - 30.0, 55.0).round()

  <path
    class="arrow close-up"
    transform="translate({@middle.x.round()} {@middle.y.round()}) rotate({@across.degrees().round()})"
    d="M {-@reach} 0 H -10 M -36 -20 L -10 0 L -36 20 M {@reach} 0 H 10 M 36 -20 L 10 0 L 36 20"
  />
}

// A hanamaru: the spiral with petals that a Japanese teacher draws on good work.
pub view FlowerCircle() {
  <path class="flower writing" transform="translate(868 132)" pathLength="1" d={flower}/>
}

const flower: Text = flower_path()

fn flower_path() -> Text {
  var path = "M 0 0"
  for step in 1..=60 { path.add(" L {polar(F64(step), F64(step) / 24.0)}") }
  for petal in 1..=7 {
    path.add(" A 28 28 0 1 1 {polar(62.0, 2.5 + F64(petal) / 7.0)}")
  }

  path
}

fn polar(radius: F64, turns: F64) -> Text {
  "{(radius * (turns * tau).cos()).to_fixed(1)} {(radius * (turns * tau).sin()).to_fixed(1)}"
}
