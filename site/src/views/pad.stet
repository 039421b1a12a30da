// The square that's written on, with a finger, a pen or a mouse.
import ../marking/ink { Line, Point }
import ../marking/pointer { pad_point, steadied, tremor_on }
import ./glyph { Guides, path_of }

// The stroke that's being drawn, and the pointer that's drawing it.
data Touch { pointer: Int, is_pen: Bool, points: Line }

// `children` is drawn under the ink.
pub view Pad(strokes: [Line], on.stroke: Line, children: view(), has_guides: Bool = true) {
  var touch: Touch? = none

  fn begin(event: PointerEvent) {
    if event.button != 0 { return }

    // A second finger is ignored, but a pen takes over from the palm that landed before it.
    if @touch is some(held) and held.pointer != event.id and (held.is_pen or not event.pen) {
      return
    }

    @touch = Touch { pointer: event.id, is_pen: event.pen, points: [point_of(event)] }
  }

  fn extend(event: PointerEvent) {
    point = point_of(event)
    if edit @touch is some(held) and held.pointer == event.id and held.points.last() != point {
      held.points.push(point)
    }
  }

  fn release(event: PointerEvent) -> Line? {
    if @touch?.pointer != event.id { return none }
    @touch.take()?.points
  }

  fn finish(event: PointerEvent) {
    extend(event)

    // A tap that never moved leaves no ink. Any movement counts, so that size doesn't matter.
    if release(event) is some(line) and line.size > 1 {
      on.stroke(steadied(line, tremor_on(event.width)))
    }
  }

  <svg
    class="square pad"
    viewBox="0 0 1000 1000"
    role="img"
    aria-label="Writing pad"
    on.pointerdown={begin(event)}
    on.pointermove={extend(event)}
    on.pointerup={finish(event)}
    on.pointercancel={_ = release(event)}
  >
    if has_guides { <Guides/> }
    children()
    for at, line in strokes key at { <path class="ink drawn" d={path_of(line)}/> }
    if @touch is some(held) { <path class="ink wet" d={path_of(held.points)}/> }
  </svg>
}

fn point_of(event: PointerEvent) -> Point { pad_point(event.x, event.y, event.width, event.height) }
