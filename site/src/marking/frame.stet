// Takes the size and the position out of a drawing. The marker only ever sees what this returns.
import ./ink { Bounds, Line, Point, bounds }

pub const frame_size = 1000

// Scales and moves a drawing so that it's centered in the frame, and its longer side fills it.
pub fn framed(drawing: [Line]) -> List<Line> {
  claim result.size == drawing.size

  if drawing.is_empty() { return [] }
  box = bounds(drawing)
  drawing.map(line => line.map(point => fit(point, box)))
}

// The same, with room left round it.
pub fn framed_with_margin(drawing: [Line], margin: Int) -> List<Line> {
  require 0 <= margin < frame_size / 2

  inner = frame_size - 2 * margin
  framed(drawing).map(line => line.map(point => Point {
    x: margin + point.x * inner / frame_size,
    y: margin + point.y * inner / frame_size,
  }))
}

fn fit(point: Point, box: Bounds) -> Point {
  require box.holds(point)

  Point {
    x: along_frame(2 * (point.x - box.left) + box.extent() - box.width(), 2 * box.extent()),
    y: along_frame(2 * (point.y - box.top) + box.extent() - box.height(), 2 * box.extent()),
  }
}

// The place that's `part / whole` of the way across the frame.
fn along_frame(part: Int, whole: Int) -> Int {
  require 0 <= part <= whole <= 4 * ink.reach
  claim 0 <= result <= frame_size

  if whole == 0 { frame_size / 2 } else { part * frame_size / whole }
}

// An enlargement by `up / down`, and then a move by `dx / down` and `dy / down`.
pub spec data Zoom { up: Int, down: Int, dx: Int, dy: Int }

spec fn carries(zoom: Zoom, from: Point, to: Point) -> Bool {
  zoom.down * to.x == zoom.up * from.x + zoom.dx and zoom.down * to.y == zoom.up * from.y + zoom.dy
}

// `after` is `before` at another size and in another place.
pub spec fn is_zoomed(before: [Line], after: [Line], zoom: Zoom) -> Bool {
  zoom.up > 0 and zoom.down > 0 and before.size == after.size and every i in 0..before.size {
    before[i].size == after[i].size
      and every j in 0..before[i].size { carries(zoom, before[i][j], after[i][j]) }
  }
}

pub proof fn zoom_is_lost(before: [Line], after: [Line], zoom: Zoom) {
  require is_zoomed(before, after, zoom)
  claim framed(before) == framed(after)

  if before.is_empty() { return }
  (old_box, new_box) = (bounds(before), bounds(after))
  box_follows(before, after, zoom, old_box, new_box)
  prove every i in 0..before.size {
    every j in 0..before[i].size { fit(before[i][j], old_box) == fit(after[i][j], new_box) }
  } by {
    point_follows(before[i][j], after[i][j], zoom, old_box, new_box)
  }
}

pub spec fn carries_box(zoom: Zoom, from: Bounds, to: Bounds) -> Bool {
  zoom.down * to.left == zoom.up * from.left + zoom.dx
    and zoom.down * to.right == zoom.up * from.right + zoom.dx
    and zoom.down * to.top == zoom.up * from.top + zoom.dy
    and zoom.down * to.bottom == zoom.up * from.bottom + zoom.dy
}

pub proof fn box_follows(before: [Line], after: [Line], zoom: Zoom, from: Bounds, to: Bounds) {
  require is_zoomed(before, after, zoom), ink.is_tight(from, before), ink.is_tight(to, after)
  claim carries_box(zoom, from, to)
}

proof fn point_follows(point: Point, image: Point, zoom: Zoom, from: Bounds, to: Bounds) {
  require zoom.up > 0, zoom.down > 0, from.holds(point), to.holds(image)
  require carries(zoom, point, image), carries_box(zoom, from, to)
  claim fit(point, from) == fit(image, to)

  // The box grows by the same ratio as the distances in it, so each fraction stays the same.
  prove zoom.down * to.extent() == zoom.up * from.extent()

  ratio_is_kept(
    2 * (point.x - from.left) + from.extent() - from.width(),
    2 * from.extent(),
    2 * (image.x - to.left) + to.extent() - to.width(),
    2 * to.extent(),
    zoom,
  )
  ratio_is_kept(
    2 * (point.y - from.top) + from.extent() - from.height(),
    2 * from.extent(),
    2 * (image.y - to.top) + to.extent() - to.height(),
    2 * to.extent(),
    zoom,
  )
}

// Two fractions that are equal are rounded down to the same place.
proof fn ratio_is_kept(part: Int, whole: Int, new_part: Int, new_whole: Int, zoom: Zoom) {
  require zoom.up > 0, zoom.down > 0, 0 <= part <= whole, 0 <= new_part <= new_whole
  require zoom.down * new_part == zoom.up * part, zoom.down * new_whole == zoom.up * whole
  claim (whole == 0) == (new_whole == 0)
  claim if whole > 0 {
    part * frame_size / whole == new_part * frame_size / new_whole
  }
}

// The same strokes in another order are framed in the same way.
pub proof fn order_is_kept_apart(drawing: [Line], shuffled: [Line]) {
  require is_permutation(drawing, shuffled)
  claim is_permutation(framed(drawing), framed(shuffled))
}
