// Measures ink along the line of writing, which runs across the page or down it.
import json { Json }
import ../marking/frame { Zoom, box_follows, is_zoomed }
import ../marking/ink { Bounds, Line, bounds }

pub table Way | label: Str {
  across      | "Across"
  down        | "Down"
}

pub Way is Json

pub fn Way.start(self, box: Bounds) -> Int {
  if self == :across { box.left } else { box.top }
}

pub fn Way.end(self, box: Bounds) -> Int {
  if self == :across { box.right } else { box.bottom }
}

// The white between two lots of ink. It's zero if they touch, and less if they overlap.
pub fn Way.gap(self, before: [Line], beyond: [Line]) -> Int {
  require not before.is_empty(), not beyond.is_empty()

  @start(bounds(beyond)) - @end(bounds(before))
}

fn Way.start_of(self, line: Line) -> Int { @start(bounds([line])) }

fn rank(start: Int, starts: [Int]) -> Int { starts.count(other => other < start) }

// A stroke's rank is how many others begin before it along the line. That doesn't depend on when
// it was drawn, or on the drawing's size or place.
pub spec fn Way.rank_in(self, line: Line, drawing: [Line]) -> Int {
  drawing.count(other => @start_of(other) < @start_of(line))
}

pub fn Way.ranks(self, drawing: [Line]) -> List<Int> {
  claim result == drawing.map(line => @rank_in(line, drawing))

  starts = drawing.map(line => @start_of(line))
  starts.map(start => rank(start, starts))
}

// The strokes whose ranks are in `from..to`, in the order that they were drawn.
pub fn Way.ranked(self, drawing: [Line], from: Int, to: Int) -> List<Line> {
  claim result == drawing.filter(line => from <= @rank_in(line, drawing) < to)

  starts = drawing.map(line => @start_of(line))
  drawing.filter(line => from <= rank(@start_of(line), starts) < to)
}

pub proof fn ranks_are_in_range(drawing: [Line], way: Way) {
  claim every line in drawing { 0 <= way.rank_in(line, drawing) < drawing.size }
}

pub proof fn ranked_adds_up(drawing: [Line], from: Int, to: Int, way: Way) {
  require 0 <= from <= to
  claim way.ranked(drawing, 0, to).size
    == way.ranked(drawing, 0, from).size + way.ranked(drawing, from, to).size
}

// Leaving ink out on either side never narrows a gap.
pub proof fn less_ink_has_more_gap(
  before: [Line],
  beyond: [Line],
  some_before: [Line],
  some_beyond: [Line],
  way: Way,
) {
  require not some_before.is_empty(), not some_beyond.is_empty()
  require every line in some_before { before.has(line) }
  require every line in some_beyond { beyond.has(line) }
  claim way.gap(some_before, some_beyond) >= way.gap(before, beyond)
}

pub proof fn order_changes_no_box(drawing: [Line], shuffled: [Line]) {
  require is_permutation(drawing, shuffled), not drawing.is_empty()
  claim bounds(drawing) == bounds(shuffled)
}

pub proof fn order_changes_no_rank(
  drawing: [Line],
  shuffled: [Line],
  from: Int,
  to: Int,
  way: Way,
) {
  require is_permutation(drawing, shuffled)
  claim is_permutation(way.ranked(drawing, from, to), way.ranked(shuffled, from, to))
}

pub proof fn zoom_changes_no_rank(before: [Line], after: [Line], zoom: Zoom, way: Way) {
  require is_zoomed(before, after, zoom)
  claim every at in 0..before.size {
    way.rank_in(before[at], before) == way.rank_in(after[at], after)
  }

  prove every at in 0..before.size {
    zoom.down * way.start_of(after[at])
      == zoom.up * way.start_of(before[at]) + if way == :across { zoom.dx } else { zoom.dy }
  } by {
    box_follows([before[at]], [after[at]], zoom, bounds([before[at]]), bounds([after[at]]))
  }
}

proof fn like_picks_stay_zoomed(
  before: [Line],
  after: [Line],
  zoom: Zoom,
  picks_before: fn(Line) -> Bool,
  picks_after: fn(Line) -> Bool,
) {
  require is_zoomed(before, after, zoom)
  require every at in 0..before.size { picks_before(before[at]) == picks_after(after[at]) }
  claim is_zoomed(before.filter(picks_before), after.filter(picks_after), zoom)

  if before.is_empty() { return }
  last = before.size - 1
  like_picks_stay_zoomed(before[..last], after[..last], zoom, picks_before, picks_after)
}

pub proof fn ranked_stays_zoomed(
  before: [Line],
  after: [Line],
  zoom: Zoom,
  from: Int,
  to: Int,
  way: Way,
) {
  require is_zoomed(before, after, zoom)
  claim is_zoomed(way.ranked(before, from, to), way.ranked(after, from, to), zoom)

  zoom_changes_no_rank(before, after, zoom, way)
  like_picks_stay_zoomed(
    before,
    after,
    zoom,
    line => from <= way.rank_in(line, before) < to,
    line => from <= way.rank_in(line, after) < to,
  )
}

pub proof fn gap_follows(
  first: [Line],
  second: [Line],
  new_first: [Line],
  new_second: [Line],
  zoom: Zoom,
  way: Way,
) {
  require is_zoomed(first, new_first, zoom),
    is_zoomed(second, new_second, zoom),
    not first.is_empty(),
    not second.is_empty()
  claim zoom.down * way.gap(new_first, new_second) == zoom.up * way.gap(first, second)

  box_follows(first, new_first, zoom, bounds(first), bounds(new_first))
  box_follows(second, new_second, zoom, bounds(second), bounds(new_second))
}
