// Measures ink along the line of writing, which runs across the page or down it.
import json { Json }
import ../marking/ink { Bounds, Line, bounds }

pub table Way | label: Str {
  across      | "Across"
  down        | "Down"
}

pub Way is Json

pub fn Way.start(self, box: Bounds) -> Int {
  if self == :across { box.left } else { box.top }
}

pub fn Way.end(self, box: Bounds) -> Int {
  if self == :across { box.right } else { box.bottom }
}

// The white between two lots of ink. It's zero if they touch, and less if they overlap.
pub fn Way.gap(self, before: [Line], beyond: [Line]) -> Int {
  require not before.is_empty(), not beyond.is_empty()

  @start(bounds(beyond)) - @end(bounds(before))
}

fn Way.start_of(self, line: Line) -> Int { @start(bounds([line])) }

fn rank(start: Int, starts: [Int]) -> Int { starts.count(other => other < start) }

// A stroke's rank is how many others begin before it along the line. That doesn't depend on when
// it was drawn, or on the drawing's size or place.
pub fn Way.ranks(self, drawing: [Line]) -> List<Int> {
  starts = drawing.map(line => @start_of(line))
  starts.map(start => rank(start, starts))
}

// The strokes whose ranks are in `from..to`, in the order that they were drawn.
pub fn Way.ranked(self, drawing: [Line], from: Int, to: Int) -> List<Line> {
  starts = drawing.map(line => @start_of(line))
  drawing.filter(line => from <= rank(@start_of(line), starts) < to)
}
