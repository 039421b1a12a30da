// Finds the gaps in a drawing where one stroke of the model begins or ends on another.
import ./curve { Curve, Vector, path_distance, vectors }
import ./frame { frame_size }
import ./ink { Line }
import ./pairing { Match }

// An end of a model's stroke is on another stroke if it's this near, since their ink then touches.
const touching = 60.0

// Two strokes of a drawing still meet if the white between them is no wider than this.
pub const most_gap = F64(frame_size) / 6.0

// A gap between two strokes that should meet at `at`. `stroke` is further from there than
// `other`, and `strays` counts those of the two that are well away from it.
pub data Opening { stroke: Size, other: Size, strays: Size, at: Vector }

pub fn Opening.is_due_to(self, stroke: Size) -> Bool {
  stroke == @stroke or (@strays == 2 and stroke == @other)
}

// In the model, `one` starts on `other`. As they were drawn, no point of its first half comes
// within a sixth of the frame of it.
spec fn starts_away_from(one: Match, other: Match, model: [Line]) -> Bool {
  require other.stroke < model.size

  one.stroke != other.stroke
    and path_distance(one.model.start(), vectors(model[other.stroke])) <= 60.0
    and every point in Curve(one.ink).points[..=8] {
      path_distance(point, other.ink) > 1000.0 / 6.0
    }
}

spec fn is_left_open(one: Match, matches: [Match], model: [Line]) -> Bool {
  require every other in matches { other.stroke < model.size }

  any other in matches { starts_away_from(one, other, model) }
}

// Each gap once. `model` has been framed.
pub fn openings(matches: [Match], model: [Line]) -> List<Opening> {
  proved require every one in matches { one.stroke < model.size }
  claim every one in matches {
    if is_left_open(one, matches, model) or is_left_open(one.reversed(), matches, model) {
      not result.is_empty()
    }
  }

  var found = List<(F64, Opening)>()
  for at, one in matches {
    invariant not found.is_empty() or every seen in matches[..at] {
      not is_left_open(seen, matches, model) and not is_left_open(seen.reversed(), matches, model)
    }

    found.append(openings_at_start(one, matches, model))
    found.append(openings_at_start(one.reversed(), matches, model))
  }

  // A gap is named after the two strokes that meet most squarely there.
  var kept = List<Opening>()
  for at, (_, opening) in found.sorted_by(((slack, _)) => slack) {
    invariant at == 0 or not kept.is_empty()

    if not kept.any(earlier => is_same_gap(earlier, opening)) { kept.push(opening) }
  }

  kept.sorted_by(opening => opening.other)
}

// Each comes with how far the two strokes are from meeting in the model.
fn openings_at_start(one: Match, matches: [Match], model: [Line]) -> List<(F64, Opening)> {
  proved require every other in matches { other.stroke < model.size }
  claim if is_left_open(one, matches, model) { not result.is_empty() }

  var found = List<(F64, Opening)>()
  for other in matches {
    if other.stroke == one.stroke { continue }
    slack = path_distance(one.model.start(), vectors(model[other.stroke]))
    if slack <= touching and opening_at_start(one, other) is some(opening) {
      found.push((slack, opening))
    }
  }

  found
}

fn opening_at_start(one: Match, other: Match) -> Opening? {
  // A stroke that starts too early passes through the other and leaves no gap, so all of its first
  // half counts.
  points = Curve(one.ink).points
  if points[..=points.size / 2].any(point => path_distance(point, other.ink) <= most_gap) {
    return none
  }

  at = one.model.start()
  (stray, other_stray) = ((one.drawn.start() - at).length(), path_distance(at, other.drawn.points))
  strays = [stray, other_stray].count(distance => distance > most_gap / 2.0)
  if stray >= other_stray {
    Opening { stroke: one.stroke, other: other.stroke, strays, at }
  } else {
    Opening { stroke: other.stroke, other: one.stroke, strays, at }
  }
}

// At a corner each stroke ends on the other, and at the heart of 木 a sweep begins on three.
fn is_same_gap(a: Opening, b: Opening) -> Bool {
  if a.stroke == b.stroke {
    return a.other == b.other or (a.at - b.at).length() <= 2.0 * touching
  }

  a.stroke == b.other and a.other == b.stroke
}
