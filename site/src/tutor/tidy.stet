// Turns a tutor's drawing into a model: the usual size, centered, and without the hand's tremor.
import ../marking/curve { distance, vectors }
import ../marking/frame { framed_with_margin }
import ../marking/ink { Line }

const margin = 90
const tremor = 5.0

pub fn tidied(drawing: [Line]) -> List<Line> {
  claim result.size == drawing.size

  framed_with_margin(drawing, margin).map(simplified)
}

// Keeps only the points that the line needs, to stay within `tremor` of where it was.
fn simplified(line: Line) -> Line {
  path = vectors(line)
  var kept: Line = [line[0]], anchor = 0
  for at in 2..path.size {
    if path[anchor + 1..at].any(point => distance(point, path[anchor], path[at]) > tremor) {
      anchor = at - 1
      kept.push(line[anchor])
    }
  }

  if line.size > 1 { kept.push(line[line.size - 1]) }
  kept
}
