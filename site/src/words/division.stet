// Cuts a word's ink at its clear gaps, into one piece for each character.
import ../marking/ink { Line }
import ./way { Way }

// Each piece has its strokes in the order that they were drawn. `owners` says which piece each
// stroke of the drawing went to.
pub data Division { pieces: List<List<Line>>, owners: List<Int> }

// `wanted` is how many strokes each character has. It's none if there are too few clear gaps.
pub fn divide(drawing: [Line], wanted: [Size], way: Way) -> Division? {
  require wanted.size >= 2

  edges = try best_cut(gap_widths(drawing, way), wanted)
  Division {
    pieces: List.filled_by(wanted.size, at => way.ranked(drawing, edges[at], edges[at + 1])),
    owners: way.ranks(drawing).map(rank => owner(rank, edges)),
  }
}

fn owner(rank: Int, edges: [Int]) -> Int {
  edges.find_last_where(edge => edge <= rank) else panic("the first edge is 0")
}

// For each number of strokes, the width of the clear gap that has that many before it, or else 0.
fn gap_widths(drawing: [Line], way: Way) -> List<Int> {
  List.filled_by(drawing.size, count => gap_after(count, drawing, way))
}

fn gap_after(count: Int, drawing: [Line], way: Way) -> Int {
  (before, beyond) = (way.ranked(drawing, 0, count), way.ranked(drawing, count, drawing.size))

  // Strokes that begin together have the same rank, and there's no gap among them.
  if before.size != count or before.is_empty() or beyond.is_empty() { return 0 }
  max(way.gap(before, beyond), 0)
}

// A cut is given by its edges: how many strokes come before each piece, and then how many there
// are.
fn best_cut(widths: [Int], wanted: [Size]) -> List<Int>? {
  gaps = List.filled_by(widths.size, count => count).filter(count => widths[count] > 0)
  cuts = choices(gaps, wanted.size - 1).map(chosen => [0] + chosen + [widths.size])
  cuts.min_by(edges => (miscount(edges, wanted), -total_width(edges, widths)))
}

// Every way to choose `count` of the gaps, the earliest first. A word needs at most three.
fn choices(gaps: [Int], count: Int) -> List<List<Int>> {
  if count <= 0 { return [[]] }
  var found = List<List<Int>>()
  for at, gap in gaps {
    found.append(choices(gaps[at + 1..], count - 1).map(rest => [gap] + rest))
  }

  found
}

// The strokes too many or too few, summed over the pieces.
fn miscount(edges: [Int], wanted: [Size]) -> Int {
  var total = 0
  for at, count in wanted { total += (edges[at + 1] - edges[at] - count).abs() }
  total
}

fn total_width(edges: [Int], widths: [Int]) -> Int {
  edges[1..edges.size - 1].sum(edge => widths[edge])
}
