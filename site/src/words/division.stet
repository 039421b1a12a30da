// Cuts a word's ink at its clear gaps, into one piece for each character.
import ../marking/frame { Zoom, is_zoomed }
import ../marking/ink { Line, reach }
import ./way {
  Way, gap_follows, order_changes_no_box, order_changes_no_rank, ranked_stays_zoomed,
  zoom_changes_no_rank, less_ink_has_more_gap, ranked_adds_up, ranks_are_in_range,
}
import ./word { max_characters, min_characters }

type Width = Int where 0 <= it <= 2 * reach

// Each piece has its strokes in the order that they were drawn. `owners` says which piece each
// stroke of the drawing went to.
pub data Division { pieces: List<List<Line>>, owners: List<Int> }

// Every stroke is in exactly one piece, its owner's, and a piece has nothing else.
pub spec fn Division.is_of(self, drawing: [Line]) -> Bool {
  @owners.size == drawing.size
    and (every at, line in drawing {
      0 <= @owners[at] < @pieces.size
        and every place, piece in @pieces { piece.has(line) == (place == @owners[at]) }
    })
    and every piece in @pieces {
      not piece.is_empty() and piece == drawing.filter(line => piece.has(line))
    }
}

pub spec fn have_clear_gaps(pieces: [List<Line>], way: Way) -> Bool {
  every at in 1..pieces.size {
    not pieces[at - 1].is_empty()
      and not pieces[at].is_empty()
      and way.gap(pieces[at - 1], pieces[at]) > 0
  }
}

// `wanted` is how many strokes each character has. It's none if there are too few clear gaps.
pub fn divide(drawing: [Line], wanted: [Size], way: Way) -> Division? {
  require min_characters <= wanted.size <= max_characters
  claim if result is some(found) { found.pieces.size == wanted.size and found.is_of(drawing) }
  claim if result is some(found) { have_clear_gaps(found.pieces, way) }

  cut_at(try best_cut(gap_widths(drawing, way), wanted), drawing, way)
}

fn cut_at(edges: [Int], drawing: [Line], way: Way) -> Division {
  proved require edges.size >= 3, is_cut(edges, gap_widths(drawing, way))
  claim result.pieces.size == edges.size - 1 and result.is_of(drawing)
  claim have_clear_gaps(result.pieces, way)

  pieces = List.filled_by(edges.size - 1, at => way.ranked(drawing, edges[at], edges[at + 1]))
  proof ranks_are_in_range(drawing, way)
  prove every at in 0..edges.size { way.ranked(drawing, 0, edges[at]).size == edges[at] }
  prove every at in 0..pieces.size { not pieces[at].is_empty() } by {
    ranked_adds_up(drawing, edges[at], edges[at + 1], way)
  }

  prove every at in 1..pieces.size { way.gap(pieces[at - 1], pieces[at]) > 0 } by {
    (before, beyond) =
      (way.ranked(drawing, 0, edges[at]), way.ranked(drawing, edges[at], drawing.size))
    less_ink_has_more_gap(before, beyond, pieces[at - 1], pieces[at], way)
  }

  prove every at in 0..pieces.size { pieces[at] == drawing.filter(line => pieces[at].has(line)) }
  Division { pieces, owners: way.ranks(drawing).map(rank => owner(rank, edges)) }
}

fn owner(rank: Int, edges: [Int]) -> Int {
  edges.find_last_where(edge => edge <= rank) else panic("the first edge is 0")
}

// For each number of strokes, the width of the clear gap that has that many before it, or else 0.
fn gap_widths(drawing: [Line], way: Way) -> List<Width> {
  List.filled_by(drawing.size, count => gap_after(count, drawing, way))
}

fn gap_after(count: Int, drawing: [Line], way: Way) -> Width {
  (before, beyond) = (way.ranked(drawing, 0, count), way.ranked(drawing, count, drawing.size))

  // Strokes that begin together have the same rank, and there's no gap among them.
  if before.size != count or before.is_empty() or beyond.is_empty() { return 0 }
  max(way.gap(before, beyond), 0)
}

// A cut is given by its edges: how many strokes come before each piece, and then how many there
// are.
fn best_cut(widths: [Width], wanted: [Size]) -> List<Int>? {
  proved require min_characters <= wanted.size <= max_characters
  claim if result is some(edges) { edges.size == wanted.size + 1 and is_cut(edges, widths) }

  cuts = all_cuts(widths.map(width => width > 0), wanted.size)
  cuts.min_by(edges => (miscount(edges, wanted), -total_width(edges, widths)))
}

spec fn is_cut(edges: [Int], widths: [Width]) -> Bool {
  is_rising(edges)
    and edges[edges.size - 1] == widths.size
    and every at in 1..edges.size - 1 { 0 < edges[at] < widths.size and widths[edges[at]] > 0 }
}

spec fn is_rising(edges: [Int]) -> Bool {
  edges.size >= 1 and edges[0] == 0 and every j in 0..edges.size {
    every i in 0..j { edges[i] < edges[j] }
  }
}

// Every cut into this many pieces, the earliest first. A word needs at most three gaps.
fn all_cuts(is_gap: [Bool], pieces: Size) -> List<List<Int>> {
  proved require pieces >= 2
  claim every edges in result {
    edges.size == pieces + 1
      and is_rising(edges)
      and edges[pieces] == is_gap.size
      and every at in 1..pieces { 0 < edges[at] < is_gap.size and is_gap[edges[at]] }
  }

  var cuts: List<List<Int>> = [[0]]
  for done in 1..pieces {
    invariant every edges in cuts {
      edges.size == done
        and is_rising(edges)
        and every at in 1..done { 0 < edges[at] < is_gap.size and is_gap[edges[at]] }
    }

    var longer = List<List<Int>>()
    for edges in cuts {
      for edge in edges[done - 1] + 1..is_gap.size {
        if is_gap[edge] { longer.push(edges + [edge]) }
      }
    }

    cuts = longer
  }

  cuts.map(edges => edges + [is_gap.size])
}

// The strokes too many or too few, summed over the pieces.
fn miscount(edges: [Int], wanted: [Size]) -> Int {
  proved require wanted.size <= max_characters, edges.size == wanted.size + 1
  proved require every edge in edges { Size.of(edge) is not none }
  claim never panics

  var total = 0
  for at, count in wanted { total += (edges[at + 1] - edges[at] - count).abs() }
  total
}

fn total_width(edges: [Int], widths: [Width]) -> Int {
  proved require 2 <= edges.size <= max_characters + 1, is_cut(edges, widths)
  claim never panics

  edges[1..edges.size - 1].sum(edge => Int(widths[edge]))
}

// The order of the strokes never changes which piece one goes to.
pub proof fn order_never_moves_the_cut(
  drawing: [Line],
  shuffled: [Line],
  wanted: [Size],
  way: Way,
) {
  require is_permutation(drawing, shuffled), min_characters <= wanted.size <= max_characters
  claim (divide(drawing, wanted, way) is none) == (divide(shuffled, wanted, way) is none)
  claim if divide(drawing, wanted, way) is some(first)
      and divide(shuffled, wanted, way) is some(second) {
    every at in 0..wanted.size { is_permutation(first.pieces[at], second.pieces[at]) }
  }

  prove every count in 0..drawing.size {
    gap_after(count, drawing, way) == gap_after(count, shuffled, way)
  } by {
    order_changes_no_gap(count, drawing, shuffled, way)
  }

  prove gap_widths(drawing, way) == gap_widths(shuffled, way)

  edges = best_cut(gap_widths(drawing, way), wanted) else return
  prove every at in 0..wanted.size {
    is_permutation(
      way.ranked(drawing, edges[at], edges[at + 1]),
      way.ranked(shuffled, edges[at], edges[at + 1]),
    )
  } by {
    order_changes_no_rank(drawing, shuffled, edges[at], edges[at + 1], way)
  }
}

proof fn order_changes_no_gap(count: Int, drawing: [Line], shuffled: [Line], way: Way) {
  require is_permutation(drawing, shuffled)
  claim gap_after(count, drawing, way) == gap_after(count, shuffled, way)

  // The same strokes are on each side, so their boxes are the same.
  order_changes_no_rank(drawing, shuffled, 0, count, way)
  order_changes_no_rank(drawing, shuffled, count, drawing.size, way)
  (before, beyond) = (way.ranked(drawing, 0, count), way.ranked(drawing, count, drawing.size))
  if before.is_empty() or beyond.is_empty() { return }
  order_changes_no_box(before, way.ranked(shuffled, 0, count))
  order_changes_no_box(beyond, way.ranked(shuffled, count, drawing.size))
}

// Nor do the drawing's overall size and position.
pub proof fn zoom_never_moves_the_cut(
  before: [Line],
  after: [Line],
  zoom: Zoom,
  wanted: [Size],
  way: Way,
) {
  require is_zoomed(before, after, zoom), min_characters <= wanted.size <= max_characters
  claim (divide(before, wanted, way) is none) == (divide(after, wanted, way) is none)
  claim if divide(before, wanted, way) is some(first)
      and divide(after, wanted, way) is some(second) {
    first.owners == second.owners
      and every at in 0..wanted.size { is_zoomed(first.pieces[at], second.pieces[at], zoom) }
  }

  prove every count in 0..before.size {
    zoom.down * gap_after(count, after, way) == zoom.up * gap_after(count, before, way)
  } by {
    clear_gap_follows(count, before, after, zoom, way)
  }

  scale_keeps_the_best_cut(gap_widths(before, way), gap_widths(after, way), zoom, wanted)
  edges = best_cut(gap_widths(before, way), wanted) else return
  zoom_changes_no_rank(before, after, zoom, way)
  prove way.ranks(before) == way.ranks(after)
  prove every at in 0..wanted.size {
    is_zoomed(
      way.ranked(before, edges[at], edges[at + 1]),
      way.ranked(after, edges[at], edges[at + 1]),
      zoom,
    )
  } by {
    ranked_stays_zoomed(before, after, zoom, edges[at], edges[at + 1], way)
  }
}

proof fn clear_gap_follows(count: Int, before: [Line], after: [Line], zoom: Zoom, way: Way) {
  require is_zoomed(before, after, zoom)
  claim zoom.down * gap_after(count, after, way) == zoom.up * gap_after(count, before, way)

  ranked_stays_zoomed(before, after, zoom, 0, count, way)
  ranked_stays_zoomed(before, after, zoom, count, before.size, way)
  (first, second) = (way.ranked(before, 0, count), way.ranked(before, count, before.size))
  if first.is_empty() or second.is_empty() { return }
  gap_follows(
    first,
    second,
    way.ranked(after, 0, count),
    way.ranked(after, count, before.size),
    zoom,
    way,
  )
}

spec fn is_scaled(widths: [Width], scaled: [Width], zoom: Zoom) -> Bool {
  zoom.up > 0
    and zoom.down > 0
    and widths.size == scaled.size
    and every at in 0..widths.size { zoom.down * scaled[at] == zoom.up * widths[at] }
}

// Every total grows by the same ratio.
proof fn scale_keeps_the_best_cut(widths: [Width], scaled: [Width], zoom: Zoom, wanted: [Size]) {
  require is_scaled(widths, scaled, zoom), min_characters <= wanted.size <= max_characters
  claim if best_cut(widths, wanted) returns first {
    if best_cut(scaled, wanted) returns second { first == second }
  }

  prove widths.map(width => width > 0) == scaled.map(width => width > 0)

  cuts = all_cuts(widths.map(width => width > 0), wanted.size)
  prove every edges in cuts {
    zoom.down * total_width(edges, scaled) == zoom.up * total_width(edges, widths)
  } by {
    total_follows(edges[1..edges.size - 1], widths, scaled, zoom)
  }

  // So any two cuts compare as they did.
  prove every one in cuts {
    every other in cuts {
      (total_width(one, widths) < total_width(other, widths))
        == (total_width(one, scaled) < total_width(other, scaled))
    }
  }
}

proof fn total_follows(gaps: [Int], widths: [Width], scaled: [Width], zoom: Zoom) {
  require is_scaled(widths, scaled, zoom), every gap in gaps { 0 <= gap < widths.size }
  claim zoom.down * gaps.sum(gap => Int(scaled[gap])) == zoom.up * gaps.sum(gap => Int(widths[gap]))

  if not gaps.is_empty() { total_follows(gaps[..gaps.size - 1], widths, scaled, zoom) }
}
