// Marks a drawing against its model, and states the rules that every mark keeps.
import ../characters/character { Character, Part }
import ./alignment { Placement }
import ./flaw { Misshape, Stretch }
import ./frame { Zoom, framed, is_zoomed }
import ./ink { Line }
import ./order {
  Misorder, covers_every_swap, is_in_order, is_mended_by, is_one_slip, is_true_of, misordered,
}
import ./pairing { Pair, is_one_to_one }
import ./reading { Reading, has_wide_gap, names_the_unpaired, read_ink }
import ./retracing { retraced }
import ./seam { Split }
import ./sorting { Sorted, sort_strokes }
import ./spacing { Closing }

// `extra` and a pair's `drawn` count the strokes as they were drawn. Every other number is that of
// a stroke of the model. `placement` lays the drawing on the model once the `small` parts have been
// enlarged, and `closings` have been made. `retraced` has the strokes that an extra one goes over.
pub data Mark {
  pairs: List<Pair>,
  extra: List<Size>,
  missing: List<Size>,
  retraced: List<Size>,
  misordered: List<Misorder>,
  backward: List<Size>,
  misshapen: List<Misshape>,
  small: List<Part>,
  apart: List<Split>,
  stretch: Stretch?,
  placement: Placement,
  closings: List<Closing>,
}

// Which of two copies is the extra one is a guess, so nobody can say when that stroke was drawn.
pub fn Mark.judged_for_order(self) -> List<Pair> { leaving_out(@retraced, @pairs) }

fn leaving_out(strokes: [Size], pairs: [Pair]) -> List<Pair> {
  claim every pair: Pair {
    result.has(pair) == (pairs.has(pair) and not strokes.has(pair.model))
  }

  claim if pairs.all_distinct(pair => pair.model) { result.all_distinct(pair => pair.model) }

  pairs.filter(pair => not strokes.has(pair.model))
}

// How many mistakes of each kind were found. Claims are stated by these and not by the code's own
// tests, so that a slip in one of those can't change a claim with it.
pub spec fn Mark.stroke_mistakes(self) -> Int { @missing.size + @extra.size }

pub spec fn Mark.shape_mistakes(self) -> Int {
  @misshapen.size + @small.size + @apart.size + (if @stretch is none { 0 } else { 1 })
}

pub spec fn Mark.mistakes(self) -> Int {
  @stroke_mistakes() + @misordered.size + @backward.size + @shape_mistakes()
}

// The ink that's left on the page is the character, however it got there.
pub fn Mark.looks_right(self) -> Bool {
  claim result == (@stroke_mistakes() + @shape_mistakes() == 0)

  @extra.is_empty()
    and @missing.is_empty()
    and @misshapen.is_empty()
    and @small.is_empty()
    and @apart.is_empty()
    and @stretch is none
}

pub fn Mark.is_perfect(self) -> Bool {
  claim result == (@mistakes() == 0)

  @looks_right() and @misordered.is_empty() and @backward.is_empty()
}

pub fn mark(drawing: [Line], character: Character) -> Mark {
  claim never panics
  claim terminates
  claim is_one_to_one(result.pairs, drawing.size, character.strokes.size)
  claim names_the_unpaired(
    result.pairs, result.extra, result.missing, drawing.size, character.strokes.size,
  )
  claim if result.extra.is_empty() { result.judged_for_order() == result.pairs }
  claim result.misordered.is_empty() == is_in_order(result.judged_for_order())
  claim every slip in result.misordered { is_true_of(slip, result.judged_for_order()) }
  claim covers_every_swap(result.misordered, result.judged_for_order())
  claim result.misordered.all_distinct(slip => slip.stroke)
  claim if is_one_slip(result.judged_for_order()) {
    result.misordered.size == 1 and is_mended_by(result.misordered[0], result.judged_for_order())
  }

  // No stroke is named twice as extra, missing or backward, and a missing one has no direction.
  claim result.extra.all_distinct(at => at) and result.missing.all_distinct(at => at)
  claim result.backward.all_distinct(at => at)
  claim every at in result.backward { result.pairs.any(pair => pair.model == at) }

  // A wide gap is never a clean copy, whatever the marker goes on to put it down to.
  claim if has_wide_gap(sort_strokes(framed(drawing)).ink, character) returns true {
    not result.looks_right()
  }

  claim every part in result.small { character.parts.has(part) }

  mark_framed(framed(drawing), character)
}

// The strokes are sorted by their coordinates before they're read, so nothing that's read from
// them can depend on the order in which they were drawn, even where two pairings tie.
fn mark_framed(lines: [Line], character: Character) -> Mark {
  claim never panics
  claim terminates
  claim is_one_to_one(result.pairs, lines.size, character.strokes.size)
  claim names_the_unpaired(
    result.pairs, result.extra, result.missing, lines.size, character.strokes.size,
  )
  claim if result.extra.is_empty() { result.judged_for_order() == result.pairs }
  claim result.misordered.is_empty() == is_in_order(result.judged_for_order())
  claim every slip in result.misordered { is_true_of(slip, result.judged_for_order()) }
  claim covers_every_swap(result.misordered, result.judged_for_order())
  claim result.misordered.all_distinct(slip => slip.stroke)
  claim if is_one_slip(result.judged_for_order()) {
    result.misordered.size == 1 and is_mended_by(result.misordered[0], result.judged_for_order())
  }

  claim result.extra.all_distinct(at => at) and result.missing.all_distinct(at => at)
  claim result.backward.all_distinct(at => at)
  claim every at in result.backward { result.pairs.any(pair => pair.model == at) }
  claim if read_ink(sort_strokes(lines).ink, character) returns reading {
    repeats(result, reading)
      and is_same_ink(result.pairs, lines, reading.pairs, sort_strokes(lines).ink)
  }

  Sorted { ink, turns } = sort_strokes(lines)
  reading = read_ink(ink, character)
  pairs = reading.pairs.map(pair => Pair { drawn: turns[pair.drawn], model: pair.model })
  extra = reading.extra.map(at => turns[at])
  gone_over = retraced(reading.extra, reading.pairs, ink)

  // No two strokes have the same turn, so renumbering can't turn a paired stroke into an extra one.
  prove every at in 0..lines.size { extra.has(turns[at]) == reading.extra.has(at) }

  Mark {
    pairs,
    extra,
    missing: reading.missing,
    retraced: gone_over,
    misordered: misordered(leaving_out(gone_over, pairs)),
    backward: reading.backward,
    misshapen: reading.misshapen,
    small: reading.small,
    apart: reading.apart,
    stretch: reading.stretch,
    placement: reading.placement,
    closings: reading.closings,
  }
}

spec fn repeats(found: Mark, reading: Reading) -> Bool {
  found.extra.size == reading.extra.size
    and found.missing == reading.missing
    and found.backward == reading.backward
    and found.misshapen == reading.misshapen
    and found.small == reading.small
    and found.apart == reading.apart
    and found.stretch == reading.stretch
}

// Each stroke of the model is paired with the same ink in both, whenever that was drawn.
spec fn is_same_ink(pairs: [Pair], lines: [Line], others: [Pair], other_lines: [Line]) -> Bool {
  pairs.size == others.size and every at, pair in pairs {
    pair.model == others[at].model and lines.get(pair.drawn) == other_lines.get(others[at].drawn)
  }
}

// Overall size and position never affect the mark.
pub proof fn size_and_place_never_count(
  before: [Line],
  after: [Line],
  zoom: Zoom,
  character: Character,
) {
  require is_zoomed(before, after, zoom)
  claim if mark(before, character) returns first {
    if mark(after, character) returns second { identical(first, second) }
  }

  frame.zoom_is_lost(before, after, zoom)
}

// The order of the strokes changes nothing in the mark but the order. So a correct shape that's
// drawn out of order is marked only for that.
pub proof fn order_counts_only_as_order(drawing: [Line], shuffled: [Line], character: Character) {
  require is_permutation(drawing, shuffled)
  claim if mark(drawing, character) returns first {
    if mark(shuffled, character) returns second {
      is_same_ink(first.pairs, framed(drawing), second.pairs, framed(shuffled))
        and first.extra.size == second.extra.size
        and first.missing == second.missing
        and first.backward == second.backward
        and first.misshapen == second.misshapen
        and first.small == second.small
        and first.apart == second.apart
        and first.stretch == second.stretch
    }
  }

  frame.order_is_kept_apart(drawing, shuffled)
  (first, second) = (framed(drawing), framed(shuffled))
  sorting.order_is_lost(first, second, sort_strokes(first).ink, sort_strokes(second).ink)
}
