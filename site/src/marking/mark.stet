// Marks a drawing against its model, and states the rules that every mark keeps.
import ../characters/character { Character }
import ./corner { joined_up }
import ./curve { curves_of }
import ./direction { backward_strokes }
import ./frame { Zoom, framed, is_zoomed }
import ./ink { Line }
import ./order {
  Misorder, covers_every_swap, is_in_order, is_mended_by, is_one_slip, is_true_of, misordered,
}
import ./pairing { Pair, is_one_to_one, left_out }
import ./retracing { retraced }
import ./shape { Shape, a_wide_gap_is_seen, has_wide_gap, judge_shape }
import ./sorting { Sorted, sort_strokes }

// `extra` and a pair's `drawn` count the strokes as they were drawn. Every other number is that of
// a stroke of the model. `retraced` has the strokes that an extra one goes over.
pub data Mark {
  pairs: List<Pair>,
  extra: List<Size>,
  missing: List<Size>,
  retraced: List<Size>,
  misordered: List<Misorder>,
  backward: List<Size>,
  shape: Shape,
}

// Which of two copies is the extra one is a guess, so nobody can say when that stroke was drawn.
pub fn Mark.judged_for_order(self) -> List<Pair> { leaving_out(@retraced, @pairs) }

fn leaving_out(strokes: [Size], pairs: [Pair]) -> List<Pair> {
  claim every pair: Pair {
    result.has(pair) == (pairs.has(pair) and not strokes.has(pair.model))
  }

  claim if pairs.all_distinct(pair => pair.model) { result.all_distinct(pair => pair.model) }
  claim if strokes.is_empty() { result == pairs }

  pairs.filter(pair => not strokes.has(pair.model))
}

// How many mistakes of each kind were found. Claims are stated by these and not by the code's own
// tests, so that a slip in one of those can't change a claim with it.
pub spec fn Mark.stroke_mistakes(self) -> Int { @missing.size + @extra.size }

pub spec fn Mark.shape_mistakes(self) -> Int {
  Shape { misshapen, small, apart, stretch, .. } = @shape
  misshapen.size + small.size + apart.size + (if stretch is none { 0 } else { 1 })
}

pub spec fn Mark.mistakes(self) -> Int {
  @stroke_mistakes() + @misordered.size + @backward.size + @shape_mistakes()
}

// The ink that's left on the page is the character, however it got there.
pub fn Mark.looks_right(self) -> Bool {
  claim result == (@stroke_mistakes() + @shape_mistakes() == 0)

  @extra.is_empty() and @missing.is_empty() and @shape.is_right()
}

pub fn Mark.is_perfect(self) -> Bool {
  claim result == (@mistakes() == 0)

  @looks_right() and @misordered.is_empty() and @backward.is_empty()
}

// The claims are the rules that every mark keeps, and the six stages follow them.
pub fn mark(drawing: [Line], character: Character) -> Mark {
  claim never panics
  claim terminates
  claim is_one_to_one(result.pairs, drawing.size, character.strokes.size)
  claim names_the_unpaired(
    result.pairs, result.extra, result.missing, drawing.size, character.strokes.size,
  )
  claim if result.extra.is_empty() { result.judged_for_order() == result.pairs }
  claim result.misordered.is_empty() == is_in_order(result.judged_for_order())
  claim every slip in result.misordered { is_true_of(slip, result.judged_for_order()) }
  claim covers_every_swap(result.misordered, result.judged_for_order())
  claim result.misordered.all_distinct(slip => slip.stroke)
  claim if is_one_slip(result.judged_for_order()) {
    result.misordered.size == 1 and is_mended_by(result.misordered[0], result.judged_for_order())
  }

  // No stroke is named twice as extra, missing or backward, and a missing one has no direction.
  claim result.extra.all_distinct(at => at) and result.missing.all_distinct(at => at)
  claim result.backward.all_distinct(at => at)
  claim every at in result.backward { result.pairs.any(pair => pair.model == at) }

  // A wide gap is never a clean copy, whatever the marker goes on to put it down to.
  claim if has_wide_gap(sort_strokes(framed(drawing)).ink, character) returns true {
    not result.looks_right()
  }

  claim every part in result.shape.small { character.parts.has(part) }

  // The pairs and the small parts are just those that the third stage finds.
  spec sorted = sort_strokes(framed(drawing)).ink
  claim if joined_up(sorted, framed(character.strokes), character.parts) returns joining {
    is_same_ink(result.pairs, framed(drawing), joining.pairs(), sorted)
      and result.shape.small == joining.sizing.small
  }

  // 1. Take out the size and the position.
  (lines, model) = (framed(drawing), framed(character.strokes))

  // 2. Take out the order. Nothing that's found from `ink` can then depend on which stroke came
  // first, even where two pairings tie.
  Sorted { ink, turns } = sort_strokes(lines)

  // 3. Pair the strokes with the model's. That's done with any broken corner joined, any small part
  // enlarged and any wide gap closed, so that one such fault doesn't spoil the rest.
  joining = joined_up(ink, model, character.parts)
  paired = joining.pairs()

  // 4. Whatever is in no pair is extra or missing.
  unpaired = left_out(ink.size, paired.map(pair => pair.drawn))
  missing = left_out(model.size, paired.map(pair => pair.model))

  // 5. Judge the direction and the shape.
  backward = backward_strokes(joining, curves_of(model))
  shape = judge_shape(joining, unpaired.is_empty() and missing.is_empty(), model, character.parts)
  proof a_wide_gap_is_seen(ink, character, joining, unpaired)

  // 6. Number the strokes as they were drawn again, and judge the order.
  pairs = paired.map(pair => Pair { drawn: turns[pair.drawn], model: pair.model })
  extra = unpaired.map(at => turns[at])
  gone_over = retraced(unpaired, paired, ink)
  slips = misordered(leaving_out(gone_over, pairs))
  proof renumbering_names_the_same(paired, unpaired, missing, turns, model.size)

  Mark { pairs, extra, missing, retraced: gone_over, misordered: slips, backward, shape }
}

// No two strokes have the same turn, so renumbering can't turn a paired stroke into an extra one.
proof fn renumbering_names_the_same(
  paired: [Pair],
  unpaired: [Size],
  missing: [Size],
  turns: [Size],
  model_count: Int,
) {
  require turns.all_distinct(turn => turn), is_one_to_one(paired, turns.size, model_count)
  require every turn: Size { turns.has(turn) == (turn < turns.size) }
  require names_the_unpaired(paired, unpaired, missing, turns.size, model_count)

  spec extra = unpaired.map(at => turns[at])
  spec pairs = paired.map(pair => Pair { drawn: turns[pair.drawn], model: pair.model })
  claim names_the_unpaired(pairs, extra, missing, turns.size, model_count)

  prove every at in 0..turns.size { extra.has(turns[at]) == unpaired.has(at) }
}

// A stroke is listed as extra or missing exactly when it's in no pair.
spec fn names_the_unpaired(
  pairs: [Pair],
  extra: [Size],
  missing: [Size],
  drawn_count: Int,
  model_count: Int,
) -> Bool {
  (every at: Size {
    extra.has(at) == (at < drawn_count and not pairs.any(p => p.drawn == at))
  })
    and every at: Size {
      missing.has(at) == (at < model_count and not pairs.any(p => p.model == at))
    }
}

// Each stroke of the model is paired with the same ink in both, whenever that was drawn.
spec fn is_same_ink(pairs: [Pair], lines: [Line], others: [Pair], other_lines: [Line]) -> Bool {
  pairs.size == others.size and every at, pair in pairs {
    pair.model == others[at].model and lines.get(pair.drawn) == other_lines.get(others[at].drawn)
  }
}

// Overall size and position never affect the mark.
pub proof fn size_and_place_never_count(
  before: [Line],
  after: [Line],
  zoom: Zoom,
  character: Character,
) {
  require is_zoomed(before, after, zoom)
  claim if mark(before, character) returns first {
    if mark(after, character) returns second { identical(first, second) }
  }

  frame.zoom_is_lost(before, after, zoom)
}

// The order of the strokes changes nothing in the mark but the order. So a correct shape that's
// drawn out of order is marked only for that.
pub proof fn order_counts_only_as_order(drawing: [Line], shuffled: [Line], character: Character) {
  require is_permutation(drawing, shuffled)
  claim if mark(drawing, character) returns first {
    if mark(shuffled, character) returns second {
      is_same_ink(first.pairs, framed(drawing), second.pairs, framed(shuffled))
        and first.extra.size == second.extra.size
        and first.missing == second.missing
        and first.backward == second.backward
        and identical(first.shape, second.shape)
    }
  }

  frame.order_is_kept_apart(drawing, shuffled)
  (first, second) = (framed(drawing), framed(shuffled))
  sorting.order_is_lost(first, second, sort_strokes(first).ink, sort_strokes(second).ink)
}
