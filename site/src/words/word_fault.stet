// The corrections that a word gets as a whole, beside those of its characters.
import ../characters/character { Character }
import ../marking/frame { Zoom, box_follows, is_zoomed }
import ../marking/ink { Line, bounds, reach }
import ../marking/mark { Mark }
import ../review/fault { Aspect }
import ./way { Way, gap_follows }

// A number is a character's place in the word. A gap is the one after that character.
pub type WordFault = out_of_turn | too_close(Size) | too_far_apart(Size) | too_small(Size)

pub fn WordFault.aspect(self) -> Aspect {
  if self == :out_of_turn { :order } else { :shape }
}

pub type Span = Int where -2 * reach <= it <= 2 * reach

// What the word's own corrections need to know of one character. `side` is the longer side of its
// ink, and `gap` is the white after it. It's whole if no stroke is missing or extra.
pub data Measure { side: Span, model_side: Span, gap: Span, is_whole: Bool }

pub fn measures(
  pieces: [List<Line>],
  characters: [Character],
  marks: [Mark],
  way: Way,
) -> List<Measure> {
  require characters.size == pieces.size, marks.size == pieces.size
  require pieces.all(piece => not piece.is_empty())
  claim never panics
  claim result.size == pieces.size

  List.filled_by(pieces.size, at => Measure {
    side: bounds(pieces[at]).extent(),
    model_side: bounds(characters[at].strokes).extent(),
    gap: if at + 1 < pieces.size { way.gap(pieces[at], pieces[at + 1]) } else { 0 },
    is_whole: marks[at].missing.is_empty() and marks[at].extra.is_empty(),
  })
}

// `owners` says which character each stroke belongs to, in the order that they were drawn.
pub fn word_faults(owners: [Int], sizes: [Measure]) -> List<WordFault> {
  claim are_found_by(result, owners, sizes)
  claim result.all_distinct(fault => fault)
  claim result.has(:out_of_turn) == any later in 0..owners.size {
    any at in 0..later { owners[at] > owners[later] }
  }

  claim every fault: WordFault {
    fault == :out_of_turn or result.has(fault) == is_shown_by(sizes, fault)
  }

  order: List<WordFault> = if owners.is_sorted() { [] } else { [:out_of_turn] }
  order + shape_faults(sizes)
}

pub spec fn are_found_by(own: [WordFault], owners: [Int], sizes: [Measure]) -> Bool {
  shape_faults(sizes) returns _
    and own == (if owners.is_sorted() { [] } else { [WordFault.out_of_turn] }) + shape_faults(sizes)
}

// A word's own rules of spacing and size. Each ignores a character that has missing or extra
// strokes.
spec fn is_shown_by(sizes: [Measure], fault: WordFault) -> Bool {
  match fault {
    :out_of_turn => false
    :too_close(at) => are_whole(sizes, at, at + 1)
      and (20 * sizes[at].gap < sizes[at].side or 20 * sizes[at].gap < sizes[at + 1].side)
    :too_far_apart(at) => are_whole(sizes, at, at + 1)
      and sizes[at].gap > sizes[at].side
      and sizes[at].gap > sizes[at + 1].side
    :too_small(at) => any other in 0..sizes.size {
      are_whole(sizes, at, other)
        and 10 * sizes[at].side * sizes[other].model_side
          < 7 * sizes[other].side * sizes[at].model_side
    }
  }
}

spec fn place_of(fault: WordFault) -> Int {
  match fault {
    :out_of_turn => 0
    :too_close(at) | :too_far_apart(at) | :too_small(at) => at
  }
}

spec fn are_whole(sizes: [Measure], at: Int, other: Int) -> Bool {
  0 <= at < sizes.size and 0 <= other < sizes.size and sizes[at].is_whole and sizes[other].is_whole
}

pub fn shape_faults(sizes: [Measure]) -> List<WordFault> {
  claim result.all_distinct(fault => fault)
  claim every fault: WordFault { result.has(fault) == is_shown_by(sizes, fault) }
  claim result == range_list(0, sizes.size).flat_map(at => faults_at(at, sizes))

  var found = List<WordFault>()
  for at in 0..sizes.size {
    invariant found.all_distinct(fault => fault)
    invariant every fault: WordFault {
      found.has(fault) == (is_shown_by(sizes, fault) and place_of(fault) < at)
    }

    found.append(faults_at(at, sizes))
  }

  found
}

// Those of one character's size, and of the gap after it.
fn faults_at(at: Size, sizes: [Measure]) -> List<WordFault> {
  one = sizes[at]
  var found = List<WordFault>()
  if not one.is_whole { return found }
  if sizes.any(other => other.is_whole and is_dwarfed(one, other)) { found.push(:too_small(at)) }
  if sizes.get(at + 1) is some(next) and next.is_whole {
    side = max(one.side, next.side)
    if 20 * one.gap < side { found.push(:too_close(at)) }
    if one.gap > side { found.push(:too_far_apart(at)) }
  }

  found
}

// Its scale is under seven tenths of the other's. That's multiplied out, so nothing is rounded.
fn is_dwarfed(one: Measure, other: Measure) -> Bool {
  10 * one.side * other.model_side < 7 * other.side * one.model_side
}

pub spec fn are_alike_whole(marks: [Mark], others: [Mark]) -> Bool {
  marks.size == others.size and every at, one in marks {
    (one.stroke_mistakes() == 0) == (others[at].stroke_mistakes() == 0)
  }
}

pub proof fn order_changes_no_measure(
  pieces: [List<Line>],
  shuffled: [List<Line>],
  characters: [Character],
  marks: [Mark],
  other_marks: [Mark],
  way: Way,
) {
  require characters.size == pieces.size, shuffled.size == pieces.size, marks.size == pieces.size
  require every at, piece in pieces { not piece.is_empty() and is_permutation(piece, shuffled[at]) }
  require are_alike_whole(marks, other_marks)
  claim measures(pieces, characters, marks, way) == measures(shuffled, characters, other_marks, way)

  prove every at in 0..pieces.size { bounds(pieces[at]) == bounds(shuffled[at]) }
}

spec fn is_scaled(one: Measure, new: Measure, zoom: Zoom) -> Bool {
  zoom.up > 0
    and zoom.down > 0
    and zoom.down * new.side == zoom.up * one.side
    and zoom.down * new.gap == zoom.up * one.gap
    and new.model_side == one.model_side
    and new.is_whole == one.is_whole
}

// Each rule compares two lengths in her writing, and those grow by the same ratio.
pub proof fn zoom_changes_no_word_fault(
  before: [List<Line>],
  after: [List<Line>],
  zoom: Zoom,
  characters: [Character],
  marks: [Mark],
  way: Way,
) {
  require characters.size == before.size, after.size == before.size, marks.size == before.size
  require every at, piece in before { not piece.is_empty() and is_zoomed(piece, after[at], zoom) }
  claim shape_faults(measures(before, characters, marks, way))
    == shape_faults(measures(after, characters, marks, way))

  (sizes, new_sizes) =
    (measures(before, characters, marks, way), measures(after, characters, marks, way))
  prove every at in 0..before.size { is_scaled(sizes[at], new_sizes[at], zoom) } by {
    side_follows(before[at], after[at], zoom)
    if at + 1 < before.size {
      gap_follows(before[at], before[at + 1], after[at], after[at + 1], zoom, way)
    }
  }

  prove every at in 0..before.size { faults_at(at, sizes) == faults_at(at, new_sizes) } by {
    scale_changes_no_fault(at, sizes, new_sizes, zoom)
  }
}

proof fn side_follows(before: [Line], after: [Line], zoom: Zoom) {
  require is_zoomed(before, after, zoom), not before.is_empty()
  claim zoom.down * bounds(after).extent() == zoom.up * bounds(before).extent()

  box_follows(before, after, zoom, bounds(before), bounds(after))
}

proof fn scale_changes_no_fault(at: Size, sizes: [Measure], new_sizes: [Measure], zoom: Zoom) {
  require at < sizes.size, sizes.size == new_sizes.size
  require every i in 0..sizes.size { is_scaled(sizes[i], new_sizes[i], zoom) }
  claim faults_at(at, sizes) == faults_at(at, new_sizes)

  prove every other in 0..sizes.size {
    is_dwarfed(sizes[at], sizes[other]) == is_dwarfed(new_sizes[at], new_sizes[other])
  } by {
    scale_dwarfs_nothing(sizes[at], sizes[other], new_sizes[at], new_sizes[other], zoom)
  }
}

proof fn scale_dwarfs_nothing(
  one: Measure,
  other: Measure,
  new_one: Measure,
  new_other: Measure,
  zoom: Zoom,
) {
  require is_scaled(one, new_one, zoom), is_scaled(other, new_other, zoom)
  claim is_dwarfed(one, other) == is_dwarfed(new_one, new_other)

  (lesser, greater) = (10 * one.side * other.model_side, 7 * other.side * one.model_side)
  (new_lesser, new_greater) =
    (10 * new_one.side * other.model_side, 7 * new_other.side * one.model_side)
  scale_keeps_order(lesser, greater, new_lesser, new_greater, zoom)
}

proof fn scale_keeps_order(a: Int, b: Int, new_a: Int, new_b: Int, zoom: Zoom) {
  require zoom.up > 0,
    zoom.down > 0,
    zoom.down * new_a == zoom.up * a,
    zoom.down * new_b == zoom.up * b
  claim (a < b) == (new_a < new_b)
}
