// The corrections that a word gets as a whole, beside those of its characters.
import ../characters/character { Character }
import ../marking/ink { Line, bounds }
import ../marking/mark { Mark }
import ../review/fault { Aspect }
import ./way { Way }

// A number is a character's place in the word. A gap is the one after that character.
pub type WordFault = out_of_turn | too_close(Size) | too_far_apart(Size) | too_small(Size)

pub fn WordFault.aspect(self) -> Aspect {
  if self == :out_of_turn { :order } else { :shape }
}

// What the word's own corrections need to know of one character. `side` is the longer side of its
// ink, and `gap` is the white after it. It's whole if no stroke is missing or extra.
pub data Measure { side: Int, model_side: Int, gap: Int, is_whole: Bool }

pub fn measures(
  pieces: [List<Line>],
  characters: [Character],
  marks: [Mark],
  way: Way,
) -> List<Measure> {
  require characters.size == pieces.size, marks.size == pieces.size

  List.filled_by(pieces.size, at => Measure {
    side: bounds(pieces[at]).extent(),
    model_side: bounds(characters[at].strokes).extent(),
    gap: if at + 1 < pieces.size { way.gap(pieces[at], pieces[at + 1]) } else { 0 },
    is_whole: marks[at].missing.is_empty() and marks[at].extra.is_empty(),
  })
}

// `owners` says which character each stroke belongs to, in the order that they were drawn.
pub fn word_faults(owners: [Int], sizes: [Measure]) -> List<WordFault> {
  claim result.all_distinct(fault => fault)
  claim result.has(:out_of_turn) == any later in 0..owners.size {
    any at in 0..later { owners[at] > owners[later] }
  }

  claim every fault: WordFault {
    fault == :out_of_turn or result.has(fault) == is_shown_by(sizes, fault)
  }

  order: List<WordFault> = if owners.is_sorted() { [] } else { [:out_of_turn] }
  order + shape_faults(sizes)
}

// The ticket's rules for shape. Each ignores a character that has missing or extra strokes.
spec fn is_shown_by(sizes: [Measure], fault: WordFault) -> Bool {
  match fault {
    :out_of_turn => false
    :too_close(at) => are_whole(sizes, at, at + 1)
      and (20 * sizes[at].gap < sizes[at].side or 20 * sizes[at].gap < sizes[at + 1].side)
    :too_far_apart(at) => are_whole(sizes, at, at + 1)
      and sizes[at].gap > sizes[at].side
      and sizes[at].gap > sizes[at + 1].side
    :too_small(at) => any other in 0..sizes.size {
      are_whole(sizes, at, other)
        and 10 * sizes[at].side * sizes[other].model_side
          < 7 * sizes[other].side * sizes[at].model_side
    }
  }
}

spec fn place_of(fault: WordFault) -> Int {
  match fault {
    :out_of_turn => 0
    :too_close(at) | :too_far_apart(at) | :too_small(at) => at
  }
}

spec fn are_whole(sizes: [Measure], at: Int, other: Int) -> Bool {
  0 <= at < sizes.size and 0 <= other < sizes.size and sizes[at].is_whole and sizes[other].is_whole
}

fn shape_faults(sizes: [Measure]) -> List<WordFault> {
  claim result.all_distinct(fault => fault)
  claim every fault: WordFault { result.has(fault) == is_shown_by(sizes, fault) }

  var found = List<WordFault>()
  for at, one in sizes {
    invariant found.all_distinct(fault => fault)
    invariant every fault: WordFault {
      found.has(fault) == (is_shown_by(sizes, fault) and place_of(fault) < at)
    }

    if not one.is_whole { continue }
    if sizes.any(other => other.is_whole and is_dwarfed(one, other)) { found.push(:too_small(at)) }
    if sizes.get(at + 1) is some(next) and next.is_whole {
      side = max(one.side, next.side)
      if 20 * one.gap < side { found.push(:too_close(at)) }
      if one.gap > side { found.push(:too_far_apart(at)) }
    }
  }

  found
}

// Its scale is under seven tenths of the other's. That's multiplied out, so nothing is rounded.
fn is_dwarfed(one: Measure, other: Measure) -> Bool {
  10 * one.side * other.model_side < 7 * other.side * one.model_side
}
