// All that Check works out from a written word.
import ../characters/character { Character }
import ../marking/frame { Zoom, is_zoomed }
import ../marking/ink { Line }
import ../marking/mark { Mark, mark, order_counts_only_as_order }
import ../marking/pointer { is_too_small }
import ../review/fault {
  Aspect, Verdict, faults, mistakes_under, out_of_order_is_only_that, verdict,
}
import ../words/division { Division, divide, order_never_moves_the_cut, zoom_never_moves_the_cut }
import ../words/way { Way, order_changes_no_box }
import ../words/word { Word }
import ../words/word_fault {
  WordFault, are_found_by, measures, order_changes_no_measure, word_faults,
  zoom_changes_no_word_fault,
}
import ./attempt { Attempt, size_and_place_are_never_recorded }
import ./refusal { Refusal }

// `pieces` and `attempts` have an item for each character, and `own` has the word's own
// corrections.
pub data WordAttempt {
  word: Word,
  way: Way,
  pieces: List<List<Line>>,
  attempts: List<Attempt>,
  own: List<WordFault>,
  is_from_memory: Bool,
}

// A piece that's under `least_size` both ways is too small to mark. But one that has too few
// strokes may only be small for want of them, so it's marked if another piece is large enough.
pub fn WordAttempt.new(
  drawing: [Line],
  word: Word,
  way: Way,
  least_size: Int,
  is_from_memory: Bool,
) -> WordAttempt fails Refusal {
  claim never panics
  claim terminates
  claim if succeeds {
    result.word == word and result.is_from_memory == is_from_memory
  }

  // Every stroke belongs to exactly one character, which is marked as if it had been written alone.
  claim if succeeds {
    result.pieces.size == word.characters.size
      and result.attempts.size == word.characters.size
      and (every line in drawing {
        any at, piece in result.pieces {
          piece.has(line) and every other in 0..result.pieces.size {
            other == at or not result.pieces[other].has(line)
          }
        }
      })
      and every at, piece in result.pieces {
        piece == drawing.filter(line => piece.has(line))
          and is_marked_alone(result.attempts[at], piece, word.characters[at], is_from_memory)
      }
  }

  // It's refused for too few gaps, or else for small writing, and for nothing else.
  claim divide(drawing, word.stroke_counts(), way) returns _
    and succeeds
      == (divide(drawing, word.stroke_counts(), way) is some(found)
        and is_large_enough(found.pieces, word.characters, least_size))
  claim if succeeds and divide(drawing, word.stroke_counts(), way) is some(found) {
    result.pieces == found.pieces
      and are_found_by(
        result.own,
        found.owners,
        measures(found.pieces, word.characters, result.marks(), way),
      )
  }

  Division { pieces, owners } =
    divide(drawing, word.stroke_counts(), way) else fail Refusal.too_few_gaps
  prove every at, line in drawing { pieces[owners[at]].has(line) }
  if pieces.all(piece => is_too_small(piece, least_size)) { fail Refusal.too_small }
  var attempts = List<Attempt>()
  for at, piece in pieces {
    lacks_strokes = piece.size < word.characters[at].strokes.size
    if not lacks_strokes and is_too_small(piece, least_size) { fail Refusal.too_small }
    attempts.push(Attempt(piece, word.characters[at], is_from_memory))
  }

  sizes = measures(pieces, word.characters, attempts.map(attempt => attempt.mark), way)
  WordAttempt { word, way, pieces, attempts, own: word_faults(owners, sizes), is_from_memory }
}

// Some character reaches the limit, and so does each one that has strokes enough.
spec fn is_large_enough(pieces: [List<Line>], characters: [Character], least_size: Int) -> Bool {
  require pieces.size == characters.size, every piece in pieces { not piece.is_empty() }

  (any piece in pieces { not is_too_small(piece, least_size) }) and every at, piece in pieces {
    if piece.size >= characters[at].strokes.size { not is_too_small(piece, least_size) }
  }
}

spec fn is_marked_alone(
  attempt: Attempt,
  piece: [Line],
  character: Character,
  is_from_memory: Bool,
) -> Bool {
  Attempt(piece, character, is_from_memory) returns _
    and identical(attempt, Attempt(piece, character, is_from_memory))
    and mark(piece, character) returns _
    and identical(attempt.mark, mark(piece, character))
}

spec fn WordAttempt.marks(self) -> [Mark] { @attempts.map(attempt => attempt.mark) }

pub fn WordAttempt.correction_count(self) -> Int {
  @own.size + @attempts.sum(attempt => faults(attempt.mark).size)
}

pub fn WordAttempt.is_perfect(self) -> Bool {
  claim result == (@own.is_empty() and every one in @attempts { one.mark.mistakes() == 0 })

  @own.is_empty() and @attempts.all(attempt => attempt.mark.is_perfect())
}

// The ink that's left on the page is the word, however it got there.
pub fn WordAttempt.looks_right(self) -> Bool {
  @own.all(fault => fault.aspect() == :order)
    and @attempts.all(attempt => attempt.mark.looks_right())
}

// A heading is wrong for the word if it is for any character. It's unjudged if it is for them all.
pub fn WordAttempt.verdict(self, aspect: Aspect) -> Verdict {
  claim (result == :wrong)
    == ((any fault in @own { fault.aspect() == aspect })
      or any one in @attempts { mistakes_under(one.mark, aspect) > 0 })

  outcomes = @attempts.map(attempt => verdict(attempt.mark, aspect))
  if outcomes.has(:wrong) or @own.any(fault => fault.aspect() == aspect) { return :wrong }
  if outcomes.has(:right) { :right } else { :unjudged }
}

// A correct word that's drawn out of order is still marked, and only for order.
pub proof fn a_word_out_of_order_is_only_that(
  correct: [Line],
  shuffled: [Line],
  word: Word,
  way: Way,
  least_size: Int,
  is_from_memory: Bool,
) {
  require is_permutation(correct, shuffled)
  claim if WordAttempt(correct, word, way, least_size, is_from_memory) returns first {
    not (WordAttempt(shuffled, word, way, least_size, is_from_memory) fails _)
      and if first.is_perfect()
          and WordAttempt(shuffled, word, way, least_size, is_from_memory) returns second {
            (every fault in second.own { fault.aspect() == :order })
              and every one in second.attempts {
                every fault in faults(one.mark) { fault.aspect() == :order }
              }
          }
  }

  order_never_moves_the_cut(correct, shuffled, word.stroke_counts(), way)
  if not (WordAttempt(correct, word, way, least_size, is_from_memory) succeeds) { return }
  first = WordAttempt(correct, word, way, least_size, is_from_memory)
  if divide(shuffled, word.stroke_counts(), way) returns some(cut) {
    prove every at in 0..cut.pieces.size {
      cut.pieces[at].size == first.pieces[at].size
        and is_too_small(cut.pieces[at], least_size) == is_too_small(first.pieces[at], least_size)
    } by {
      order_changes_no_box(first.pieces[at], cut.pieces[at])
    }
  }

  if not (WordAttempt(shuffled, word, way, least_size, is_from_memory) succeeds) { return }
  second = WordAttempt(shuffled, word, way, least_size, is_from_memory)
  if not first.is_perfect() { return }
  prove every at in 0..word.characters.size {
    second.attempts[at].mark.stroke_mistakes() == 0
      and every fault in faults(second.attempts[at].mark) { fault.aspect() == :order }
  } by {
    order_counts_only_as_order(first.pieces[at], second.pieces[at], word.characters[at])
    out_of_order_is_only_that(first.pieces[at], second.pieces[at], word.characters[at])
  }

  prove every at in 0..word.characters.size {
    first.marks()[at].stroke_mistakes() == 0 and second.marks()[at].stroke_mistakes() == 0
  }

  order_changes_no_measure(
    first.pieces,
    second.pieces,
    word.characters,
    first.marks(),
    second.marks(),
    way,
  )
}

// So long as it's large enough to mark, a word's overall size and position affect nothing.
pub proof fn a_words_size_and_place_never_count(
  before: [Line],
  after: [Line],
  zoom: Zoom,
  word: Word,
  way: Way,
  least_size: Int,
  is_from_memory: Bool,
) {
  require is_zoomed(before, after, zoom)
  claim if WordAttempt(before, word, way, least_size, is_from_memory) returns first {
    if WordAttempt(after, word, way, least_size, is_from_memory) returns second {
      first.own == second.own and every at in 0..word.characters.size {
        identical(first.attempts[at], second.attempts[at])
      }
    }
  }

  zoom_never_moves_the_cut(before, after, zoom, word.stroke_counts(), way)
  if WordAttempt(before, word, way, least_size, is_from_memory) fails _ { return }
  first = WordAttempt(before, word, way, least_size, is_from_memory)
  if WordAttempt(after, word, way, least_size, is_from_memory) fails _ { return }
  second = WordAttempt(after, word, way, least_size, is_from_memory)
  prove every at in 0..word.characters.size {
    identical(first.attempts[at], second.attempts[at])
  } by {
    size_and_place_are_never_recorded(
      first.pieces[at],
      second.pieces[at],
      zoom,
      word.characters[at],
      is_from_memory,
    )
  }

  zoom_changes_no_word_fault(first.pieces, second.pieces, zoom, word.characters, first.marks(), way)
}
