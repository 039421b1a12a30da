// All that Check works out from a written word.
import ../marking/ink { Line }
import ../marking/pointer { is_too_small }
import ../review/fault { Aspect, Verdict, faults, mistakes_under, verdict }
import ../words/division { Division, divide }
import ../words/way { Way }
import ../words/word { Word }
import ../words/word_fault { WordFault, measures, word_faults }
import ./progress { Attempt }
import ./refusal { Refusal }

// `pieces` and `attempts` have an item for each character, and `own` has the word's own
// corrections.
pub data WordAttempt {
  word: Word,
  way: Way,
  pieces: List<List<Line>>,
  attempts: List<Attempt>,
  own: List<WordFault>,
  is_from_memory: Bool,
}

// A piece that's under `least_size` both ways is too small to mark.
pub fn WordAttempt.new(
  drawing: [Line],
  word: Word,
  way: Way,
  least_size: Int,
  is_from_memory: Bool,
) -> WordAttempt fails Refusal {
  claim never panics
  claim terminates
  claim if succeeds {
    result.word == word and result.is_from_memory == is_from_memory
  }

  // Every stroke belongs to exactly one character, which is marked as if it had been written alone.
  claim if succeeds {
    result.pieces.size == word.characters.size
      and result.attempts.size == word.characters.size
      and (every line in drawing {
        any at, piece in result.pieces {
          piece.has(line) and every other in 0..result.pieces.size {
            other == at or not result.pieces[other].has(line)
          }
        }
      })
      and every at, piece in result.pieces {
        piece == drawing.filter(line => piece.has(line))
          and identical(result.attempts[at], Attempt(piece, word.characters[at], is_from_memory))
      }
  }

  Division { pieces, owners } =
    divide(drawing, word.stroke_counts(), way) else fail Refusal.too_few_gaps
  var attempts = List<Attempt>()
  for at, piece in pieces {
    if is_too_small(piece, least_size) { fail Refusal.too_small }
    attempts.push(Attempt(piece, word.characters[at], is_from_memory))
  }

  sizes = measures(pieces, word.characters, attempts.map(attempt => attempt.mark), way)
  WordAttempt { word, way, pieces, attempts, own: word_faults(owners, sizes), is_from_memory }
}

pub fn WordAttempt.correction_count(self) -> Int {
  @own.size + @attempts.sum(attempt => faults(attempt.mark).size)
}

pub fn WordAttempt.is_perfect(self) -> Bool {
  claim result == (@own.is_empty() and every one in @attempts { one.mark.mistakes() == 0 })

  @own.is_empty() and @attempts.all(attempt => attempt.mark.is_perfect())
}

// The ink that's left on the page is the word, however it got there.
pub fn WordAttempt.looks_right(self) -> Bool {
  @own.all(fault => fault.aspect() == :order)
    and @attempts.all(attempt => attempt.mark.looks_right())
}

// A heading is wrong for the word if it is for any character. It's unjudged if it is for them all.
pub fn WordAttempt.verdict(self, aspect: Aspect) -> Verdict {
  claim (result == :wrong)
    == ((any fault in @own { fault.aspect() == aspect })
      or any one in @attempts { mistakes_under(one.mark, aspect) > 0 })

  outcomes = @attempts.map(attempt => verdict(attempt.mark, aspect))
  if outcomes.has(:wrong) or @own.any(fault => fault.aspect() == aspect) { return :wrong }
  if outcomes.has(:right) { :right } else { :unjudged }
}
