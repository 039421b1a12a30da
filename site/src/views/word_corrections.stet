// The verdict on a word, and the corrections in words: each character's, and then the word's own.
import ../characters/character { Character }
import ../review/fault { Aspect, faults }
import ../study/word_attempt { WordAttempt }
import ../words/wording { describe, name_of }
import ./corrections { CorrectionList, Lettered, Verdicts }

pub view WordCorrections(attempt: WordAttempt, library: [Character]) {
  live counts = attempt.attempts.map(one => Int(faults(one.mark).size))

  <Verdicts
    outcomes={Aspect.all.map(aspect => attempt.verdict(aspect))}
    count={attempt.correction_count()}
    is_legible={attempt.looks_right()}
  />
  for at, one in attempt.attempts key at {
    if one.mark.is_perfect() { continue }
    <section class="corrected">
      <h3>{name_of(attempt.word, at)}</h3>
      <CorrectionList
        mark={one.mark}
        character={one.character}
        drawing={attempt.pieces[at]}
        library={library}
        letters_used={@counts[..at].sum()}
      />
    </section>
  }
  if not attempt.own.is_empty() {
    <section class="corrected">
      <h3>"The whole word"</h3>
      <Lettered
        sentences={attempt.own.map(fault => describe(fault, attempt.word))}
        letters_used={@counts.sum()}
      />
    </section>
  }
}
