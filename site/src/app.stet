// Each screen gives its own address.
import calls { CallError }
import ./marking/pointer { is_too_small }
import ./screens/character
import ./screens/characters
import ./screens/layout { Layout, NotFound }
import ./screens/practice
import ./screens/progress
import ./screens/tutor
import ./screens/words
import ./study/attempt { Attempt }
import ./study/progress as study
import ./study/word_attempt { WordAttempt }

// On any screen, a try is only recorded if its own ink was found to be large enough to mark. In a
// word, another character's will do for one that has too few strokes.
claim before study.Progress.add(_, attempt, _) { Attempt.new returned attempt }
claim before study.Progress.add_word(_, attempt, _) { WordAttempt.new returned attempt }

claim before Attempt.new(drawing, character, _) {
  is_too_small(drawing, _) returned false
    or (drawing.size < character.strokes.size and is_too_small(_, _) returned false)
}

view UnknownAddress(_: CallError) at else in Layout { <NotFound what="page"/> }
