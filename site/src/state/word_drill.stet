// The turn of Words, which asks for a word, and its switch between across and down.
import storage
import ../marking/pointer { least_size_on }
import ../study/word_attempt { WordAttempt }
import ../words/way { Way }
import ../words/word { Word }
import ./learner
import ./library
import ./turns

// The pad takes this many more strokes than the word has.
const spare_strokes = 10

pub live turn = turns.turn<Word, WordAttempt>(
  :words,
  items: library.words,
  id_of: one => one.id,
  next: () => learner.progress.words.next(library.words),
  max_drawn: one => one.stroke_counts().sum(count => Int(count)) + spare_strokes,
  on.skip: learner.skip_word(value),
)

pub live word = @turn.asked

live saved_way = storage.slot("way", Way.across)
pub live way = @saved_way.value

pub fn choose_way(chosen: Way) {
  @saved_way.set(chosen)
  @turn.set_refusal(none)
}

// The pad is `pad_width` pixels across.
pub fn check(pad_width: F64) {
  if not @turn.can_check { return }
  (least_size, is_from_memory) = (least_size_on(pad_width), not @turn.cover.is_lifted)
  checked = WordAttempt(@turn.drawing, @word, @way, least_size, is_from_memory) catch why {
    return @turn.set_refusal(why)
  }

  learner.add_word(checked, library.all)
  @turn.hand_back(checked)
}
