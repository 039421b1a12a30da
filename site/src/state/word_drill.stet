// The word that's being asked for, and what has been written for it so far.
import storage
import ../marking/ink { Line }
import ../marking/pointer { least_size_on }
import ../study/record { Record }
import ../study/refusal { Refusal }
import ../study/word_attempt { WordAttempt }
import ../words/way { Way }
import ../words/word { Word }
import ./learner
import ./library

// The pad takes this many more strokes than the word has.
const spare_strokes = 10

// Once the model has been shown, nothing more in this turn counts as written from memory. `record`
// is as it was at the start.
pub data Turn { word: Word, record: Record, is_model_shown: Bool, was_checked: Bool = false }

pub var turn = next_turn()
pub var drawing = List<Line>()
pub var attempt: WordAttempt? = none

// Why Check has refused the ink that's on the pad now.
pub var refusal: Refusal? = none

live saved_way = storage.slot("way", Way.across)
pub live way = @saved_way.value

pub live word = @turn.word
pub live is_full = @drawing.size >= @word.stroke_counts().sum(count => Int(count)) + spare_strokes

fn next_turn() -> Turn { turn_for(learner.progress.words.next(library.words)) }

fn turn_for(asked: Word) -> Turn {
  record = learner.progress.words.record(asked.id)
  is_model_shown = record.is_new() or learner.shown_words.has(asked.id)
  Turn { word: asked, record, is_model_shown }
}

// Another tab may be showing the same model, or have had this turn while this one wasn't looking.
task follow_other_tabs {
  run while learner.shown_words.has(@word.id)
    or learner.progress.words.record(@word.id) != @turn.record

  show_model()
}

// A tutor may change or delete the word while it's being asked for, even from another tab.
task follow_library {
  restart on library.words

  latest = library.find_word(@word.id) else return begin_next()
  if latest != @word { practice(latest) }
}

pub fn choose_way(chosen: Way) {
  @saved_way.set(chosen)
  @refusal = none
}

pub fn add_stroke(line: Line) {
  if @attempt is not none or @is_full { return }
  @drawing.push(line)
  @refusal = none
}

pub fn undo() {
  if @attempt is not none { return }
  @drawing.pop()
  @refusal = none
}

pub fn clear() {
  @drawing = []
  @attempt = none
  @refusal = none
}

pub fn show_model() {
  @turn.is_model_shown = true
  learner.show_word(@word.id)
}

// The pad is `pad_width` pixels across.
pub fn check(pad_width: F64) {
  if @attempt is not none or @drawing.is_empty() { return }
  is_from_memory = not @turn.is_model_shown
  checked = WordAttempt(@drawing, @word, @way, least_size_on(pad_width), is_from_memory) catch why {
    @refusal = why
    return
  }

  learner.add_word(checked, library.all)
  @attempt = checked
  @refusal = none
  @turn.was_checked = true
  show_model()
}

pub fn move_on() {
  // After Try again, the word has already had its turn, and a miss should still come back soon.
  if not @turn.was_checked { learner.skip_word(@word.id) }
  begin_next()
}

fn begin(next: Turn) {
  @turn = next
  clear()
}

pub fn begin_next() { begin(next_turn()) }

// She picked this one by sight, so it isn't a test of memory.
pub fn practice(chosen: Word) {
  begin(turn_for(chosen))
  show_model()
}
