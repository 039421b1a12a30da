// The character that's being asked for, and what has been written for it so far.
import ../characters/character { Character }
import ../marking/ink { Line }
import ../marking/pointer { is_too_small, least_size_on }
import ../study/attempt { Attempt }
import ../study/record { Record }
import ./learner
import ./library
import ./starring

// This leaves room for extra strokes in the largest character, and keeps marking quick.
const max_drawn = 40

// `reminder` is the part whose mistake brought this character up. Once the model has been shown,
// nothing more in this turn counts as written from memory. `record` and `looks` are as they were at
// the start.
pub data Turn {
  character: Character,
  reminder: Text?,
  record: Record,
  looks: Int,
  is_model_shown: Bool,
  was_checked: Bool = false,
}

pub var turn = next_turn()
pub var drawing = List<Line>()
pub var attempt: Attempt? = none

// Check has refused the ink that's on the pad now.
pub var was_too_small = false

pub live character = @turn.character
pub live is_full = @drawing.size >= max_drawn
live can_check = @attempt is none and not @drawing.is_empty()

fn next_turn() -> Turn { turn_for(starring.stars.next(learner.progress, library.all)) }

fn turn_for(asked: Character) -> Turn {
  record = learner.progress.record(asked.id)
  reminder = learner.progress.reminders.first_where(one => one.id == asked.id)?.part
  is_model_shown = record.is_new() or learner.shown.has(asked.id)
  Turn { character: asked, reminder, record, looks: learner.looks, is_model_shown }
}

// Another tab may be showing the same model or every character, or have had this turn while this
// one wasn't looking.
task follow_other_tabs {
  run while learner.shown.has(@character.id)
    or learner.looks != @turn.looks
    or learner.progress.record(@character.id) != @turn.record

  show_model()
}

// A tutor may change or delete the character while it's being asked for, even from another tab.
task follow_library {
  restart on library.all

  latest = library.find(@character.id) else return begin_next()
  if latest != @character { practice(latest) }
}

pub fn add_stroke(line: Line) {
  if @attempt is not none or @is_full { return }
  @drawing.push(line)
  @was_too_small = false
}

pub fn undo() {
  if @attempt is not none { return }
  @drawing.pop()
  @was_too_small = false
}

pub fn clear() {
  @drawing = []
  @attempt = none
  @was_too_small = false
}

pub fn show_model() {
  @turn.is_model_shown = true
  learner.show(@character.id)
}

// The pad is `pad_width` pixels across.
pub fn check(pad_width: F64) {
  if not @can_check { return }
  @was_too_small = is_too_small(@drawing, least_size_on(pad_width))
  if @was_too_small { return }
  checked = Attempt(@drawing, @character, not @turn.is_model_shown)
  learner.add(checked, library.all)
  @attempt = checked
  @turn.was_checked = true
  show_model()
}

pub fn move_on() {
  // After Try again, the character has already had its turn, and a miss should still come back
  // soon.
  if not @turn.was_checked { learner.skip(@character.id) }
  begin_next()
}

fn begin(next: Turn) {
  @turn = next
  clear()
}

pub fn begin_next() { begin(next_turn()) }

// She picked this one by sight, so it isn't a test of memory.
pub fn practice(chosen: Character) {
  begin(turn_for(chosen))
  show_model()
}
