// Practice's turn, which asks for a character.
import ../characters/character { Character }
import ../marking/pointer { is_too_small, least_size_on }
import ../study/attempt { Attempt }
import ./learner
import ./library
import ./starring
import ./turns

// This leaves room for extra strokes in the largest character, and keeps marking quick.
const max_drawn = 40

pub live turn = turns.turn<Character, Attempt>(
  :characters,
  items: library.all,
  id_of: one => one.id,
  next: () => starring.stars.next(learner.progress, library.all),
  max_drawn: _ => max_drawn,
  on.begin: @reminder = reminder_now(),
  on.skip: learner.skip(value),
)

pub live character = @turn.asked

// The part whose mistake brought this character up. It's kept for the turn, though a try takes the
// character out of the queue.
pub var reminder = reminder_now()

fn reminder_now() -> Text? {
  learner.progress.reminders.first_where(one => one.id == @character.id)?.part
}

// The pad is `pad_width` pixels across.
pub fn check(pad_width: F64) {
  if not @turn.can_check { return }
  drawing = @turn.drawing
  if is_too_small(drawing, least_size_on(pad_width)) { return @turn.set_refusal(:too_small) }
  checked = Attempt(drawing, @character, not @turn.cover.is_lifted)
  learner.add(checked, library.all)
  @turn.hand_back(checked)
}
