// The character that's being asked for, and what has been written for it so far.
import ../characters/catalog { built_in }
import ../characters/character { Character }
import ../marking/ink { Line }
import ../marking/mark { Mark, mark }

// This leaves room for extra strokes in the largest character, and keeps marking quick.
const max_drawn = 40

pub var character: Character = built_in[0]
pub var drawing = List<Line>()
pub var result: Mark? = none
pub var is_model_shown = true

pub live is_full = @drawing.size >= max_drawn
pub live can_check = @result is none and not @drawing.is_empty()

pub fn add_stroke(line: Line) {
  if @result is none and not @is_full { @drawing.push(line) }
}

pub fn undo() {
  if @result is none { @drawing.pop() }
}

pub fn clear() {
  @drawing = []
  @result = none
}

pub fn show_model() { @is_model_shown = true }

pub fn check() {
  if not @can_check { return }
  @result = mark(@drawing, @character.strokes)
  @is_model_shown = true
}

pub fn move_on() {
  at = built_in.find(@character) else 0
  @character = built_in[(at + 1) % built_in.size]
  @is_model_shown = false
  clear()
}
