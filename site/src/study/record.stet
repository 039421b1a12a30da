// How one character has gone so far.
import json { Json }
import ../marking/mark { Mark }
import ../review/fault { Aspect, Verdict, verdict }

// A character is learned once it has been written from memory this many times running.
pub const streak_to_learn = 3

pub data Tally { right: Size = 0, wrong: Size = 0 }
pub Tally is Json

pub fn Tally.judged(self) -> Int { @right + @wrong }

// It's rounded down, so that 100% means no mistake at all.
pub fn Tally.percent(self) -> Int? {
  if @judged() == 0 { none } else { 100 * @right / @judged() }
}

fn Tally.count(edit self, outcome: Verdict) {
  match outcome {
    :right => @right += 1
    :wrong => @wrong += 1
    :unjudged => {}
  }
}

// `seen` and `due` count turns, which are the characters that have been asked for, and not days.
pub data Record {
  streak: Size = 0,
  seen: Size = 0,
  due: Size = 0,
  strokes: Tally = Tally {},
  order: Tally = Tally {},
  direction: Tally = Tally {},
  shape: Tally = Tally {},
}

pub Record is Json

pub fn Record.tries(self) -> Int { @strokes.judged() }
pub fn Record.is_learned(self) -> Bool { @streak >= streak_to_learn }

pub fn Record.tally(self, aspect: Aspect) -> edit Tally {
  match aspect {
    :strokes => @strokes
    :order => @order
    :direction => @direction
    :shape => @shape
  }
}

// Copying the model is good practice, but only memory lengthens the streak.
pub fn Record.add(edit self, mark: Mark, is_from_memory: Bool, turn: Size) {
  for aspect in Aspect.all { @tally(aspect).count(verdict(mark, aspect)) }
  if not mark.is_perfect() { @streak = 0 } else if is_from_memory { @streak += 1 }
  @seen = turn
  @due = turn + turns_until_due(if is_from_memory { @streak } else { 0 })
}

table turns_until_due(streak: Size) -> Size {
  0    => 3
  1    => 8
  2    => 20
  3    => 50
  else => 120
}
