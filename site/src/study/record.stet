// How one character or word has gone so far.
import json { Json }
import ../marking/mark { Mark }
import ../review/fault { Aspect, Verdict, earns_credit, mistakes_under, verdict }

// A character is learned once it has been written from memory this many times running.
pub const streak_to_learn = 3

const turns_after_a_skip = 25

pub data Tally { right: Size = 0, wrong: Size = 0 }
pub Tally is Json

pub fn Tally.judged(self) -> Int { @right + @wrong }

// It's rounded down, so that 100% means no mistake at all.
pub fn Tally.percent(self) -> Int? {
  claim (result is none) == (@right + @wrong == 0)
  claim (result == 100) == (@right > 0 and @wrong == 0)
  claim if result is some(percent) {
    percent * (@right + @wrong) <= 100 * @right < (percent + 1) * (@right + @wrong)
  }

  if @judged() == 0 { none } else { 100 * @right / @judged() }
}

fn Tally.count(edit self, outcome: Verdict) {
  match outcome {
    :right => @right += 1
    :wrong => @wrong += 1
    :unjudged => {}
  }
}

// `seen` and `due` count turns, which are the characters that have been asked for, and not days.
pub data Record {
  streak: Size = 0,
  seen: Size = 0,
  due: Size = 0,
  strokes: Tally = Tally {},
  order: Tally = Tally {},
  direction: Tally = Tally {},
  shape: Tally = Tally {},
  // How many of a character's tries were clean copies within a word.
  clean_in_words: Size = 0,
}

pub Record is Json

pub fn Record.tries(self) -> Int { @strokes.judged() }

// Writing a character well in a word doesn't take the place of its introduction.
pub fn Record.is_new(self) -> Bool { @tries() == @clean_in_words }

pub fn Record.is_learned(self) -> Bool {
  claim result == (@streak >= 3)

  @streak >= streak_to_learn
}

pub fn Record.tally(self, aspect: Aspect) -> edit Tally {
  match aspect {
    :strokes => @strokes
    :order => @order
    :direction => @direction
    :shape => @shape
  }
}

spec fn is_tallied(before: Tally, after: Tally, mark: Mark, aspect: Aspect) -> Bool {
  after.right == before.right + Int(earns_credit(mark, aspect))
    and after.wrong == before.wrong + Int(mistakes_under(mark, aspect) > 0)
}

// Each heading counts the try by its own mistakes, and by no others.
pub spec fn counts_the_try(before: Record, after: Record, mark: Mark) -> Bool {
  is_tallied(before.strokes, after.strokes, mark, :strokes)
    and is_tallied(before.order, after.order, mark, :order)
    and is_tallied(before.direction, after.direction, mark, :direction)
    and is_tallied(before.shape, after.shape, mark, :shape)
}

pub spec fn streak_after(streak: Int, mark: Mark, is_from_memory: Bool) -> Int {
  if mark.mistakes() > 0 { 0 } else { streak + Int(is_from_memory) }
}

// Copying the model is good practice, but only memory lengthens the streak.
pub fn Record.add(edit self, mark: Mark, is_from_memory: Bool, turn: Size) {
  claim counts_the_try(old self, self, mark)
  claim @streak == streak_after(old @streak, mark, is_from_memory)

  // She's never told that she has learned a character that she has just copied, or got wrong.
  claim if @is_learned() and not old @is_learned() { is_from_memory }
  claim if @is_learned() { mark.mistakes() == 0 }

  @count(aspect => verdict(mark, aspect))
  @schedule(mark.is_perfect(), is_from_memory, turn)
}

// A mistake in a word is like any other. A clean copy there only goes on the tallies.
pub fn Record.add_in_word(edit self, mark: Mark, turn: Size) {
  claim counts_the_try(old self, self, mark)
  claim if mark.mistakes() == 0 {
    (@streak, @seen, @due, @is_new()) == old (@streak, @seen, @due, @is_new())
  } else {
    @streak == 0 and @due == turn + 3
  }

  if not mark.is_perfect() { return @add(mark, false, turn) }
  @count(aspect => verdict(mark, aspect))
  @clean_in_words += 1
}

pub fn Record.count(edit self, verdict_on: fn(Aspect) -> Verdict) {
  for aspect in Aspect.all { @tally(aspect).count(verdict_on(aspect)) }
}

pub fn Record.schedule(edit self, is_clean: Bool, is_from_memory: Bool, turn: Size) {
  if not is_clean { @streak = 0 } else if is_from_memory { @streak += 1 }
  @seen = turn
  @due = turn + turns_until_due(if is_from_memory { @streak } else { 0 })
}

pub fn Record.skip(edit self, turn: Size) {
  @seen = turn
  @due = turn + turns_after_a_skip
}

// The least comes first: what's due, then what has never been asked for, then what's nearest due.
pub fn Record.urgency(self, turn: Size) -> (Int, Int) {
  if @is_new() and @due == 0 { return (2, 0) }
  (if @due <= turn { 1 } else { 3 }, @due)
}

table turns_until_due(streak: Size) -> Size {
  0    => 3
  1    => 8
  2    => 20
  3    => 50
  else => 120
}
